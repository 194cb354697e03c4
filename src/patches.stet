// A patch is a stretch of one color, joined side to side. Pixels that only meet at a corner aren't
// joined, since a cut stencil wouldn't hold together there.
//
// With `bridges`, the patches are those of the joined piece. They carry on over a seam, and the gap
// there is in none of them.
import ./bridges { Bridges }
import ./grid { Grid }

// Calls `visit` with the pixels of each patch, of either color.
pub fn each_patch(picture: Grid<Bool>, bridges: Bridges?, visit: fn([Size])) {
  var is_seen = List.filled(picture.cells.size, false)
  for start in 0..picture.cells.size {
    if is_seen[start] or is_gap(bridges, start) { continue }

    visit(flood(picture, bridges, start, edit is_seen))
  }
}

fn is_gap(bridges: Bridges?, at: Int) -> Bool {
  bridges is some(joined) and joined.is_gap.get(at) == true
}

// The gap cuts the margin around a pot into parts, and they're no specks however small they are.
fn is_beyond_pot(picture: Grid<Bool>, bridges: Bridges?, at: Int) -> Bool {
  (x, y) = (at % picture.width, at / picture.width)
  bridges is not none and (x == 0 or y == 0 or x == picture.width - 1 or y == picture.height - 1)
}

pub fn is_speck(picture: Grid<Bool>, bridges: Bridges?, patch: [Size], size: Int) -> Bool {
  patch.size < size and not patch.any(at => is_beyond_pot(picture, bridges, at))
}

// Whether two pixels share a side.
spec fn touches(a: Int, b: Int, width: Int) -> Bool {
  (a - b).abs() == width or (width > 0 and (a - b).abs() == 1 and max(a, b) % width != 0)
}

// The same once the piece is joined, if it is.
spec fn meets(a: Size, b: Size, width: Int, bridges: Bridges?) -> Bool {
  joined = bridges else return touches(a, b, width)
  not is_gap(bridges, a)
    and not is_gap(bridges, b)
    and (touches(a, b, width) or leads_to(joined, a, b) or leads_to(joined, b, a))
}

spec fn leads_to(bridges: Bridges, a: Size, b: Size) -> Bool {
  bridges.across.get(a) is some(others) and others.has(b)
}

// Whether none of these pixels meets one of its own color that isn't among them.
spec fn is_island(picture: Grid<Bool>, bridges: Bridges?, pixels: [Size]) -> Bool {
  every a in 0..picture.cells.size {
    every b in 0..picture.cells.size {
      if pixels.has(a)
          and meets(a, b, picture.width, bridges)
          and picture.cells[a] == picture.cells[b] {
        pixels.has(b)
      }
    }
  }
}

// Whether every island that has pixel `at` in it has at least `size` pixels, or is around a pot.
spec fn is_in_no_speck(picture: Grid<Bool>, bridges: Bridges?, at: Int, size: Int) -> Bool {
  every island: List<Size> {
    if is_island(picture, bridges, island) and island.has(at) {
      island.size >= size or any each in island { is_beyond_pot(picture, bridges, each) }
    }
  }
}

pub spec fn has_no_specks(picture: Grid<Bool>, size: Int, bridges: Bridges?) -> Bool {
  every at in 0..picture.cells.size {
    is_gap(bridges, at) or is_in_no_speck(picture, bridges, at, size)
  }
}

// Returns whether every patch has at least `size` pixels.
pub fn are_all_at_least(picture: Grid<Bool>, size: Size, bridges: Bridges? = none) -> Bool {
  claim if result { has_no_specks(picture, size, bridges) }

  var is_seen = List.filled(picture.cells.size, false)
  for start in 0..picture.cells.size {
    invariant every at in 0..is_seen.size {
      if is_seen[at] { is_in_no_speck(picture, bridges, at, size) }
    }

    if is_seen[start] or is_gap(bridges, start) { continue }

    patch = flood(picture, bridges, start, edit is_seen)
    if is_speck(picture, bridges, patch, size) { return false }
    proof large_patch_is_no_speck(picture, bridges, patch, size)
  }

  true
}

// Whether each island has all of these pixels or none of them.
spec fn holds_together(picture: Grid<Bool>, bridges: Bridges?, patch: [Size]) -> Bool {
  every island: List<Size> {
    if is_island(picture, bridges, island) {
      every at in patch { island.has(at) == island.has(patch[0]) }
    }
  }
}

proof fn large_patch_is_no_speck(picture: Grid<Bool>, bridges: Bridges?, patch: [Size], size: Int) {
  require holds_together(picture, bridges, patch), patch.all_distinct(at => at)
  require not is_speck(picture, bridges, patch, size)
  claim every at in patch { is_in_no_speck(picture, bridges, at, size) }

  prove every island: List<Size> {
    if patch.size > 0 and is_island(picture, bridges, island) and island.has(patch[0]) {
      island.size >= patch.size
    }
  } by {
    if patch.size > 0 and is_island(picture, bridges, island) and island.has(patch[0]) {
      pigeonhole(patch, at => at, island)
    }
  }
}

// The pixels to the left, to the right, above and below. Where there's none, it gives `at` itself.
fn neighbors(at: Size, width: Size, count: Size) -> [Size; 4] {
  require at < count, width > 0
  claim every next in result { next < count and (next == at or touches(at, next, width)) }

  [
    if at % width != 0 { at - 1 } else { at },
    if at + 1 < count and (at + 1) % width != 0 { at + 1 } else { at },
    if at >= width { at - width } else { at },
    if at + width < count { at + width } else { at },
  ]
}

// Calls `visit` with each pixel that meets this one, and perhaps with the pixel itself.
pub inline fn each_neighbor(picture: Grid<Bool>, bridges: Bridges?, at: Size, visit: fn(Size)) {
  for next in neighbors(at, picture.width, picture.cells.size) {
    if not is_gap(bridges, next) { visit(next) }
  }

  if bridges is some(joined) and joined.across.get(at) is some(others) {
    for next in others {
      if not is_gap(bridges, next) { visit(next) }
    }
  }
}

fn flood(picture: Grid<Bool>, bridges: Bridges?, start: Size, edit is_seen: [Bool]) -> List<Size> {
  require start < picture.cells.size, is_seen.size == picture.cells.size
  require not is_gap(bridges, start)
  claim holds_together(picture, bridges, result)
    and result.all_distinct(at => at)
    and is_seen[start]
  claim every at in 0..is_seen.size { is_seen[at] == ((old is_seen)[at] or result.has(at)) }

  var patch: List<Size> = [start], done = 0
  is_seen[start] = true
  while done < patch.size {
    invariant holds_together(picture, bridges, patch) and patch.all_distinct(each => each)
    invariant every i in 0..is_seen.size { is_seen[i] == ((old is_seen)[i] or patch.has(i)) }

    at = patch[done]
    each_neighbor(picture, bridges, at, next => {
      invariant patch.has(at) and every each in patch { not is_gap(bridges, each) }

      if not is_seen[next] and picture.cells[next] == picture.cells[at] {
        is_seen[next] = true
        patch.push(next)
      }
    })

    done += 1
  }

  patch
}
