// A patch is a stretch of one color, joined side to side. Pixels that only meet at a corner aren't
// joined, since a cut stencil wouldn't hold together there.
import ./grid { Grid }

// Calls `visit` with the pixels of each patch, of either color.
pub fn each_patch(picture: Grid<Bool>, visit: fn([Size])) {
  var is_seen = List.filled(picture.cells.size, false)
  for start in 0..picture.cells.size {
    if not is_seen[start] { visit(flood(picture, start, edit is_seen)) }
  }
}

// Whether two pixels share a side.
spec fn touches(a: Int, b: Int, width: Int) -> Bool {
  (a - b).abs() == width or (width > 0 and (a - b).abs() == 1 and max(a, b) % width != 0)
}

// Whether none of these pixels touches one of its own color that isn't among them.
spec fn is_island(picture: Grid<Bool>, pixels: [Size]) -> Bool {
  every a in 0..picture.cells.size {
    every b in 0..picture.cells.size {
      if pixels.has(a) and touches(a, b, picture.width) and picture.cells[a] == picture.cells[b] {
        pixels.has(b)
      }
    }
  }
}

// Whether every island that has pixel `at` in it has at least `size` pixels.
spec fn is_in_no_speck(picture: Grid<Bool>, at: Int, size: Int) -> Bool {
  every island: List<Size> {
    if is_island(picture, island) and island.has(at) { island.size >= size }
  }
}

pub spec fn has_no_specks(picture: Grid<Bool>, size: Int) -> Bool {
  every at in 0..picture.cells.size { is_in_no_speck(picture, at, size) }
}

// Returns whether every patch has at least `size` pixels.
pub fn are_all_at_least(picture: Grid<Bool>, size: Size) -> Bool {
  claim if result { has_no_specks(picture, size) }

  var is_seen = List.filled(picture.cells.size, false)
  for start in 0..picture.cells.size {
    invariant every at in 0..is_seen.size {
      if is_seen[at] { is_in_no_speck(picture, at, size) }
    }

    if is_seen[start] { continue }

    patch = flood(picture, start, edit is_seen)
    if patch.size < size { return false }
    proof large_patch_is_no_speck(picture, patch, size)
  }

  true
}

// Whether each island has all of these pixels or none of them.
spec fn holds_together(picture: Grid<Bool>, patch: [Size]) -> Bool {
  every island: List<Size> {
    if is_island(picture, island) {
      every at in patch { island.has(at) == island.has(patch[0]) }
    }
  }
}

proof fn large_patch_is_no_speck(picture: Grid<Bool>, patch: [Size], size: Int) {
  require holds_together(picture, patch), patch.all_distinct(at => at), patch.size >= size
  claim every at in patch { is_in_no_speck(picture, at, size) }

  prove every island: List<Size> {
    if patch.size > 0 and is_island(picture, island) and island.has(patch[0]) {
      island.size >= size
    }
  } by {
    if patch.size > 0 and is_island(picture, island) and island.has(patch[0]) {
      pigeonhole(patch, at => at, island)
    }
  }
}

// The pixels to the left, to the right, above and below. Where there's none, it gives `at` itself.
pub fn neighbors(at: Size, width: Size, count: Size) -> [Size; 4] {
  require at < count, width > 0
  claim every next in result { next < count and (next == at or touches(at, next, width)) }

  [
    if at % width != 0 { at - 1 } else { at },
    if at + 1 < count and (at + 1) % width != 0 { at + 1 } else { at },
    if at >= width { at - width } else { at },
    if at + width < count { at + width } else { at },
  ]
}

fn flood(picture: Grid<Bool>, start: Size, edit is_seen: [Bool]) -> List<Size> {
  require start < picture.cells.size, is_seen.size == picture.cells.size
  claim holds_together(picture, result) and result.all_distinct(at => at) and is_seen[start]
  claim every at in 0..is_seen.size { is_seen[at] == ((old is_seen)[at] or result.has(at)) }

  var patch: List<Size> = [start], done = 0
  is_seen[start] = true
  while done < patch.size {
    invariant holds_together(picture, patch) and patch.all_distinct(each => each)
    invariant every i in 0..is_seen.size { is_seen[i] == ((old is_seen)[i] or patch.has(i)) }

    at = patch[done]
    for next in neighbors(at, picture.width, picture.cells.size) {
      if not is_seen[next] and picture.cells[next] == picture.cells[at] {
        is_seen[next] = true
        patch.push(next)
      }
    }

    done += 1
  }

  patch
}
