// A patch is a stretch of one color, joined side to side. Pixels that only meet at a corner aren't
// joined, since a cut stencil wouldn't hold together there.
import ./grid { Grid }

// Calls `visit` with the pixels of each patch, of either color.
pub fn each_patch(picture: Grid<Bool>, visit: fn([Size])) {
  var is_seen = List.filled(picture.cells.size, false)
  for start in 0..picture.cells.size {
    if not is_seen[start] { visit(flood(picture, start, edit is_seen)) }
  }
}

// The pixels to the left, to the right, above and below. Where there's none, it gives `at` itself.
pub fn neighbors(at: Size, width: Size, count: Size) -> [Size; 4] {
  require at < count, width > 0

  [
    if at % width != 0 { at - 1 } else { at },
    if at + 1 < count and (at + 1) % width != 0 { at + 1 } else { at },
    if at >= width { at - width } else { at },
    if at + width < count { at + width } else { at },
  ]
}

fn flood(picture: Grid<Bool>, start: Size, edit is_seen: [Bool]) -> List<Size> {
  require start < picture.cells.size, is_seen.size == picture.cells.size

  var patch: List<Size> = [start], done = 0
  is_seen[start] = true
  while done < patch.size {
    at = patch[done]
    for next in neighbors(at, picture.width, picture.cells.size) {
      if not is_seen[next] and picture.cells[next] == picture.cells[at] {
        is_seen[next] = true
        patch.push(next)
      }
    }

    done += 1
  }

  patch
}
