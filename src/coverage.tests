// Measures how well a picture is covered with spots, with none of the program's own code.
import ./grid { Grid }

// The longest side or diagonal that any black patch has, in pixels.
pub fn longest_patch(picture: Grid<Bool>) -> F64 {
  var unseen = copy picture.cells, longest = 0.0
  for start in 0..unseen.size {
    if not unseen[start] { continue }

    var patch: List<(Int, Int)> = [(start % picture.width, start / picture.width)], done = 0
    unseen[start] = false
    while done < patch.size {
      (x, y) = patch[done]
      for (column, row) in [(x - 1, y), (x + 1, y), (x, y - 1), (x, y + 1)] {
        if picture.has(column, row) and unseen[row * picture.width + column] {
          unseen[row * picture.width + column] = false
          patch.push((column, row))
        }
      }

      done += 1
    }

    for (dx, dy) in [(1, 0), (0, 1), (1, 1), (1, -1)] {
      along = patch.map(((x, y)) => x * dx + y * dy).sorted()
      longest = max(longest, F64(along[along.size - 1] - along[0]) / F64(dx).hypot(F64(dy)))
    }
  }

  longest
}

// Whether a circle with this radius fits anywhere without a pixel that's true.
pub fn has_clear_circle(picture: Grid<Bool>, radius: Int) -> Bool {
  for y in radius..picture.height - radius by 2 {
    for x in radius..picture.width - radius by 2 {
      if is_clear(picture, x, y, radius) { return true }
    }
  }

  false
}

fn is_clear(picture: Grid<Bool>, x: Int, y: Int, radius: Int) -> Bool {
  for dy in -radius..=radius {
    for dx in -radius..=radius {
      if dx * dx + dy * dy <= radius * radius and picture.at(x + dx, y + dy) { return false }
    }
  }

  true
}
