import ./drawing { picture }

fn zones_at(allowed: Grid<Bool>) -> Grid<Place> {
  allowed.map(is_allowed => if is_allowed { Place.zone(0) } else { Place.bare })
}

fn cleaned(rows: Str, smallest_patch: Size) -> Stencil {
  cut(picture(rows), picture(rows).map(_ => Place.zone(0)), smallest_patch)
}

test "crumbs are erased and pinholes are filled, but a patch of just the chosen size stays" {
  stencil = cleaned("###...# #.#.... ###..##", 2)
  expect stencil.ridges == picture("###.... ###.... ###..##")
  expect stencil.specks == 2
}

test "a bare spot that's too small is widened, and never filled" {
  all_but_the_middle = picture("##### ##### ##.## ##### #####")
  stencil = cut(Grid.filled(5, 5, true), zones_at(all_but_the_middle), 5)
  expect stencil.ridges == picture("##### ##.## #...# ##.## #####")
}

// Finds the size of the smallest patch slowly, by passing the least label between neighbors.
fn least_patch(pixels: Grid<Bool>) -> Size {
  var labels = List.filled_by(pixels.cells.size, i => i), has_changed = true
  while has_changed {
    has_changed = false
    for a in 0..labels.size {
      for b in 0..labels.size {
        apart =
          (a % pixels.width - b % pixels.width).abs() + (a / pixels.width - b / pixels.width).abs()
        if apart == 1 and pixels.cells[a] == pixels.cells[b] and labels[b] < labels[a] {
          (labels[a], has_changed) = (labels[b], true)
        }
      }
    }
  }

  labels.map(label => labels.count(each => each == label)).min() else panic("there are pixels")
}

type PatchSize = Int where 0 <= it <= 42

test "any picture ends with no specks and keeps to its zones, and a clean one is left alone" (
  grown: [Bool; 42],
  bare: List<u8>,
  smallest_patch: PatchSize,
) {
  allowed = Grid.filled_by(7, 6, (x, y) => not bare.has(u8(y * 7 + x)))
  clipped = Grid.filled_by(7, 6, (x, y) => grown[y * 7 + x] and allowed.at(x, y))
  stencil = cut(Grid { width: 7, height: 6, cells: grown }, zones_at(allowed), smallest_patch)
  expect least_patch(stencil.ridges) >= smallest_patch
  for i, is_ridge in stencil.ridges.cells { expect allowed.cells[i] or not is_ridge }
  if least_patch(clipped) >= smallest_patch { expect stencil.ridges == clipped }
}
