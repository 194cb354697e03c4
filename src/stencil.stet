// Cuts the grown ridges down to a stencil, which keeps to the zones and has no specks.
import ./grid { Grid }
import ./patches
import ./sheet { Place }

// In `ridges`, true is a ridge. `specks` counts those that had to be cleaned away.
pub type Stencil { pub readonly ridges: Grid<Bool>, pub readonly specks: Size }

pub fn cut(take ridges: Grid<Bool>, places: Grid<Place>, smallest_patch: Size) -> Stencil {
  require ridges.cells.size == places.cells.size, smallest_patch <= places.cells.size

  // Nothing grows outside the outline, or on bare surface.
  claim keeps_to_zones(result.ridges.cells, places.cells)
  claim patches.has_no_specks(result.ridges, smallest_patch)

  for i in 0..places.cells.size {
    if places.cells[i] is not :zone(_) { ridges.cells[i] = false }
  }

  // Filling a pinhole only adds to a ridge, so it makes no new specks. Widening one may split a
  // ridge, so crumbs go last. Erasing a crumb only adds to a blank patch that's large enough.
  var specks = 0
  for pinhole in specks_of(ridges, false, smallest_patch) {
    specks += Int(fill(edit ridges.cells, pinhole, places.cells))
  }

  for pinhole in specks_of(ridges, false, smallest_patch) {
    erase(edit ridges.cells, widened(ridges, pinhole, smallest_patch))
    specks += 1
  }

  for crumb in specks_of(ridges, true, smallest_patch) {
    erase(edit ridges.cells, crumb)
    specks += 1
  }

  if not patches.are_all_at_least(ridges, smallest_patch) { panic("cleaning left a speck") }

  Stencil { ridges, specks }
}

pub spec fn keeps_to_zones(ridges: [Bool], places: [Place]) -> Bool {
  ridges.size == places.size and every i in 0..places.size {
    if ridges[i] { places[i] is :zone(_) }
  }
}

fn specks_of(ridges: Grid<Bool>, color: Bool, smallest_patch: Size) -> List<List<Size>> {
  var specks = List<List<Size>>()
  patches.each_patch(ridges, patch => {
    if ridges.cells[patch[0]] == color and patch.size < smallest_patch { specks.push(patch) }
  })

  specks
}

// Returns false, and fills nothing, if part of the pinhole has to stay blank.
fn fill(edit ridges: [Bool], pinhole: [Size], places: [Place]) -> Bool {
  claim if keeps_to_zones(old ridges, places) { keeps_to_zones(ridges, places) }

  if pinhole.any(at => places[at] is not :zone(_)) { return false }

  for at in pinhole { ridges[at] = true }
  true
}

fn erase(edit ridges: [Bool], pixels: [Size]) {
  claim every i in 0..ridges.size {
    if ridges[i] { (old ridges)[i] }
  }

  for at in pixels { ridges[at] = false }
}

// Adds the nearest pixels to a patch, until it has `size` of them.
fn widened(picture: Grid<Bool>, patch: [Size], size: Size) -> List<Size> {
  var pixels = copy patch, is_taken = Set.of(patch), done = 0
  while pixels.size < size {
    for next in patches.neighbors(pixels[done], picture.width, picture.cells.size) {
      if is_taken.add(next) { pixels.push(next) }
    }

    done += 1
  }

  pixels
}
