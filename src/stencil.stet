// Cuts the grown ridges down to a stencil, which keeps to the zones and has no specks.
import ./bridges { Bridges }
import ./grid { Grid }
import ./patches
import ./sheet { Place }

// In `ridges`, true is a ridge. `specks` counts those that had to be cleaned away.
pub type Stencil { pub readonly ridges: Grid<Bool>, pub readonly specks: Size }

// A joined piece gives its `bridges`. A padded one gives its `unpadded` stencil, whose ridges all
// stay, and whose specks still count.
pub fn cut(
  take ridges: Grid<Bool>,
  places: Grid<Place>,
  smallest_patch: Size,
  bridges: Bridges? = none,
  unpadded: Stencil? = none,
) -> Stencil {
  require ridges.cells.size == places.cells.size, smallest_patch <= places.cells.size

  // Nothing grows outside the outline, or on bare surface.
  claim keeps_to_zones(result.ridges.cells, places.cells)
  claim patches.has_no_specks(result.ridges, smallest_patch, none)

  // Nor has the joined piece a speck, unless it's blank. A whole tile can be smaller than one.
  claim if result.ridges.cells.has(true) {
    patches.has_no_specks(result.ridges, smallest_patch, bridges)
  }

  // Cleaning takes back nothing but padding.
  claim every i, place in places.cells {
    if is_kept(unpadded, i) and (old ridges.cells)[i] and place is :zone(_) {
      result.ridges.cells[i]
    }
  }

  for i in 0..places.cells.size {
    if places.cells[i] is not :zone(_) { ridges.cells[i] = false }
  }

  // Filling a pinhole only adds to a ridge, so it makes no new specks. Widening one may split a
  // ridge, so crumbs go last. Erasing a crumb only adds to a blank patch that's large enough.
  var specks = unpadded?.specks else 0
  for pinhole in specks_of(ridges, bridges, false, smallest_patch) {
    specks += Int(fill(edit ridges.cells, pinhole, places.cells))
  }

  specks += widen_pinholes(edit ridges, bridges, smallest_patch, unpadded)
  if bridges is not none {
    // The flat stencil's margin can be a speck too, and widening it can leave one along a seam.
    specks += widen_pinholes(edit ridges, none, smallest_patch, unpadded)
    specks += widen_pinholes(edit ridges, bridges, smallest_patch, unpadded)
  }

  // A crumb is sized on the flat stencil, where a seam may have cut it off a ridge.
  for crumb in specks_of(ridges, none, true, smallest_patch) {
    erase(edit ridges.cells, crumb, unpadded)
    specks += 1
  }

  if not patches.are_all_at_least(ridges, smallest_patch) { panic("cleaning left a speck") }
  if bridges is not none and ridges.cells.has(true) {
    if not patches.are_all_at_least(ridges, smallest_patch, bridges) {
      panic("cleaning left a speck across a seam")
    }
  }

  Stencil { ridges, specks }
}

pub spec fn keeps_to_zones(ridges: [Bool], places: [Place]) -> Bool {
  ridges.size == places.size and every i in 0..places.size {
    if ridges[i] { places[i] is :zone(_) }
  }
}

pub spec fn keeps_ridges(after: [Bool], before: [Bool]) -> Bool {
  after.size == before.size and every i in 0..before.size {
    if before[i] { after[i] }
  }
}

fn is_kept(unpadded: Stencil?, at: Int) -> Bool {
  unpadded is some(stencil) and stencil.ridges.cells.get(at) == true
}

fn specks_of(
  ridges: Grid<Bool>,
  bridges: Bridges?,
  color: Bool,
  smallest_patch: Size,
) -> List<List<Size>> {
  var specks = List<List<Size>>()
  patches.each_patch(ridges, bridges, patch => {
    if ridges.cells[patch[0]] == color
        and patches.is_speck(ridges, bridges, patch, smallest_patch) {
      specks.push(patch)
    }
  })

  specks
}

// Returns false, and fills nothing, if part of the pinhole has to stay blank.
fn fill(edit ridges: [Bool], pinhole: [Size], places: [Place]) -> Bool {
  claim if keeps_to_zones(old ridges, places) { keeps_to_zones(ridges, places) }

  if pinhole.any(at => places[at] is not :zone(_)) { return false }

  for at in pinhole { ridges[at] = true }
  true
}

// Returns how many there were.
fn widen_pinholes(
  edit ridges: Grid<Bool>,
  bridges: Bridges?,
  smallest_patch: Size,
  unpadded: Stencil?,
) -> Size {
  claim ridges.width == old ridges.width and ridges.height == old ridges.height
  claim every i in 0..ridges.cells.size {
    if ridges.cells[i] { (old ridges.cells)[i] }
  }

  pinholes = specks_of(ridges, bridges, false, smallest_patch)
  for pinhole in pinholes {
    erase(edit ridges.cells, widened(ridges, bridges, pinhole, smallest_patch, unpadded), unpadded)
  }

  pinholes.size
}

fn erase(edit ridges: [Bool], pixels: [Size], unpadded: Stencil?) {
  claim every i in 0..ridges.size {
    if ridges[i] { (old ridges)[i] }
  }

  for at in pixels {
    if not is_kept(unpadded, at) { ridges[at] = false }
  }
}

// Adds the nearest pixels to a patch, until it has `size` of them, or all of a joined piece's. It
// keeps to the groove that the patch was part of before any padding. That was no speck, so there's
// room.
fn widened(
  picture: Grid<Bool>,
  bridges: Bridges?,
  patch: [Size],
  size: Size,
  unpadded: Stencil?,
) -> List<Size> {
  var pixels = copy patch, is_taken = Set.of(patch), done = 0
  while pixels.size < size and done < pixels.size {
    at = pixels[done]
    patches.each_neighbor(picture, bridges, at, next => {
      if not is_kept(unpadded, next) and is_taken.add(next) { pixels.push(next) }
    })

    done += 1
  }

  pixels
}
