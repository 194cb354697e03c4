// Cleans a picture of ridges, so that it keeps to its zones and has no specks. A black speck is a
// crumb, and a white one is a pinhole.
import ./bridges { Bridges }
import ./grid { Grid }
import ./patches
import ./sheet { Place }
import ./stencil { keeps_ridges, keeps_to_zones }

// Returns how many specks were cleaned away. A joined piece gives its `bridges`. A ridge in a zone
// only loses pixels that `may_erase` allows, and those must be enough to do the job.
pub fn clean(
  edit ridges: Grid<Bool>,
  places: Grid<Place>,
  smallest_patch: Size,
  bridges: Bridges?,
  may_erase: fn(Size) -> Bool,
) -> Size {
  require ridges.cells.size == places.cells.size, smallest_patch <= places.cells.size
  claim ridges.width == old ridges.width and ridges.height == old ridges.height
  claim keeps_to_zones(ridges.cells, places.cells)
  claim every i, place in places.cells {
    if (old ridges.cells)[i] and place is :zone(_) and not may_erase(i) { ridges.cells[i] }
  }

  for i in 0..places.cells.size {
    if places.cells[i] is not :zone(_) { ridges.cells[i] = false }
  }

  // Filling a pinhole only adds to a ridge, so it makes no new specks. Widening one may split a
  // ridge, so crumbs go last. Erasing a crumb only adds to a blank patch that's large enough.
  var count = 0
  for pinhole in specks_of(ridges, bridges, false, smallest_patch) {
    count += Int(fill(edit ridges.cells, pinhole, places.cells))
  }

  count += widen_pinholes(edit ridges, bridges, smallest_patch, may_erase)
  if bridges is not none {
    // The flat stencil's margin can be a speck too, and widening it can leave one along a seam.
    count += widen_pinholes(edit ridges, none, smallest_patch, may_erase)
    count += widen_pinholes(edit ridges, bridges, smallest_patch, may_erase)
  }

  // A crumb is sized on the flat stencil, where a seam may have cut it off a ridge.
  for crumb in specks_of(ridges, none, true, smallest_patch) {
    erase(edit ridges.cells, crumb.filter(may_erase))
    count += 1
  }

  count
}

fn specks_of(
  ridges: Grid<Bool>,
  bridges: Bridges?,
  color: Bool,
  smallest_patch: Size,
) -> List<List<Size>> {
  var specks = List<List<Size>>()
  patches.each_patch(ridges, bridges, patch => {
    if ridges.cells[patch[0]] == color
        and patches.is_speck(ridges, bridges, patch, smallest_patch) {
      specks.push(patch)
    }
  })

  specks
}

// Returns false, and fills nothing, if part of the pinhole has to stay blank.
fn fill(edit ridges: [Bool], pinhole: [Size], places: [Place]) -> Bool {
  claim if keeps_to_zones(old ridges, places) { keeps_to_zones(ridges, places) }
  claim keeps_ridges(ridges, old ridges)

  if pinhole.any(at => places[at] is not :zone(_)) { return false }

  for at in pinhole { ridges[at] = true }
  true
}

// Returns how many there were.
fn widen_pinholes(
  edit ridges: Grid<Bool>,
  bridges: Bridges?,
  smallest_patch: Size,
  may_erase: fn(Size) -> Bool,
) -> Size {
  claim ridges.width == old ridges.width and ridges.height == old ridges.height
  claim every i in 0..ridges.cells.size {
    if ridges.cells[i] { (old ridges.cells)[i] }
  }

  claim every i, was in old ridges.cells {
    if was and not may_erase(i) { ridges.cells[i] }
  }

  pinholes = specks_of(ridges, bridges, false, smallest_patch)
  for pinhole in pinholes {
    erase(edit ridges.cells, pixels_around(ridges, bridges, pinhole, smallest_patch, may_erase))
  }

  pinholes.size
}

fn erase(edit ridges: [Bool], pixels: [Size]) {
  claim every i in 0..ridges.size { ridges[i] == ((old ridges)[i] and not pixels.has(i)) }

  for at in pixels { ridges[at] = false }
}

// Returns the nearest open pixels that would bring a patch up to `size`, or all that it can reach.
fn pixels_around(
  picture: Grid<Bool>,
  bridges: Bridges?,
  patch: [Size],
  size: Size,
  is_open: fn(Size) -> Bool,
) -> List<Size> {
  claim every at in result { is_open(at) }

  var pixels = copy patch, is_taken = Set.of(patch), done = 0
  while pixels.size < size and done < pixels.size {
    at = pixels[done]
    patches.each_neighbor(picture, bridges, at, next => {
      if is_open(next) and is_taken.add(next) { pixels.push(next) }
    })

    done += 1
  }

  pixels[patch.size..]
}
