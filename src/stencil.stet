// Cuts the grown ridges down to a stencil, which keeps to the zones and has no specks.
import ./bridges { Bridges }
import ./grid { Grid }
import ./patches
import ./sheet { Place }
import ./specks

// In `ridges`, true is a ridge. `specks` counts those that had to be cleaned away.
pub type Stencil { pub readonly ridges: Grid<Bool>, pub readonly specks: Size }

// A joined piece gives its `bridges`.
pub fn cut(
  take ridges: Grid<Bool>,
  places: Grid<Place>,
  smallest_patch: Size,
  bridges: Bridges? = none,
) -> Stencil {
  require ridges.cells.size == places.cells.size, smallest_patch <= places.cells.size
  claim is_clean(result.ridges, places, smallest_patch, bridges)

  cleaned = specks.clean(edit ridges, places, smallest_patch, bridges, _ => true)
  check_no_specks(ridges, smallest_patch, bridges)
  Stencil { ridges, specks: cleaned }
}

// Cuts a stencil again once its ridges have been `padded`, since padding can reach bare surface and
// leave new specks. Those that were cleaned away the first time still count.
pub fn Stencil.recut(
  self,
  take padded: Grid<Bool>,
  places: Grid<Place>,
  smallest_patch: Size,
  bridges: Bridges? = none,
) -> Stencil {
  require padded.cells.size == places.cells.size, smallest_patch <= places.cells.size
  require @ridges.cells.size == places.cells.size
  claim is_clean(result.ridges, places, smallest_patch, bridges)

  // Cleaning takes back nothing but padding.
  claim every i, place in places.cells {
    if @ridges.cells[i] and (old padded.cells)[i] and place is :zone(_) { result.ridges.cells[i] }
  }

  // That's enough to widen a pinhole, since the groove that it was part of was no speck.
  cleaned = specks.clean(edit padded, places, smallest_patch, bridges, at => not @ridges.cells[at])
  check_no_specks(padded, smallest_patch, bridges)
  Stencil { ridges: padded, specks: @specks + cleaned }
}

fn check_no_specks(ridges: Grid<Bool>, smallest_patch: Size, bridges: Bridges?) {
  if not patches.are_all_at_least(ridges, smallest_patch) { panic("cleaning left a speck") }
  if bridges is not none and ridges.cells.has(true) {
    if not patches.are_all_at_least(ridges, smallest_patch, bridges) {
      panic("cleaning left a speck across a seam")
    }
  }
}

// Nothing grows outside the outline or on bare surface, and the flat stencil has no speck. Nor has
// the joined piece, unless it's blank, since a whole tile can be smaller than one.
spec fn is_clean(
  ridges: Grid<Bool>,
  places: Grid<Place>,
  smallest_patch: Size,
  bridges: Bridges?,
) -> Bool {
  keeps_to_zones(ridges.cells, places.cells)
    and patches.has_no_specks(ridges, smallest_patch, none)
    and if ridges.cells.has(true) { patches.has_no_specks(ridges, smallest_patch, bridges) }
}

pub spec fn keeps_to_zones(ridges: [Bool], places: [Place]) -> Bool {
  ridges.size == places.size and every i in 0..places.size {
    if ridges[i] { places[i] is :zone(_) }
  }
}

pub spec fn keeps_ridges(after: [Bool], before: [Bool]) -> Bool {
  after.size == before.size and every i in 0..before.size {
    if before[i] { after[i] }
  }
}
