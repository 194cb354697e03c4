// Finds the zones that are hidden. It goes by the shapes themselves and not by pixels, since
// their size depends on which zones can be seen.
import ./bare
import ./border { Border, sliver_clearance }
import ./design { Zone }
import ./shape { Shape }
import ./view { View }

// Returns whether each zone can be seen. One that can't doesn't cover any other.
pub fn which_show(outline: Shape, zones: [Zone]) -> List<Bool> {
  rim = Border.of(outline)
  var shows = List.filled(zones.size, true), covers = List<Frozen<Border>>()
  for i, zone in reverse zones {
    area = Border.of(zone.area else outline)
    view = View.of(area, rim, covers)
    shows[i] = if zone.wish is none { shows_bare(view) } else { shows_room(view, sliver_clearance) }
    if shows[i] { covers.push(area) }
  }

  shows
}

// Whether the outline is anywhere two and a half times `clearance` thick.
pub fn has_room(outline: Shape, clearance: F64) -> Bool {
  rim = Border.of(outline)
  shows_room(View.of(rim, rim, []), clearance)
}

// This isn't an error. One line is enough to know that a zone shows, and failing with this just
// stops the search for more.
data Found {}

fn shows_room(view: View, clearance: F64) -> Bool {
  borders = [view.area, view.outline] + view.covers
  view.each_line_beside(borders, clearance, _ => fail Found {}) catch Found {} { return true }
  false
}

fn shows_bare(view: View) -> Bool {
  bare.each_line_around(view, _ => fail Found {}) catch Found {} { return true }
  false
}
