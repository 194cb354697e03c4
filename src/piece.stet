// Takes a design through its trials and its growing, to a stencil that has been measured.
import ./design { Design }
import ./develop
import ./dish
import ./gauge
import ./sheet { Sheet }
import ./stencil { Stencil }
import ./trials { Choice, Look, Microns }

pub data Piece { stencil: Stencil, zones: List<GrownZone> }

// `is_visible` is false if the zone is wholly outside the outline, or under later zones. `measured`
// is the width of its ridges on the stencil, or none if it has no ridges.
pub data GrownZone { line: Int, choice: Choice, is_visible: Bool, measured: Microns? }

pub fn make(design: Design, sheet: Sheet, seed: Int) -> Piece {
  // Zones with the same wish share their trials.
  var choices = Map<Look, Choice>()
  var zones = design.wishes().map(((line, wish)) => GrownZone {
    line,
    choice: choices.get_or_insert_by(wish, () => trials.choose(wish, sheet.cell)),
    is_visible: false,
    measured: none,
  })

  places = sheet.places
  coral = dish.grow(sheet.plan, zones.map(zone => zone.choice.trial().chemistry), seed)
  ridges = develop.ridges(coral, places.width, places.height, F64(sheet.pixel) / F64(sheet.cell))
  cut = stencil.cut(ridges, places, sheet.smallest_patch)

  widths = gauge.widths(cut.ridges, zones.size, (x, y) => Size(try places.at(x, y).zone_number()))
  for i, width in widths {
    zones[i].measured = width.map(pixels => trials.microns(pixels, F64(sheet.pixel)))
  }

  for place in places.cells {
    if place is :zone(number) { zones[number].is_visible = true }
  }

  Piece { stencil: cut, zones }
}
