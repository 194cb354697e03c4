// Takes a design through its trials and its growing, to a stencil that has been measured.
import ./blend
import ./chemistry { Chemistry }
import ./design { Design }
import ./develop
import ./dish
import ./gauge
import ./grid { Grid }
import ./lengths { Microns, microns }
import ./padding
import ./patches
import ./sheet { Place, Sheet }
import ./stencil { Stencil }
import ./trials { Choice, Look }

pub data Piece { stencil: Stencil, zones: List<GrownZone> }

// `has_ridges` is true if any of its pixels is black. `is_solid` is true if all are, and they cover
// more than a square whose side is its padded wish. `measured` is the width of its ridges on the
// stencil, or none if no reading starts in it.
pub data GrownZone {
  line: Int,
  choice: Choice,
  has_ridges: Bool,
  is_solid: Bool,
  measured: Microns?,
}

pub fn make(design: Design, sheet: Sheet, seed: Int) -> Piece {
  // Each wish has one zone, in order, whose trials were grown for that wish at this sheet's scale.
  claim result.zones.size == design.wishes().size
  claim every number, zone in result.zones {
    (line, wish) = design.wishes()[number]
    zone.line == line
      and zone.choice.wish == wish
      and identical(zone.choice, trials.choose(wish, sheet.cell))
  }

  // The stencil is the one that grows from the trial that each zone names, once sizes of spots are
  // blended. Padding starts from that stencil, and only adds to it. Less than a pixel adds nothing.
  claim if succeeds {
    named = result.zones.map(zone => zone.choice.trials[zone.choice.chosen].chemistry)
    (width, height) = (sheet.places.width, sheet.places.height)
    scale = F64(sheet.pixel) / F64(sheet.cell)
    blended = blend.across_borders(sheet.floor(), named)
    coral = dish.grow(blended.floor, blended.chemistries, seed)
    ridges = develop.ridges(coral, blended.floor.seams, width, height, scale)
    unpadded = stencil.cut(ridges, sheet.places, sheet.smallest_patch, sheet.joined?.bridges)
    identical(result.stencil, pad(unpadded, design.pad, sheet))
      and (design.pad >= sheet.pixel or identical(result.stencil, unpadded))
      and stencil.keeps_ridges(result.stencil.ridges.cells, unpadded.ridges.cells)
  }

  // It lies square on the sheet, keeps to the zones and has no specks.
  claim result.stencil.ridges.width == sheet.places.width
  claim stencil.keeps_to_zones(result.stencil.ridges.cells, sheet.places.cells)
  claim patches.has_no_specks(result.stencil.ridges, sheet.smallest_patch, none)
  claim if result.stencil.ridges.cells.has(true) {
    patches.has_no_specks(result.stencil.ridges, sheet.smallest_patch, sheet.joined?.bridges)
  }

  // Each zone's width is measured on its own part of the finished stencil, hit or miss.
  claim every number, zone in result.zones {
    match gauge.width_of_zone(result.stencil.ridges, sheet.places, sheet.joined?.seams, number) {
      some(pixels) => zone.measured == microns(pixels, F64(sheet.pixel))
      none => zone.measured is none
    }
  }

  // A zone is said to have ridges just if it has a black pixel.
  claim every number, zone in result.zones {
    zone.has_ridges == has_color_in(true, result.stencil.ridges.cells, sheet.places.cells, number)
  }

  // It's called solid just if it has no white pixel, and is larger than a square of its padded
  // wish.
  claim every number, zone in result.zones {
    side = zone.choice.wish.width + 2 * design.pad
    zone.is_solid
      == (not has_color_in(false, result.stencil.ridges.cells, sheet.places.cells, number)
        and pixels_in(sheet.places.cells, number) * sheet.pixel * sheet.pixel > side * side)
  }

  wishes = design.wishes()
  choices = choose_each(wishes, sheet.cell)

  places = sheet.places
  ridges = grow_ridges(sheet, choices.map(choice => choice.trial().chemistry), seed)
  unpadded = stencil.cut(ridges, places, sheet.smallest_patch, sheet.joined?.bridges)
  cut = pad(unpadded, design.pad, sheet)

  widths = gauge.widths(cut.ridges, places, wishes.size, sheet.joined?.seams)
  has_ridges = zones_with_color(true, cut.ridges.cells, places.cells, wishes.size)
  has_grooves = zones_with_color(false, cut.ridges.cells, places.cells, wishes.size)
  sizes = zone_sizes(places.cells, wishes.size)
  zones = List.filled_by(wishes.size, number => GrownZone {
    line: wishes[number].0,
    choice: choices[number],
    has_ridges: has_ridges[number],
    is_solid: not has_grooves[number]
      and exceeds_square(sizes[number], sheet.pixel, wishes[number].1.width + 2 * design.pad),
    measured: widths[number].map(pixels => microns(pixels, F64(sheet.pixel))),
  })

  Piece { stencil: cut, zones }
}

fn grow_ridges(sheet: Sheet, chemistries: [Chemistry], seed: Int) -> Grid<Bool> {
  (width, height) = (sheet.places.width, sheet.places.height)
  scale = F64(sheet.pixel) / F64(sheet.cell)
  blended = blend.across_borders(sheet.floor(), chemistries)
  coral = dish.grow(blended.floor, blended.chemistries, seed)
  develop.ridges(coral, blended.floor.seams, width, height, scale)
}

fn pad(take unpadded: Stencil, amount: Microns, sheet: Sheet) -> Stencil {
  if amount < sheet.pixel { return unpadded }

  ridges = padding.spread(unpadded.ridges, F64(amount) / F64(sheet.pixel), sheet.joined?.seams)
  unpadded.recut(ridges, sheet.places, sheet.smallest_patch, sheet.joined?.bridges)
}

// Zones with the same wish share their trials.
fn choose_each(wishes: [(Int, Look)], cell: Microns) -> List<Choice> {
  claim result.size == wishes.size
  claim every i, choice in result {
    choice.wish == wishes[i].1 and identical(choice, trials.choose(wishes[i].1, cell))
  }

  var choices = List<Choice>()
  for (_, wish) in wishes {
    choices.push(choices.first_where(choice => choice.wish == wish) else trials.choose(wish, cell))
  }

  choices
}

fn exceeds_square(pixels: Size, pixel: Microns, side: Int) -> Bool {
  pixels * pixel * pixel > side * side
}

// Whether each zone has a pixel of one color, where true is black.
fn zones_with_color(color: Bool, ridges: [Bool], places: [Place], zones: Size) -> List<Bool> {
  require ridges.size == places.size
  claim result.size == zones
  claim every number in 0..zones {
    result[number] == has_color_in(color, ridges, places, number)
  }

  var has_color = List.filled(zones, false)
  for at, place in places {
    if ridges[at] == color and place is :zone(number) { has_color[number] = true }
  }

  has_color
}

spec fn has_color_in(color: Bool, ridges: [Bool], places: [Place], number: Int) -> Bool {
  any at, place in places {
    ridges.get(at) == color and place is :zone(each) and each == number
  }
}

fn zone_sizes(places: [Place], zones: Size) -> List<Size> {
  claim result.size == zones
  claim every number in 0..zones { result[number] == pixels_in(places, number) }

  var sizes = List<Size>.filled(zones, 0)
  for place in places {
    if place is :zone(number) { sizes[number] += 1 }
  }

  sizes
}

spec fn pixels_in(places: [Place], number: Int) -> Int {
  places.count(place => place is :zone(each) and each == number)
}
