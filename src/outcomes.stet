// Says what became of each zone, going by the finished stencil.
import ./gauge
import ./grid { Grid }
import ./lengths { Microns, microns }
import ./sheet { Place, Sheet }

// A zone has a width if any reading starts in it. The other cases say why none does.
pub type Outcome =
  | measured(Microns)
  | solid      // It's all black, and larger than a square whose side is its padded wish.
  | too_small  // It has some black, but isn't solid.
  | no_ridges  // It has no black pixel.

// Returns an outcome for each of the zones' padded wishes.
pub fn of_zones(ridges: Grid<Bool>, sheet: Sheet, padded_wishes: [Microns]) -> List<Outcome> {
  (places, zones) = (sheet.places, padded_wishes.size)
  widths = gauge.widths(ridges, places, zones, sheet.joined?.seams)
  has_ridges = zones_with_color(true, ridges.cells, places.cells, zones)
  has_grooves = zones_with_color(false, ridges.cells, places.cells, zones)
  sizes = zone_sizes(places.cells, zones)
  List.filled_by(zones, number => {
    if widths[number] is some(pixels) { return :measured(microns(pixels, F64(sheet.pixel))) }

    is_large = exceeds_square(sizes[number], sheet.pixel, padded_wishes[number])
    if is_large and not has_grooves[number] { return :solid }

    if has_ridges[number] { :too_small } else { :no_ridges }
  })
}

// Whether an outcome is the true reason that a zone has no width.
pub spec fn is_true_reason(
  outcome: Outcome,
  ridges: [Bool],
  sheet: Sheet,
  number: Int,
  padded_wish: Int,
) -> Bool {
  has_black = has_color_in(true, ridges, sheet.places.cells, number)
  is_solid = not has_color_in(false, ridges, sheet.places.cells, number)
    and pixels_in(sheet.places.cells, number) * sheet.pixel * sheet.pixel
      > padded_wish * padded_wish
  match outcome {
    :measured(_) => false
    :solid => is_solid
    :too_small => has_black and not is_solid
    :no_ridges => not has_black and not is_solid
  }
}

fn exceeds_square(pixels: Size, pixel: Microns, side: Int) -> Bool {
  pixels * pixel * pixel > side * side
}

// Whether each zone has a pixel of one color, where true is black.
fn zones_with_color(color: Bool, ridges: [Bool], places: [Place], zones: Size) -> List<Bool> {
  require ridges.size == places.size
  claim result.size == zones
  claim every number in 0..zones {
    result[number] == has_color_in(color, ridges, places, number)
  }

  var has_color = List.filled(zones, false)
  for at, place in places {
    if ridges[at] == color and place is :zone(number) { has_color[number] = true }
  }

  has_color
}

spec fn has_color_in(color: Bool, ridges: [Bool], places: [Place], number: Int) -> Bool {
  any at, place in places {
    ridges.get(at) == color and place is :zone(each) and each == number
  }
}

fn zone_sizes(places: [Place], zones: Size) -> List<Size> {
  claim result.size == zones
  claim every number in 0..zones { result[number] == pixels_in(places, number) }

  var sizes = List<Size>.filled(zones, 0)
  for place in places {
    if place is :zone(number) { sizes[number] += 1 }
  }

  sizes
}

spec fn pixels_in(places: [Place], number: Int) -> Int {
  places.count(place => place is :zone(each) and each == number)
}
