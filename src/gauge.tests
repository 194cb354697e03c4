import vectors { vec2 }
import ./joined { Outline, awkward }
import ./samples { joined_maze }

fn stripes(width: F64, degrees: F64) -> Grid<Bool> {
  (sin, cos) = (degrees.to_radians().sin(), degrees.to_radians().cos())
  Grid.filled_by(240, 240, (x, y) => (F64(x) * cos + F64(y) * sin + 0.3) % (2.3 * width) < width)
}

fn dots(width: F64) -> Grid<Bool> {
  pitch = 2.0 * width + 0.37
  Grid.filled_by(240, 240, (x, y) => {
    (F64(x) % pitch - width).hypot(F64(y) % pitch - width) < width / 2.0
  })
}

fn width_of(ridges: Grid<Bool>) -> F64 {
  widths(ridges, ridges.map(_ => Place.zone(0)), 1)[0] else panic("there are ridges")
}

test "stripes are measured to 2% at any angle" {
  width = each(12.0, 20.0, 33.0)
  ridges = stripes(width, each(0.0, 8.0, 17.0, 43.0, 70.0, 90.0))
  expect (width_of(ridges) / width - 1.0).abs() < 0.02
  expect pattern(ridges, width) == :maze
}

// At exactly 45 degrees, pixels can only draw a width that's a whole number of diagonals.
test "diagonal stripes are measured to 2%" {
  diagonals = each(17, 28, 47)
  ridges = Grid.filled_by(240, 240, (x, y) => (x + y) % (2 * diagonals) < diagonals)
  expect (width_of(ridges) * F64(2).sqrt() / F64(diagonals) - 1.0).abs() < 0.02
}

test "a spot's width is its diameter" {
  width = each(12.0, 20.0, 29.0)
  expect (width_of(dots(width)) / width - 1.0).abs() < 0.02
  expect pattern(dots(width), width) == :spots
}

test "each zone is measured apart, and one with no ridges has no width" {
  ridges = Grid.filled_by(100, 200, (x, _) => 10 <= x < 20 or 40 <= x < 56)
  places = Grid.filled_by(100, 200, (x, _) => Place.zone(u32(x / 34)))
  expect widths(ridges, places, 3) == [10.0, 16.0, none]
}

// Draws on a joined piece by each pixel's shares, and returns the width in millimeters.
fn joined_width(outline: Outline, is_ridge: fn((F64, F64)) -> Bool) -> F64? {
  laid_out = joined_maze(outline)
  places = laid_out.places
  ridges = Grid.filled_by(places.width, places.height, (x, y) => {
    center = laid_out.origin + vec2(F64(x) + 0.5, F64(y) + 0.5).scale(0.2)
    places.at(x, y) is :zone(_) and is_ridge(outline.shares(center))
  })

  widths(ridges, places, 1, laid_out.joined?.seams)[0].map(pixels => 0.2 * pixels)
}

fn expect_spot_to_be_measured_whole(outline: Outline) {
  // On a tile, it's at the corner.
  center = (0.01, if outline is :tile(_, _) { 0.03 } else { 0.5 })
  width = joined_width(outline, shares => outline.distance(center, shares) < 2.5)
  expect width is some(measured) and (measured / 5.0 - 1.0).abs() < 0.03
}

test "a spot that a seam cuts is measured whole" (outline: Outline) {
  set_time_limit(120s)
  expect_spot_to_be_measured_whole(outline)
}

test "a spot is measured whole across the seam of a fan whose ends touch" {
  set_time_limit(120s)
  expect_spot_to_be_measured_whole(awkward[each(0..awkward.size)])
}

test "a ridge that a seam cuts lengthwise isn't two narrow ones" {
  width = joined_width(:tile(2000, 2000), ((around, _)) => around < 0.125 or around > 0.925)
  expect width is some(measured) and (measured - 4.0).abs() <= 0.2
}

test "a seam isn't a ridge's edge, and the calipers don't go around a tile forever" {
  expect joined_width(:tile(2000, 2000), _ => true) is none
  width =
    joined_width(:tile(2000, 2000), ((around, down)) => (around - 0.5).hypot(down - 0.5) > 0.1)
  expect width is some(measured) and measured > 15.0
}
