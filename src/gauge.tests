fn stripes(width: F64, degrees: F64) -> Grid<Bool> {
  (sin, cos) = (degrees.to_radians().sin(), degrees.to_radians().cos())
  Grid.filled_by(240, 240, (x, y) => (F64(x) * cos + F64(y) * sin + 0.3) % (2.3 * width) < width)
}

fn dots(width: F64) -> Grid<Bool> {
  pitch = 2.0 * width + 0.37
  Grid.filled_by(240, 240, (x, y) => {
    (F64(x) % pitch - width).hypot(F64(y) % pitch - width) < width / 2.0
  })
}

fn width_of(ridges: Grid<Bool>) -> F64 {
  widths(ridges, ridges.map(_ => Place.zone(0)), 1)[0] else panic("there are ridges")
}

test "stripes are measured to 2% at any angle" {
  width = each(12.0, 20.0, 33.0)
  ridges = stripes(width, each(0.0, 8.0, 17.0, 43.0, 70.0, 90.0))
  expect (width_of(ridges) / width - 1.0).abs() < 0.02
  expect pattern(ridges, width) == :maze
}

// At exactly 45 degrees, pixels can only draw a width that's a whole number of diagonals.
test "diagonal stripes are measured to 2%" {
  diagonals = each(17, 28, 47)
  ridges = Grid.filled_by(240, 240, (x, y) => (x + y) % (2 * diagonals) < diagonals)
  expect (width_of(ridges) * F64(2).sqrt() / F64(diagonals) - 1.0).abs() < 0.02
}

test "a spot's width is its diameter" {
  width = each(12.0, 20.0, 29.0)
  expect (width_of(dots(width)) / width - 1.0).abs() < 0.02
  expect pattern(dots(width), width) == :spots
}

test "each zone is measured apart, and one with no ridges has no width" {
  ridges = Grid.filled_by(100, 200, (x, _) => 10 <= x < 20 or 40 <= x < 56)
  places = Grid.filled_by(100, 200, (x, _) => Place.zone(u32(x / 34)))
  expect widths(ridges, places, 3) == [10.0, 16.0, none]
}
