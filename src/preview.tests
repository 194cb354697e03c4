import math

test "a ridge is lit on its left, and casts a shadow on its right" {
  ridges = Grid.filled_by(200, 100, (x, _) => 100 <= x < 120)
  places = Grid.filled_by(200, 100, (x, _) => if x < 30 { Place.outside } else { Place.zone(0) })
  bytes = draw(ridges, places, 20)
  pixels = bytes.strip_prefix("P6\n200 100\n255\n") else panic("it has a header")
  expect pixels.size == 3 * 200 * 100

  row = pixels[3 * 200 * 50..3 * 200 * 51].chunks(3).map(color => color.sum(level => Int(level)))
  (table, ground, left_side, top, right_side, shadow) =
    (row[5], row[65], row[104], row[110], row[115], row[123])
  expect left_side > right_side and top > ground and ground > shadow and table != ground
}

test "softening keeps a ridge's volume and its place" {
  heights = soften(Grid.filled_by(31, 21, (x, y) => x == 20 and y == 8), 2)
  expect (math.sum(heights.cells) - 1.0).abs() < 1e-5
  expect heights.cells.find_max_by(height => height) == 8 * 31 + 20
}
