import ./drawing { picture }

test "a pixel that's exactly the radius away is added, and a further one isn't" {
  dot = picture("..... ..... ..#.. ..... .....")
  expect spread(dot, 0.999) == dot
  expect spread(dot, 1.0) == picture("..... ..#.. .###. ..#.. .....")
  expect spread(dot, 1.999) == picture("..... .###. .###. .###. .....")
  expect spread(dot, 2.0) == picture("..#.. .###. ##### .###. ..#..")
}

test "ridges that meet run together, and none wraps to the next row" {
  expect spread(picture("..#..# ...... ......"), 1.0) == picture(".##### ..#..# ......")
}

// The ticket's rule, in whole microns.
fn spread_slowly(ridges: Grid<Bool>, amount: Int, pixel: Int) -> Grid<Bool> {
  black = List.filled_by(ridges.cells.size, at => at).filter(at => ridges.cells[at])
  Grid.filled_by(ridges.width, ridges.height, (x, y) => black.any(at => {
    (dx, dy) = ((at % ridges.width - x) * pixel, (at / ridges.width - y) * pixel)
    dx * dx + dy * dy <= amount * amount
  }))
}

type Pixel = Int where 5 <= it <= 200
type Steps = Int where 0 <= it <= 14

test "any picture spreads as the rule says" (
  blots: List<(u8, u8)>,
  pixel: Pixel,
  across: Steps,
  down: Steps,
) {
  ridges = Grid.filled_by(19, 13, (x, y) => blots.first_items(5)
    .any(((at, size)) => { (at % 19 - x).abs() + (at / 19 - y).abs() <= size % 4 }))

  // These amounts are on each side of the distance between two pixels.
  distance = ((across * across + down * down) * pixel * pixel).isqrt()
  for amount in max(distance - 1, 0)..=distance + 1 {
    expect spread(ridges, F64(amount) / F64(pixel)) == spread_slowly(ridges, amount, pixel)
  }
}

test "a wide disc is exact to the micron" {
  dot = Grid.filled_by(1001, 1001, (x, y) => x == 0 and y == 0)
  (amount, pixel) = (each(198_999, 199_000, 199_001), each(199, 200))
  expect spread(dot, F64(amount) / F64(pixel)) == spread_slowly(dot, amount, pixel)
}
