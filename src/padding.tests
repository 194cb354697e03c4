import vectors { vec2 }
import ./drawing { picture }
import ./joined { Outline, awkward }
import ./samples { joined_maze }

test "a pixel that's exactly the radius away is added, and a further one isn't" {
  dot = picture("..... ..... ..#.. ..... .....")
  expect spread(dot, 0.999) == dot
  expect spread(dot, 1.0) == picture("..... ..#.. .###. ..#.. .....")
  expect spread(dot, 1.999) == picture("..... .###. .###. .###. .....")
  expect spread(dot, 2.0) == picture("..#.. .###. ##### .###. ..#..")
}

test "ridges that meet run together, and none wraps to the next row" {
  expect spread(picture("..#..# ...... ......"), 1.0) == picture(".##### ..#..# ......")
}

// README.md's rule, in whole microns: a pixel turns black if its center is no further than the
// amount from the center of a black one.
fn spread_slowly(ridges: Grid<Bool>, amount: Int, pixel: Int) -> Grid<Bool> {
  black = List.filled_by(ridges.cells.size, at => at).filter(at => ridges.cells[at])
  Grid.filled_by(ridges.width, ridges.height, (x, y) => black.any(at => {
    (dx, dy) = ((at % ridges.width - x) * pixel, (at / ridges.width - y) * pixel)
    dx * dx + dy * dy <= amount * amount
  }))
}

type Pixel = Int where 5 <= it <= 200
type Steps = Int where 0 <= it <= 14

test "any picture spreads as the rule says" (
  blots: List<(u8, u8)>,
  pixel: Pixel,
  across: Steps,
  down: Steps,
) {
  ridges = Grid.filled_by(19, 13, (x, y) => blots.first_items(5)
    .any(((at, size)) => { (at % 19 - x).abs() + (at / 19 - y).abs() <= size % 4 }))

  // These amounts are on each side of the distance between two pixels.
  distance = ((across * across + down * down) * pixel * pixel).isqrt()
  for amount in max(distance - 1, 0)..=distance + 1 {
    expect spread(ridges, F64(amount) / F64(pixel)) == spread_slowly(ridges, amount, pixel)
  }
}

test "a wide disc is exact to the micron" {
  dot = Grid.filled_by(1001, 1001, (x, y) => x == 0 and y == 0)
  (amount, pixel) = (each(198_999, 199_000, 199_001), each(199, 200))
  expect spread(dot, F64(amount) / F64(pixel)) == spread_slowly(dot, amount, pixel)
}

type Amount = Int where 200 <= it <= 2000

// There's a blot beside one end of the outline, one in a corner of the other, and one halfway. A
// pixel is 0.2 mm.
fn expect_spread_on_joined_piece(outline: Outline, amount: Amount) {
  laid_out = joined_maze(outline)
  places = laid_out.places
  points = Grid.filled_by(places.width, places.height, (x, y) => {
    laid_out.origin + vec2(F64(x) + 0.5, F64(y) + 0.5).scale(0.2)
  })

  blots =
    [(0.02, 0.5), (0.99, 0.02), (0.5, 0.7)].map(((around, down)) => outline.point_at(around, down))
  ridges = Grid.filled_by(places.width, places.height, (x, y) => {
    places.at(x, y) is :zone(_) and blots.any(blot => (points.at(x, y) - blot).length() < 0.7)
  })

  var black = List<(F64, F64)>()
  for at, point in points.cells {
    if ridges.cells[at] { black.push(outline.shares(point)) }
  }

  padded = spread(ridges, F64(amount) / 200.0, laid_out.joined?.seams)
  for at, point in points.cells {
    if places.cells[at] is not :zone(_) { continue }

    here = outline.shares(point)
    is_near = black.any(each => outline.distance(here, each) <= F64(amount) / 1000.0 + 1e-7)
    expect (at, padded.cells[at]) == (at, is_near)
  }
}

test "ridges spread over any seam by the distance on the joined piece" (
  outline: Outline,
  amount: Amount,
) {
  set_time_limit(120s)
  expect_spread_on_joined_piece(outline, amount)
}

test "they do so on a fan whose ends touch or nearly touch" {
  set_time_limit(120s)
  expect_spread_on_joined_piece(awkward[each(0..awkward.size)], each(900, 2000))
}
