// Turns the dish's coarse amounts of coral into a fine picture of ridges.
import vectors { vec2 }
import ./grid { Grid }
import ./seams { Position, Seams }

// Coral that's thicker than this is a ridge.
pub const ridge_level = 0.19

// How many cells from a seam its two sides start to fade into each other.
const fade_depth = 2.0

// The four cells along one axis that a pixel is blended from, with their weights.
type Taps = [(Int, F64); 4]

// Returns a picture in which true is a ridge. It shares its top left corner with the dish. `seams`
// are those of the floor that the coral grew on.
pub fn ridges(
  coral: Grid<F32>,
  seams: Seams?,
  width: Size,
  height: Size,
  cells_per_pixel: F64,
) -> Grid<Bool> {
  match seams {
    none => flat_ridges(coral, width, height, cells_per_pixel)
    some(joined) => joined_ridges(coral, joined, width, height, cells_per_pixel)
  }
}

fn flat_ridges(coral: Grid<F32>, width: Size, height: Size, cells_per_pixel: F64) -> Grid<Bool> {
  columns = List.filled_by(width, x => taps(center(x, cells_per_pixel), coral.width))
  var picture = Grid.filled(width, height, false)
  for y in 0..height {
    rows = taps(center(y, cells_per_pixel), coral.height)
    line = List.filled_by(coral.width, x => blend(rows, row => coral.at(x, row)))
    for x, column in columns {
      picture.cells[y * width + x] = blend(column, cell => line[cell]) > ridge_level
    }
  }

  picture
}

// A joined piece's pages lie one below the other in the dish.
fn joined_ridges(
  coral: Grid<F32>,
  seams: Seams,
  width: Size,
  height: Size,
  cells_per_pixel: F64,
) -> Grid<Bool> {
  Grid.filled_by(width, height, (x, y) => {
    at = seams.locate(vec2(center(x, cells_per_pixel), center(y, cells_per_pixel)))
    joined_amount(coral, seams, at) > ridge_level
  })
}

// A wall is a different staircase of cells on each side of a seam, so the two sides' ridges can be
// a pixel out of line beside it. Each side fades into the other, and they're equal on the seam.
fn joined_amount(coral: Grid<F32>, seams: Seams, at: Position) -> F64 {
  var amount = amount_on_page(coral, seams, at)
  for crossing in seams.pages[at.page] {
    depth = crossing.exit.depth(at.point)
    if depth > -fade_depth and crossing.exit.is_near(at.point, fade_depth) {
      beyond = Position { page: seams.next_page(at.page), point: crossing.carry(at.point) }
      amount += 0.5 * (1.0 - depth / fade_depth) * (amount_on_page(coral, seams, beyond) - amount)
    }
  }

  amount
}

fn amount_on_page(coral: Grid<F32>, seams: Seams, at: Position) -> F64 {
  rows = coral.height / seams.pages.size
  (across, down) = (taps(at.point.x, coral.width), taps(at.point.y, rows))
  blend(across, x => blend(down, y => coral.at(x, at.page * rows + y)))
}

// Where a pixel's center is, in cells from the center of the first one.
fn center(pixel: Int, cells_per_pixel: F64) -> F64 { (F64(pixel) + 0.5) * cells_per_pixel - 0.5 }

// A cubic B-spline, which leaves no trace of the cells' corners. The last cell repeats at the edge.
fn taps(position: F64, cells: Size) -> Taps {
  cell = position.floor().to_int() else panic("a scale is a finite number")
  t = position - F64(cell)
  s = 1.0 - t
  [
    ((cell - 1).clamp(0, cells - 1), s * s * s / 6.0),
    (cell.clamp(0, cells - 1), 2.0 / 3.0 - t * t + t * t * t / 2.0),
    ((cell + 1).clamp(0, cells - 1), 2.0 / 3.0 - s * s + s * s * s / 2.0),
    ((cell + 2).clamp(0, cells - 1), t * t * t / 6.0),
  ]
}

fn blend(taps: Taps, amount_at: fn(Int) -> F64) -> F64 {
  var total = 0.0
  for (cell, weight) in taps { total += weight * amount_at(cell) }
  total
}

test "a ridge starts where the coral passes the level, even inside a cell" {
  // This reaches 0.19 at 4.3 cells from the left.
  slope = Grid.filled_by(10, 2, (x, _) => F32(x) * 0.05)
  expect ridges(slope, none, 100, 20, 0.1) == Grid.filled_by(100, 20, (x, _) => x >= 43)
}
