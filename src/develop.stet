// Turns the dish's coarse amounts of coral into a fine picture of ridges.
import ./grid { Grid }

// Coral that's thicker than this is a ridge.
const ridge_level = 0.19

// The four cells along one axis that a pixel is blended from, with their weights.
type Taps = [(Int, F64); 4]

// Returns a picture in which true is a ridge. It shares its top left corner with the dish.
pub fn ridges(coral: Grid<F32>, width: Size, height: Size, cells_per_pixel: F64) -> Grid<Bool> {
  columns = List.filled_by(width, x => taps(x, cells_per_pixel, coral.width))
  var picture = Grid.filled(width, height, false)
  for y in 0..height {
    rows = taps(y, cells_per_pixel, coral.height)
    line = List.filled_by(coral.width, x => blend(rows, row => coral.at(x, row)))
    for x, column in columns {
      picture.cells[y * width + x] = blend(column, cell => line[cell]) > ridge_level
    }
  }

  picture
}

// A cubic B-spline, which leaves no trace of the cells' corners. The last cell repeats at the edge.
fn taps(pixel: Int, cells_per_pixel: F64, cells: Size) -> Taps {
  position = (F64(pixel) + 0.5) * cells_per_pixel - 0.5
  cell = position.floor().to_int() else panic("a scale is a finite number")
  t = position - F64(cell)
  s = 1.0 - t
  [
    ((cell - 1).clamp(0, cells - 1), s * s * s / 6.0),
    (cell.clamp(0, cells - 1), 2.0 / 3.0 - t * t + t * t * t / 2.0),
    ((cell + 1).clamp(0, cells - 1), 2.0 / 3.0 - s * s + s * s * s / 2.0),
    ((cell + 2).clamp(0, cells - 1), t * t * t / 6.0),
  ]
}

fn blend(taps: Taps, amount_at: fn(Int) -> F64) -> F64 {
  var total = 0.0
  for (cell, weight) in taps { total += weight * amount_at(cell) }
  total
}

test "a ridge starts where the coral passes the level, even inside a cell" {
  // This reaches 0.19 at 4.3 cells from the left.
  slope = Grid.filled_by(10, 2, (x, _) => F32(x) * 0.05)
  expect ridges(slope, 100, 20, 0.1) == Grid.filled_by(100, 20, (x, _) => x >= 43)
}
