// A rectangle of values, stored row by row from the top left.

pub data Grid<T> { width: Size, height: Size, cells: List<T> } where cells.size == width * height

pub fn Grid.filled<T: Copy>(width: Size, height: Size, value: T) -> Grid<T> {
  Grid { width, height, cells: List.filled(width * height, value) }
}

// Makes a grid from a function of the column and the row.
pub fn Grid.filled_by<T>(width: Size, height: Size, value_at: fn(Int, Int) -> T) -> Grid<T> {
  Grid { width, height, cells: List.filled_by(width * height, i => value_at(i % width, i / width)) }
}

pub fn Grid.map<T, U>(self, f: fn(T) -> U) -> Grid<U> {
  Grid { width: @width, height: @height, cells: @cells.map(f) }
}

pub fn Grid.has<T>(self, x: Int, y: Int) -> Bool { 0 <= x < @width and 0 <= y < @height }

pub fn Grid.at<T: Copy>(self, x: Int, y: Int) -> T {
  require @has(x, y)

  @cells[y * @width + x]
}

// Returns none beyond the grid's edge.
pub fn Grid.get<T: Copy>(self, x: Int, y: Int) -> T? {
  if @has(x, y) { @cells[y * @width + x] } else { none }
}

// Calls `visit` with the index of each cell that's at most `radius` away from cell `center`.
pub fn Grid.each_near<T>(self, center: Size, radius: F64, visit: fn(Size)) {
  require center < @cells.size

  (center_x, center_y) = (center % @width, center / @width)
  reach = radius.to_int() else panic("a radius is a finite number")
  for y in max(center_y - reach, 0)..min(center_y + reach + 1, @height) {
    for x in max(center_x - reach, 0)..min(center_x + reach + 1, @width) {
      if F64((x - center_x).pow(2) + (y - center_y).pow(2)) <= radius * radius {
        visit(y * @width + x)
      }
    }
  }
}

test "a neighborhood stops at the edge, and doesn't wrap to the next row" {
  var seen = List<Size>()
  Grid.filled(3, 3, 0).each_near(2, 1.0, i => seen.push(i))
  expect seen == [1, 2, 5]
}
