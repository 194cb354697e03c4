// Writes pictures in the binary PPM format.
import ./grid { Grid }

fn header(width: Size, height: Size) -> List<u8> { copy "P6\n{width} {height}\n255\n".bytes }

// Returns a picture in which true is black and false is white.
pub fn black_and_white(picture: Grid<Bool>) -> List<u8> {
  proved require picture.cells.has(true) and picture.cells.has(false)

  // After the header come the pixels and nothing else, and each is pure black or pure white.
  claim is_drawn(result, header(picture.width, picture.height), picture.cells)

  start = header(picture.width, picture.height)
  var bytes = copy start
  for is_black in picture.cells {
    level: u8 = if is_black { 0 } else { 255 }
    bytes.extend([level, level, level])
  }

  bytes
}

// `color_at` gives the red, green and blue at a column and a row.
pub fn in_color(width: Size, height: Size, color_at: fn(Int, Int) -> [u8; 3]) -> List<u8> {
  var bytes = header(width, height)
  for y in 0..height {
    for x in 0..width { bytes.extend(color_at(x, y)) }
  }

  bytes
}

spec fn is_drawn(bytes: [u8], start: [u8], pixels: [Bool]) -> Bool {
  bytes.size == start.size + 3 * pixels.size
    and bytes[..start.size] == start
    and every i in 0..3 * pixels.size {
      bytes[start.size + i] == if pixels[i / 3] { 0 } else { 255 }
    }
}

expect black_and_white(Grid { width: 2, height: 1, cells: [true, false] })
  == concat(["P6\n2 1\n255\n", [0, 0, 0, 255, 255, 255]])
