// Writes the stencil as outlines at true size, for a printer or a cutting machine.
import ./grid { Grid }
import ./lengths { Microns, millimeters }

// One side of a ridge's pixel that faces a blank one. (out_x, out_y) is the step to the blank one.
data Side { x: Int, y: Int, out_x: Int, out_y: Int }

// Positions are counted in half pixels, so that the middle of a side has whole numbers.
type Corner = (Int, Int)

pub fn stencil(ridges: Grid<Bool>, pixel: Microns) -> Text {
  (width, height) = (2 * ridges.width, 2 * ridges.height)
  size =
    "width='{millimeters(ridges.width * pixel)}mm' height='{millimeters(ridges.height * pixel)}mm'"
  var text = "<svg xmlns='http://www.w3.org/2000/svg' {size} viewBox='0 0 {width} {height}'>\n"
  text.add("<rect width='{width}' height='{height}' fill='white'/>\n")
  text.add("<path fill='black' fill-rule='evenodd' d='\n")
  each_loop(ridges, corners => {
    text.add("M{corners[0].0} {corners[0].1}l")
    for i in 1..corners.size {
      text.add(" {corners[i].0 - corners[i - 1].0} {corners[i].1 - corners[i - 1].1}")
    }

    text.add("z\n")
  })

  text + "'/>\n</svg>\n"
}

// Calls `visit` with each edge of a ridge, as a loop through the middles of its pixels' sides. That
// cuts off the pixels' corners, and leaves each pixel's center its own color.
fn each_loop(ridges: Grid<Bool>, visit: fn([Corner])) {
  // Every loop runs along the top of some pixel, so only tops have to be remembered.
  var is_top_traced = List.filled(ridges.cells.size, false)
  for at, is_ridge in ridges.cells {
    start = Side { x: at % ridges.width, y: at / ridges.width, out_x: 0, out_y: -1 }
    if not is_ridge or is_top_traced[at] or ridges.get(start.x, start.y - 1) == true { continue }

    var corners = List<Corner>(), side = start
    loop {
      if side.out_y == -1 { is_top_traced[side.y * ridges.width + side.x] = true }
      extend_line(edit corners, (2 * side.x + 1 + side.out_x, 2 * side.y + 1 + side.out_y))
      side = next_side(ridges, side)
      if side == start { break }
    }

    visit(corners)
  }
}

// Takes one step along an edge, with the ridge on the right.
fn next_side(ridges: Grid<Bool>, side: Side) -> Side {
  (step_x, step_y) = (-side.out_y, side.out_x)
  ahead = Side { ..side, x: side.x + step_x, y: side.y + step_y }
  if ridges.get(ahead.x, ahead.y) != true { return Side { ..side, out_x: step_x, out_y: step_y } }

  left = Side { x: ahead.x + side.out_x, y: ahead.y + side.out_y, out_x: -step_x, out_y: -step_y }
  if ridges.get(left.x, left.y) == true { left } else { ahead }
}

// Adds a corner, in place of the last one if they're in line.
fn extend_line(edit corners: List<Corner>, next: Corner) {
  if corners.last_items(2) is [a, b]
      and (b.0 - a.0) * (next.1 - b.1) == (b.1 - a.1) * (next.0 - b.0) {
    _ = corners.pop()
  }

  corners.push(next)
}
