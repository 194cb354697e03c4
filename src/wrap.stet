// Lays out the dish of a joined piece. Each page has a copy of the flat plan, one below the other.
// Beyond each joined edge is a fringe of cells that show what's on the other side of the seam, so
// the chemicals spread over it as they do anywhere else.
import ./dish { Plan }
import ./grid { Grid }
import ./seams { Position, Seams, center_of, square_at }

pub data Wrap { seams: Seams, plan: Plan, stitches: List<Stitch> }

// A cell of the fringe. The two sides' cells are seldom in line, so it's blended from four by four
// of them, whose top left one is `corner`.
pub data Stitch { cell: Size, corner: Size, across: [F32; 4], down: [F32; 4] }

// In cells. It's enough for a blend that's right on the seam, and less than the sheet's margin.
const fringe_depth = 4.0

pub fn Wrap.of(seams: Seams, flat: Plan) -> Wrap {
  var plan: Plan = Grid.filled(flat.width, flat.height * seams.pages.size, none)
  var stitches = List<Stitch>()
  for cell in 0..plan.cells.size {
    at = position_of(cell, flat)
    if seams.is_on_page(at) {
      plan.cells[cell] = flat.cells[cell % flat.cells.size]
    } else if seams.depth(at) > -fringe_depth {
      source = seams.carry(at)
      (x, y) = seams.square_near(source, 0.0)
      is_landed = seams.is_on_page(Position { ..source, point: center_of(x, y) })
      if is_landed and flat.get(x, y) is some(some(zone)) {
        plan.cells[cell] = zone
        stitches.push(Stitch.of(cell, source, flat))
      }
    }
  }

  Wrap { seams, plan, stitches }
}

fn position_of(cell: Size, flat: Plan) -> Position {
  row = cell / flat.width
  Position { page: row / flat.height, point: center_of(cell % flat.width, row % flat.height) }
}

fn Stitch.of(cell: Size, source: Position, flat: Plan) -> Stitch {
  whole = source.point.map(each => each.floor())
  (x, y) = square_at(whole)
  Stitch {
    cell,
    corner: (source.page * flat.height + y - 1) * flat.width + x - 1,
    across: cubic_weights(source.point.x - whole.x),
    down: cubic_weights(source.point.y - whole.y),
  }
}

// The cubic through four values, at `t` of the way from the second to the third. A straight line
// between two would blur the chemicals at every step, and ridges would feel the seam.
fn cubic_weights(t: F64) -> [F32; 4] {
  [
    F32(-t * (t - 1.0) * (t - 2.0) / 6.0),
    F32((t + 1.0) * (t - 1.0) * (t - 2.0) / 2.0),
    F32(-(t + 1.0) * t * (t - 2.0) / 2.0),
    F32((t + 1.0) * t * (t - 1.0) / 6.0),
  ]
}
