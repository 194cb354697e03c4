// The cells that a piece grows on, whether it's flat or joined.
//
// A flat piece's floor is just its plan. A joined piece's has a copy of the flat plan for each
// page, one below the other. Beyond each joined edge is a fringe of cells that show what's on the
// other side of the seam, so the chemicals spread over it as they do anywhere else.
import ./bridges { Bridges }
import ./grid { Grid }
import ./seams { Position, Seams, center_of, square_at }

// Says which of the chemistries each cell has. A cell with none is a wall.
pub type Plan = Grid<u32?>

// A flat piece has no seams, and no fringe.
pub data Floor { plan: Plan, seams: Seams? = none, fringe: List<Stitch> = [] }

// A cell of the fringe. The two sides' cells are seldom in line, so it's blended from four by four
// of them, whose top left one is `corner`. It has the zone of `twin`, a cell of the piece that's
// nearest.
pub data Stitch { cell: Size, twin: Size, corner: Size, across: [F32; 4], down: [F32; 4] }

// In cells. It's enough for a blend that's right on the seam, and less than the sheet's margin.
const fringe_depth = 4.0

pub fn Floor.joined(seams: Seams, flat: Plan) -> Floor {
  var plan: Plan = Grid.filled(flat.width, flat.height * seams.pages.size, none)
  var fringe = List<Stitch>()
  for cell in 0..plan.cells.size {
    at = position_of(cell, flat.width, flat.height)
    if seams.is_on_page(at) {
      plan.cells[cell] = flat.cells[cell % flat.cells.size]
    } else if seams.depth(at) > -fringe_depth {
      source = seams.carry(at)
      (x, y) = seams.square_near(source, 0.0)
      is_landed = seams.is_on_page(Position { ..source, point: center_of(x, y) })
      if is_landed and flat.get(x, y) is some(some(zone)) {
        plan.cells[cell] = zone
        twin = (source.page * flat.height + y) * flat.width + x
        fringe.push(Stitch.of(cell, twin, source, flat))
      }
    }
  }

  Floor { plan, seams, fringe }
}

// Calls `visit` with each cell that's at most `radius` from cell `center`, even over a seam. It
// may visit a cell more than once.
pub fn Floor.each_near(self, center: Size, radius: F64, visit: fn(Size)) {
  seams = @seams else return @plan.each_near(center, radius, visit)
  (width, height) = (@plan.width, @plan.height / seams.pages.size)
  reach = radius.ceil().to_int() else panic("a radius is a finite number")
  for view in seams.views(position_of(center, width, height), radius) {
    (x, y) = square_at(view.point)
    for row in max(y - reach, 0)..min(y + reach + 1, height) {
      for column in max(x - reach, 0)..min(x + reach + 1, width) {
        if (center_of(column, row) - view.point).length() <= radius {
          visit((view.page * height + row) * width + column)
        }
      }
    }
  }
}

// Lets a patch of cells carry on across a seam, from each cell of the fringe to its twin.
pub fn Floor.bridges(self) -> Bridges? {
  if @fringe.is_empty() { return none }

  var bridges = Bridges { is_gap: List.filled(@plan.cells.size, false) }
  for stitch in @fringe { bridges.link(stitch.cell, stitch.twin) }
  bridges
}

// `width` and `height` are a page's.
fn position_of(cell: Size, width: Size, height: Size) -> Position {
  row = cell / width
  Position { page: row / height, point: center_of(cell % width, row % height) }
}

fn Stitch.of(cell: Size, twin: Size, source: Position, flat: Plan) -> Stitch {
  whole = source.point.map(each => each.floor())
  (x, y) = square_at(whole)
  Stitch {
    cell,
    twin,
    corner: (source.page * flat.height + y - 1) * flat.width + x - 1,
    across: cubic_weights(source.point.x - whole.x),
    down: cubic_weights(source.point.y - whole.y),
  }
}

// The cubic through four values, at `t` of the way from the second to the third. A straight line
// between two would blur the chemicals at every step, and ridges would feel the seam.
fn cubic_weights(t: F64) -> [F32; 4] {
  [
    F32(-t * (t - 1.0) * (t - 2.0) / 6.0),
    F32((t + 1.0) * (t - 1.0) * (t - 2.0) / 2.0),
    F32(-(t + 1.0) * t * (t - 2.0) / 2.0),
    F32((t + 1.0) * t * (t - 1.0) / 6.0),
  ]
}
