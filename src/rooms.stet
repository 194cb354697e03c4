// Finds the parts of a dish that coral can't spread to from the rest.
import ./dish { Plan }
import ./grid { Grid }
import ./patches

// Returns the middle cell of each room that has no coral. A room is a stretch of cells that are
// each further from the walls than their zone's clearance, so a narrow gap doesn't join two rooms.
pub fn empty_middles(plan: Plan, clearances: [F64], has_coral: fn(Size) -> Bool) -> List<Size> {
  distances = distances_to_walls(plan)
  floor = Grid.filled_by(plan.width, plan.height, (x, y) => {
    plan.at(x, y) is some(zone) and distances.at(x, y) > clearances[zone]
  })

  var middles = List<Size>()
  patches.each_patch(floor, none, room => {
    if floor.cells[room[0]] and not room.any(has_coral) {
      middles.push(room.max_by(cell => distances.cells[cell]) else panic("a patch has a cell"))
    }
  })

  middles
}

// How far each cell is from the nearest wall, by straight and diagonal steps. One sweep finds the
// paths from above and the left, and a second those from below and the right. The outermost cells
// must be walls.
fn distances_to_walls(plan: Plan) -> Grid<F64> {
  diagonal = F64(2).sqrt()
  steps = [(1, 1.0), (plan.width - 1, diagonal), (plan.width, 1.0), (plan.width + 1, diagonal)]
  var distances = plan.cells.map(cell => if cell is none { 0.0 } else { F64.infinity() })
  for direction in [1, -1] {
    for done in 0..distances.size {
      at = if direction == 1 { done } else { distances.size - 1 - done }
      if plan.cells[at] is none { continue }

      for (offset, length) in steps {
        distances[at] = min(distances[at], distances[at - direction * offset] + length)
      }
    }
  }

  Grid { width: plan.width, height: plan.height, cells: distances }
}
