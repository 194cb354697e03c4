// Finds the parts of a dish that coral can't spread to from the rest.
import ./bridges { Bridges }
import ./dish { Plan }
import ./grid { Grid }
import ./patches
import ./wrap { Stitch }

// Returns the middle cell of each room that has no coral. A room is a stretch of cells that are
// each further from the walls than their zone's clearance, so a narrow gap doesn't join two rooms.
// Each cell of a joined piece's fringe stands for its twin, so a room carries on across a seam.
pub fn empty_middles(
  plan: Plan,
  fringe: [Stitch],
  clearances: [F64],
  has_coral: fn(Size) -> Bool,
) -> List<Size> {
  distances = distances_to_walls(plan, fringe)
  floor = Grid.filled_by(plan.width, plan.height, (x, y) => {
    plan.at(x, y) is some(zone) and distances.at(x, y) > clearances[zone]
  })

  var middles = List<Size>()
  patches.each_patch(floor, to_twins(plan, fringe), room => {
    if floor.cells[room[0]] and not room.any(has_coral) {
      middles.push(room.max_by(cell => distances.cells[cell]) else panic("a patch has a cell"))
    }
  })

  middles
}

fn to_twins(plan: Plan, fringe: [Stitch]) -> Bridges? {
  if fringe.is_empty() { return none }

  var bridges = Bridges { is_gap: List.filled(plan.cells.size, false) }
  for stitch in fringe { bridges.link(stitch.cell, stitch.twin) }
  bridges
}

// How far each cell is from the nearest wall, by straight and diagonal steps. The outermost cells
// must be walls.
fn distances_to_walls(plan: Plan, fringe: [Stitch]) -> Grid<F64> {
  var distances = plan.cells.map(cell => if cell is none { 0.0 } else { F64.infinity() })
  var is_swept = plan.cells.map(cell => cell is not none)

  // The wall behind a fringe isn't on the piece.
  for stitch in fringe { is_swept[stitch.cell] = false }

  // Each further round takes a path over one more seam, and there are two at a tile's corner.
  for _ in 0..if fringe.is_empty() { 1 } else { 3 } {
    sweep(edit distances, is_swept, plan.width)
    for stitch in fringe { distances[stitch.cell] = distances[stitch.twin] }
  }

  Grid { width: plan.width, height: plan.height, cells: distances }
}

// One pass finds the paths from above and the left, and a second those from below and the right.
fn sweep(edit distances: [F64], is_swept: [Bool], width: Size) {
  diagonal = F64(2).sqrt()
  steps = [(1, 1.0), (width - 1, diagonal), (width, 1.0), (width + 1, diagonal)]
  for direction in [1, -1] {
    for done in 0..distances.size {
      at = if direction == 1 { done } else { distances.size - 1 - done }
      if not is_swept[at] { continue }

      for (offset, length) in steps {
        distances[at] = min(distances[at], distances[at - direction * offset] + length)
      }
    }
  }
}
