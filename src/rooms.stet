// Finds the parts of a dish that coral can't spread to from the rest.
import ./bridges { Bridges }
import ./dish { Plan }
import ./distances
import ./grid { Grid }
import ./patches
import ./wrap { Stitch }

// Returns the middle cell of each room that has no coral. A room is a stretch of cells that are
// each further from the walls than their zone's clearance, so a narrow gap doesn't join two rooms.
// Each cell of a joined piece's fringe stands for its twin, so a room carries on across a seam.
pub fn empty_middles(
  plan: Plan,
  fringe: [Stitch],
  clearances: [F64],
  has_coral: fn(Size) -> Bool,
) -> List<Size> {
  to_walls = distances.to_nearest(plan, fringe, cell => {
    if plan.cells[cell] is none { 0.0 } else { F64.infinity() }
  })

  floor = Grid.filled_by(plan.width, plan.height, (x, y) => {
    plan.at(x, y) is some(zone) and to_walls[y * plan.width + x] > clearances[zone]
  })

  var middles = List<Size>()
  patches.each_patch(floor, to_twins(plan, fringe), room => {
    if floor.cells[room[0]] and not room.any(has_coral) {
      middles.push(room.max_by(cell => to_walls[cell]) else panic("a patch has a cell"))
    }
  })

  middles
}

// Lets a patch of cells carry on across a seam.
pub fn to_twins(plan: Plan, fringe: [Stitch]) -> Bridges? {
  if fringe.is_empty() { return none }

  var bridges = Bridges { is_gap: List.filled(plan.cells.size, false) }
  for stitch in fringe { bridges.link(stitch.cell, stitch.twin) }
  bridges
}
