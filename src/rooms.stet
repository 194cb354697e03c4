// Finds the parts of a dish that coral can't spread to from the rest.
import ./distances
import ./floor { Floor }
import ./grid { Grid }
import ./patches

// Returns the middle cell of each room that has no coral. A room is a stretch of cells that are
// each further from the walls than their zone's clearance, so a narrow gap doesn't join two rooms.
// Each cell of a joined piece's fringe stands for its twin, so a room carries on across a seam.
pub fn empty_middles(floor: Floor, clearances: [F64], has_coral: fn(Size) -> Bool) -> List<Size> {
  plan = floor.plan
  to_walls = distances.to_nearest(floor, cell => {
    if plan.cells[cell] is none { 0.0 } else { F64.infinity() }
  })

  is_open = Grid.filled_by(plan.width, plan.height, (x, y) => {
    plan.at(x, y) is some(zone) and to_walls[y * plan.width + x] > clearances[zone]
  })

  var middles = List<Size>()
  patches.each_patch(is_open, floor.bridges(), room => {
    if is_open.cells[room[0]] and not room.any(has_coral) {
      middles.push(room.max_by(cell => to_walls[cell]) else panic("a patch has a cell"))
    }
  })

  middles
}
