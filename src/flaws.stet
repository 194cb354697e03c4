// Finds where zones that grew together have spoiled each other's patterns.
import ./dish { Chemistry, Plan }
import ./distances
import ./grid { Grid }
import ./wrap { Stitch }

// A cell is bald if it's this many ridge widths from any ridge or wall. A pattern that has filled
// its space leaves little more than one.
const bald_radius = 1.55

// Returns the bald cells, barest first. A wide ridge has a wide groove, even in a finer zone, so
// the width is the greater of the cell's and the ridge's.
pub fn bald_cells(
  plan: Plan,
  fringe: [Stitch],
  chemistries: [Chemistry],
  ridges: Grid<Bool>,
) -> List<Size> {
  radii = plan.cells.map(cell => cell.map(zone => bald_radius * chemistries[zone].width()) else 0.0)
  clear = distances_past(plan, fringe, ridges, _ => 0.0)
  var bald = List<Size>()
  for cell, radius in radii {
    if clear[cell] > radius { bald.push(cell) }
  }

  if bald.is_empty() { return bald }

  past_grooves = distances_past(plan, fringe, ridges, cell => radii[cell])
  bald.filter(cell => past_grooves[cell] > 0.0).sorted_by(cell => -clear[cell])
}

// How far each cell is past the `reach` of the ridges and the walls.
fn distances_past(
  plan: Plan,
  fringe: [Stitch],
  ridges: Grid<Bool>,
  reach: fn(Size) -> F64,
) -> List<F64> {
  distances.to_nearest(plan, fringe, cell => {
    if plan.cells[cell] is none or ridges.cells[cell] { -reach(cell) } else { F64.infinity() }
  })
}
