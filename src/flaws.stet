// Finds where zones that grew together have spoiled each other's patterns.
import math { pi }
import ./chemistry { Chemistry, has_two_sizes_of_spots }
import ./develop
import ./distances
import ./floor { Floor }
import ./grid { Grid }
import ./patches

// A cell is bald if it's this many ridge widths from any ridge or wall. A pattern that has filled
// its space leaves little more than one.
const bald_radius = 1.55

// A worm has the area of this many spots, and is about three long. A dividing spot seldom has two.
const least_worm = 2.2

pub data Flaws { bald_cells: List<Size>, worms: List<List<Size>> }

pub fn Flaws.find(floor: Floor, chemistries: [Chemistry], coral: Grid<F32>) -> Flaws {
  ridges = coral.map(amount => amount > develop.ridge_level)
  Flaws {
    bald_cells: bald_cells(floor, chemistries, ridges),
    worms: worms(floor, chemistries, ridges),
  }
}

pub fn Flaws.is_empty(self) -> Bool { @bald_cells.is_empty() and @worms.is_empty() }

// Returns the bald cells, barest first. A wide ridge has a wide groove, even in a finer zone, so
// the width is the greater of the cell's and the ridge's.
fn bald_cells(floor: Floor, chemistries: [Chemistry], ridges: Grid<Bool>) -> List<Size> {
  radii =
    floor.plan.cells.map(cell => cell.map(zone => bald_radius * chemistries[zone].width()) else 0.0)
  clear = distances_past(floor, ridges, _ => 0.0)
  var bald = List<Size>()
  for cell, radius in radii {
    if clear[cell] > radius { bald.push(cell) }
  }

  if bald.is_empty() { return bald }

  past_grooves = distances_past(floor, ridges, cell => radii[cell])
  bald.filter(cell => past_grooves[cell] > 0.0).sorted_by(cell => -clear[cell])
}

// How far each cell is past the `reach` of the ridges and the walls.
fn distances_past(floor: Floor, ridges: Grid<Bool>, reach: fn(Size) -> F64) -> List<F64> {
  distances.to_nearest(floor, cell => {
    if floor.plan.cells[cell] is none or ridges.cells[cell] { -reach(cell) } else { F64.infinity() }
  })
}

// Returns the cells of each ridge that lies wholly among spots, and is too large to be one. It
// finds none unless there are two sizes of spots.
fn worms(floor: Floor, chemistries: [Chemistry], ridges: Grid<Bool>) -> List<List<Size>> {
  var worms = List<List<Size>>()
  if not has_two_sizes_of_spots(chemistries) { return worms }

  is_fringe = Set.of(floor.fringe.map(stitch => stitch.cell))
  patches.each_patch(ridges, floor.bridges(), patch => {
    if not ridges.cells[patch[0]] { return }

    var spots = 0.0
    for cell in patch {
      own = chemistries[floor.plan.cells[cell] else panic("no coral is on a wall")]
      if own.pattern is :maze { return }
      if not is_fringe.has(cell) { spots += 1.0 / (pi / 4.0 * own.width().powi(2)) }
    }

    if spots > least_worm { worms.push(patch) }
  })

  worms
}
