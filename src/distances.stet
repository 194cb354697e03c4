// Measures how far each cell of a dish is from some others, by straight and diagonal steps.
import ./floor { Floor }

// Returns the length of the shortest path to each cell. `start` gives what a path has already come
// if it starts at a cell, which is infinite if none does. A path only steps onto cells of the zones
// that are open. Each round takes it over one more seam, or around one more bend. The outermost
// cells must be walls.
pub fn spread_out(
  floor: Floor,
  rounds: Size,
  start: fn(Size) -> F64,
  is_open: fn(u32) -> Bool,
) -> List<F64> {
  var distances = List.filled_by(floor.plan.cells.size, start)
  var is_swept = floor.plan.cells.map(cell => cell is some(zone) and is_open(zone))

  // The wall behind a fringe isn't on the piece.
  for stitch in floor.fringe { is_swept[stitch.cell] = false }

  for _ in 0..rounds {
    sweep(edit distances, is_swept, floor.plan.width)
    for stitch in floor.fringe { distances[stitch.cell] = distances[stitch.twin] }
  }

  distances
}

// The same where paths also start at every wall, so that none has to bend around one.
pub fn to_nearest(floor: Floor, start: fn(Size) -> F64) -> List<F64> {
  // There are two seams at a tile's corner.
  spread_out(floor, if floor.fringe.is_empty() { 1 } else { 3 }, start, _ => true)
}

// One pass finds the paths from above and the left, and a second those from below and the right.
fn sweep(edit distances: [F64], is_swept: [Bool], width: Size) {
  diagonal = F64(2).sqrt()
  steps = [(1, 1.0), (width - 1, diagonal), (width, 1.0), (width + 1, diagonal)]
  for direction in [1, -1] {
    for done in 0..distances.size {
      at = if direction == 1 { done } else { distances.size - 1 - done }
      if not is_swept[at] { continue }

      for (offset, length) in steps {
        distances[at] = min(distances[at], distances[at - direction * offset] + length)
      }
    }
  }
}
