// Says which squares of a grid are side by side once the piece is joined.
import ./grid { Grid }
import ./seams { Boundary, Seams, center_of }

// A square in the gap isn't part of the joined piece. `across` has the squares that each one meets
// over a seam.
pub data Bridges { is_gap: List<Bool>, across: Map<Size, List<Size>> = Map() }

// The last square before the gap is always less than this far from its edge.
const deepest_rim = 3.0

// Pairs each square that's beside the gap with the one that's most nearly opposite.
pub fn Bridges.over(take gap: Grid<Bool>, seams: Seams) -> Bridges {
  var bridges = Bridges { is_gap: gap.cells }
  for crossing in seams.on_outline() {
    opposite = rim(crossing.entry, gap)
    for (distance, square) in rim(crossing.exit, gap) {
      beyond = opposite.partition_point(each => each.0 < distance)
      around = opposite[max(beyond - 1, 0)..].first_items(2)
      if around.min_by(each => (each.0 - distance).abs()) is some((_, nearest)) {
        bridges.link(square, nearest)
      }
    }
  }

  bridges
}

pub fn Bridges.link(edit self, a: Size, b: Size) {
  _ = @across.get_or_insert(a, []).push_unique(b)
  _ = @across.get_or_insert(b, []).push_unique(a)
}

// The last square of each row or column that runs into a boundary, by its distance along it.
fn rim(boundary: Boundary, gap: Grid<Bool>) -> List<(F64, Size)> {
  is_upright = boundary.inward.x.abs() >= boundary.inward.y.abs()
  toward = if is_upright { boundary.inward.x } else { boundary.inward.y }
  step = if toward > 0.0 { -1 } else { 1 }
  (dx, dy) = if is_upright { (step, 0) } else { (0, step) }
  var squares = List<(F64, Size)>()
  for y in 0..gap.height {
    for x in 0..gap.width {
      is_last = not gap.at(x, y) and gap.get(x + dx, y + dy) == true
      if is_last and boundary.is_just_inside(center_of(x, y), deepest_rim) {
        squares.push((boundary.distance_along(center_of(x, y)), y * gap.width + x))
      }
    }
  }

  squares.sorted_by(square => square.0)
}
