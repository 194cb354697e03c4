// Makes the parts of a split zone keep to the edges of the whole. An arc that's drawn with other
// corners, or a line with other ends, can put a cell on the other side, and that changes the
// pattern.
import ./design { Zone }
import ./shape { Arc, Edge, Shape }
import ./trials { Look }

// Angles in degrees, or lengths in millimeters, that are meant to be equal only miss by rounding.
const rounding = 1e-7

// Returns the zones with each edge drawn as part of the longest one that zones of its wish make.
pub fn redrawn(zones: [Zone]) -> List<Zone> {
  var redrawn = copy zones, with_wish = Map<Look, List<Size>>()
  for i, zone in zones {
    if zone.wish is some(wish) and zone.area is not none {
      with_wish.get_or_insert(wish, []).push(i)
    }
  }

  for _, group in with_wish {
    if group.size == 1 { continue }

    areas = group.filter_map(i => zones[i].area)
    for part, area in with_whole_lines(with_whole_arcs(areas)) { redrawn[group[part]].area = area }
  }

  redrawn
}

// An outer arc doesn't lengthen an inner one, since the two shapes are on opposite sides of it.
fn with_whole_arcs(areas: [Shape]) -> List<Shape> {
  fans = areas.filter_map(area => if area.form is :fan(fan) | :ring(fan) { some(fan) } else { none })
  (outers, inners) = (fans.map(fan => fan.arc_at(fan.outer)), fans.map(fan => fan.arc_at(fan.inner)))
  areas.map(area => {
    :fan(fan) = area.form else return area
    fan.drawn_along(whole_arc(fan.arc_at(fan.outer), outers), whole_arc(fan.arc_at(fan.inner), inners))
  })
}

fn whole_arc(part: Arc, arcs: [Arc]) -> Arc {
  on_circle = arcs.filter(arc => arc.center == part.center and arc.radius == part.radius)
  (from, to) = unbroken_run(
    (part.from, part.to),
    on_circle.flat_map(
      arc => [-720.0, -360.0, 0.0, 360.0, 720.0].map(laps => (arc.from + laps, arc.to + laps))
    ),
  )

  if to - from > 360.0 - rounding {
    Arc { ..part, from: 0.0, to: 360.0 }
  } else {
    Arc { ..part, from, to }
  }
}

fn with_whole_lines(areas: [Shape]) -> List<Shape> {
  edges = areas.flat_map(area => area.straight_edges())
  areas.map(
    area => area.drawn_along(area.straight_edges().map(edge => (edge, whole_line(edge, edges))))
  )
}

fn whole_line(part: Edge, edges: [Edge]) -> Edge {
  start = part.0
  along = (part.1 - start).normalize() else return part
  in_line = edges.filter(((a, b)) => {
    along.cross(a - start).abs() < rounding and along.cross(b - start).abs() < rounding
  })

  (from, to) = unbroken_run((0.0, along.dot(part.1 - start)), in_line.map(((a, b)) => {
    (at_a, at_b) = (along.dot(a - start), along.dot(b - start))
    (min(at_a, at_b), max(at_a, at_b))
  }))

  // The whole has to end on the very corners that were given.
  corners = in_line.flat_map(((a, b)) => [a, b])
  [first, last] = [from, to].filter_map(
    end => corners.min_by(corner => (along.dot(corner - start) - end).abs())
  ) else panic("an edge is in line with itself")

  // A level line can't say where it crosses a row, though a part may cross one by rounding.
  if (last.y - first.y).abs() < shape.tolerance { part } else { (first, last) }
}

// Lengthens a stretch by all the others that lead on from it with no gap.
fn unbroken_run(stretch: (F64, F64), others: [(F64, F64)]) -> (F64, F64) {
  var (low, high) = stretch
  for (from, to) in others.sorted_by(other => other.0) {
    if from <= high + rounding { high = max(high, to) }
  }

  for (from, to) in others.sorted_by(other => -other.1) {
    if to >= low - rounding { low = min(low, from) }
  }

  (low, high)
}

test "a run carries on through stretches in any order, and stops at a gap" {
  others = [(5.0, 6.0), (-3.0, -1.0), (3.0, 5.0), (6.1, 9.0), (-1.0, 0.5), (1.0, 3.0), (-9.0, -4.0)]
  expect unbroken_run((0.0, 1.0), others) == (-3.0, 6.0)
}
