// Makes the parts of a split zone keep to the edges of the whole. An arc that's drawn with other
// corners, or a line with other ends, can put a cell on the other side, and that changes the
// pattern.
import ./design { Zone }
import ./shape { Arc, Edge, Point, Shape }
import ./trials { Look }

// Angles in degrees, or lengths in millimeters, that are meant to be equal only miss by rounding.
const rounding = 1e-7

// Returns the zones with each edge drawn as part of the longest one that zones of its wish make.
pub fn redrawn(zones: [Zone]) -> List<Zone> {
  var redrawn = copy zones, with_wish = Map<Look, List<Size>>()
  for i, zone in zones {
    if zone.wish is some(wish) and zone.area is not none {
      with_wish.get_or_insert(wish, []).push(i)
    }
  }

  for _, group in with_wish {
    if group.size == 1 { continue }

    areas = group.filter_map(i => zones[i].area)
    for part, area in with_whole_lines(with_whole_arcs(areas)) { redrawn[group[part]].area = area }
  }

  redrawn
}

// An outer arc doesn't lengthen an inner one, since the two shapes are on opposite sides of it.
fn with_whole_arcs(areas: [Shape]) -> List<Shape> {
  fans =
    areas.filter_map(area => if area.form is :fan(fan) | :ring(fan) { some(fan) } else { none })
  (outers, inners) =
    (fans.map(fan => fan.arc_at(fan.outer)), fans.map(fan => fan.arc_at(fan.inner)))
  areas.map(area => {
    :fan(fan) = area.form else return area
    fan.drawn_along(
      whole_arc(fan.arc_at(fan.outer), outers),
      whole_arc(fan.arc_at(fan.inner), inners),
    )
  })
}

fn whole_arc(part: Arc, arcs: [Arc]) -> Arc {
  on_circle = arcs.filter(arc => arc.center == part.center and arc.radius == part.radius)
  (from, to) = unbroken_run(
    (part.from, part.to),
    on_circle.flat_map(
      arc => [-720.0, -360.0, 0.0, 360.0, 720.0].map(laps => (arc.from + laps, arc.to + laps))
    ),
  )

  if to - from > 360.0 - rounding {
    Arc { ..part, from: 0.0, to: 360.0 }
  } else {
    Arc { ..part, from, to }
  }
}

// A straight edge, and a direction across it into its shape.
data Side { edge: Edge, inward: Point }

fn sides_of(area: Shape) -> List<Side> {
  var turning = 0.0
  area.each_edge(((from, to)) => { turning += from.cross(to) })
  area.straight_edges().map(((from, to)) => Side {
    edge: (from, to),
    inward: (to - from).perpendicular().scale(turning),
  })
}

fn with_whole_lines(areas: [Shape]) -> List<Shape> {
  sides = areas.flat_map(sides_of)
  areas.map(
    area => area.drawn_along(sides_of(area).map(side => (side.edge, whole_line(side, sides))))
  )
}

fn whole_line(part: Side, sides: [Side]) -> Edge {
  (start, end) = part.edge
  along = (end - start).normalize() else return part.edge
  length = along.dot(end - start)
  var stretches = List<(F64, F64)>(), corners: List<Point> = [start, end]
  for Side { edge: (a, b), inward } in sides {
    if along.cross(a - start).abs() > rounding or along.cross(b - start).abs() > rounding {
      continue
    }

    (at_a, at_b) = (along.dot(a - start), along.dot(b - start))
    (from, to) = (min(at_a, at_b), max(at_a, at_b))
    if inward.dot(part.inward) > 0.0 {
      stretches.push((from, to))
      corners.extend([a, b])
    } else if from < length - rounding and to > rounding {
      return part.edge  // It's a border between two parts, and no edge of the whole.
    }
  }

  // The whole has to end on the very corners that were given.
  (low, high) = unbroken_run((0.0, length), stretches)
  [first, last] = [low, high].filter_map(
    at => corners.min_by(corner => (along.dot(corner - start) - at).abs())
  ) else panic("an edge has corners")

  // A level line can't say where it crosses a row, though a part may cross one by rounding.
  if (last.y - first.y).abs() < shape.tolerance { part.edge } else { (first, last) }
}

// Lengthens a stretch by all the others that lead on from it with no gap.
fn unbroken_run(stretch: (F64, F64), others: [(F64, F64)]) -> (F64, F64) {
  var (low, high) = stretch
  for (from, to) in others.sorted_by(other => other.0) {
    if from <= high + rounding { high = max(high, to) }
  }

  for (from, to) in others.sorted_by(other => -other.1) {
    if to >= low - rounding { low = min(low, from) }
  }

  (low, high)
}

test "a run carries on through stretches in any order, and stops at a gap" {
  others = [(5.0, 6.0), (-3.0, -1.0), (3.0, 5.0), (6.1, 9.0), (-1.0, 0.5), (1.0, 3.0), (-9.0, -4.0)]
  expect unbroken_run((0.0, 1.0), others) == (-3.0, 6.0)
}
