// The shapes as README.md describes them, for tests to compare with. This shares no code with
// `shape` or `design`, and its arcs and curves are true ones.
import vectors { vec2 }

pub type Point = vectors.Vec2<F64>

// Lengths are whole millimeters, and few, so that generated figures often overlap.
pub type Length = Int where 1 <= it <= 6
pub type Coordinate = Int where -6 <= it <= 6
pub type Corner = (Coordinate, Coordinate)
pub type Corners = List<Corner> where 3 <= it.size <= 6
pub type Angle = Int where -360 <= it <= 360
pub type Sweep = Int where 1 <= it <= 360

pub type Figure =
  | rectangle(Corner, Corner)
  | circle(center: Corner, radius: Length)
  | ring(center: Corner, inner: Length, thickness: Length)
  | fan(center: Corner, inner: Length, thickness: Length, from: Angle, sweep: Sweep)
  | polygon(Corners)

// The figure as a design file spells it.
pub fn Figure.words(self) -> Text {
  match self {
    :rectangle(a, b) => "rectangle {spelled(a)} {spelled(b)}"
    :circle(center, radius) => "circle {spelled(center)} {radius}"
    :ring(center, inner, thickness) => "ring {spelled(center)} {inner} {inner + thickness}"
    :fan(center, inner, thickness, from, sweep) =>
      "fan {spelled(center)} {inner} {inner + thickness} {from} {from + sweep}"
    :polygon(corners) => "polygon {corners.map(spelled).join(" ")}"
  }
}

// How far a point is from the figure's edge. It's negative outside.
pub fn Figure.depth(self, point: Point) -> F64 {
  match self {
    :rectangle(a, b) => depth_in_polygon([a, (a.0, b.1), b, (b.0, a.1)], point)
    :circle(center, radius) => F64(radius) - (point - located(center)).length()
    :ring(center, inner, thickness) => depth_in_ring(point - located(center), inner, thickness)
    :fan(center, inner, thickness, from, sweep) =>
      depth_in_fan(point - located(center), inner, thickness, from, sweep)
    :polygon(corners) => depth_in_polygon(corners, point)
  }
}

// The point of a Catmull-Rom loop that's `t` of the way from point number `from` to the next.
pub fn on_curve(points: [Point], from: Size, t: F64) -> Point {
  weights = [
    -t + 2.0 * t * t - t * t * t,
    2.0 - 5.0 * t * t + 3.0 * t * t * t,
    t + 4.0 * t * t - 3.0 * t * t * t,
    t * t * t - t * t,
  ]

  var point = vec2(0.0, 0.0)
  for i, weight in weights {
    point = point + points[(from + i - 1).floor_mod(points.size)].scale(weight / 2.0)
  }

  point
}

fn spelled(corner: Corner) -> Text { "{corner.0},{corner.1}" }

fn located(corner: Corner) -> Point { vec2(F64(corner.0), F64(corner.1)) }

fn depth_in_ring(offset: Point, inner: Length, thickness: Length) -> F64 {
  min(offset.length() - F64(inner), F64(inner + thickness) - offset.length())
}

fn depth_in_fan(offset: Point, inner: Length, thickness: Length, from: Angle, sweep: Sweep) -> F64 {
  var to_ends = F64.infinity()
  for degrees in [from, from + sweep] {
    angle = F64(degrees - 90).to_radians()
    ray = vec2(angle.cos(), angle.sin())
    to_end = distance_to_edge(ray.scale(F64(inner)), ray.scale(F64(inner + thickness)), offset)
    to_ends = min(to_ends, to_end)
  }

  bearing = offset.y.atan2(offset.x).to_degrees() + 90.0
  if (bearing - F64(from) + 720.0) % 360.0 > F64(sweep) { return -to_ends }

  min(depth_in_ring(offset, inner, thickness), to_ends)
}

// A point is inside if a ray straight down from it crosses an odd number of edges.
fn depth_in_polygon(corners: [Corner], point: Point) -> F64 {
  var nearest = F64.infinity(), is_inside = false
  for i, corner in corners {
    (a, b) = (located(corner), located(corners[(i + 1) % corners.size]))
    nearest = min(nearest, distance_to_edge(a, b, point))
    is_below = ((b - a).cross(point - a) < 0.0) == (a.x < b.x)
    if (a.x < point.x) != (b.x < point.x) and is_below { is_inside = not is_inside }
  }

  if is_inside { nearest } else { -nearest }
}

pub fn distance_to_edge(a: Point, b: Point, point: Point) -> F64 {
  along = if a == b { 0.0 } else { (point - a).dot(b - a) / (b - a).dot(b - a) }
  (a.mix(b, along.clamp(0.0, 1.0)) - point).length()
}
