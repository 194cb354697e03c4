// The shapes that outlines and zones are made of, in millimeters, with y running down.
import vectors { vec2 }
import ./grid { Grid }

pub type Point = vectors.Vec2<F64>

// A straight piece of a shape's border, from one corner to the next.
pub type Edge = (Point, Point)

// Closed loops of straight edges. A point is inside if an odd number of loops surround it.
// `is_round` says that the edges stand in for arcs or curves. `wholes` pairs an edge with a longer
// one that it's part of, which then decides the squares that it passes between.
pub type Shape {
  loops: List<List<Point>>,
  pub readonly is_round: Bool,
  pub readonly form: Form = :other,
  wholes: List<(Edge, Edge)> = [],
}

// What a shape was drawn as, if it has arcs or its edges can be joined. A circle is a ring
// with no hole.
pub type Form = rectangle | fan(Fan) | ring(Fan) | other
pub data Fan { center: Point, inner: F64, outer: F64, from: F64, to: F64 }

// Angles are in degrees, clockwise from straight up.
pub data Arc { center: Point, radius: F64, from: F64, to: F64 }

// A grid laid over the page: its top left corner, and the side of one of its squares.
pub data Frame { origin: Point, pitch: F64 }

// An arc, or a curve from one point to the next, has at least this many edges, and more if it takes
// more to stay within `tolerance` millimeters of the true one. That's under half of the finest
// pixel.
const least_edges_per_arc = 720
const least_edges_per_curve_span = 48
pub const tolerance = 0.002

pub fn polygon(corners: [Point]) -> Shape { Shape { loops: [copy corners], is_round: false } }

fn round(take loops: List<List<Point>>) -> Shape { Shape { loops, is_round: true } }

pub fn rectangle(a: Point, b: Point) -> Shape {
  Shape { ..polygon([a, vec2(b.x, a.y), b, vec2(a.x, b.y)]), form: :rectangle }
}

pub fn circle(center: Point, radius: F64) -> Shape {
  whole = Fan { center, inner: 0.0, outer: radius, from: 0.0, to: 360.0 }
  Shape { ..round([whole.arc_at(radius).corners(0.0, 360.0)]), form: :ring(whole) }
}

pub fn ring(center: Point, inner: F64, outer: F64) -> Shape {
  whole = Fan { center, inner, outer, from: 0.0, to: 360.0 }
  loops = [inner, outer].map(radius => whole.arc_at(radius).corners(0.0, 360.0))
  Shape { ..round(loops), form: :ring(whole) }
}

// Part of a ring, such as the wall of a bowl laid flat.
pub fn fan(center: Point, inner: F64, outer: F64, from: F64, to: F64) -> Shape {
  whole = Fan { center, inner, outer, from, to }
  whole.drawn_along(whole.arc_at(outer), whole.arc_at(inner))
}

pub fn Fan.arc_at(self, radius: F64) -> Arc {
  Arc { center: @center, radius, from: @from, to: @to }
}

// Draws the fan with the corners of two arcs that its own are part of.
pub fn Fan.drawn_along(self, outer: Arc, inner: Arc) -> Shape {
  back = Arc { ..inner, from: inner.to, to: inner.from }
  Shape { ..round([outer.corners(@from, @to) + back.corners(@to, @from)]), form: :fan(self) }
}

pub fn Shape.drawn_along(self, wholes: [(Edge, Edge)]) -> Shape {
  Shape { ..self, wholes: wholes.filter(((part, whole)) => part != whole) }
}

// The edges that don't stand in for an arc or a curve.
pub fn Shape.straight_edges(self) -> List<Edge> {
  var edges = List<Edge>()
  @each_edge(((from, to)) => {
    is_ray = @form is :fan(fan)
      and ((from - fan.center).length() - (to - fan.center).length()).abs() > 2.0 * tolerance
    if is_ray or not @is_round { edges.push((from, to)) }
  })

  edges
}

// A smooth loop that passes through each point (a Catmull-Rom spline).
pub fn curve(points: [Point]) -> Shape {
  var corners = List<Point>()
  for i in 0..points.size {
    [before, from, to, after] =
      [-1, 0, 1, 2].map(k => points[(i + k).floor_mod(points.size)]) else panic("there are four")
    (leaving, arriving) = ((to - before).scale(0.5), (after - from).scale(0.5))

    // A cubic's second derivative is greatest at one of its ends.
    at_start = (to - from).scale(6.0) - leaving.scale(4.0) - arriving.scale(2.0)
    at_end = (from - to).scale(6.0) + leaving.scale(2.0) + arriving.scale(4.0)
    needed = edges_needed(max(at_start.length(), at_end.length()))

    // An even number puts a corner on the very top of a symmetric bulge.
    edges = max(needed.round_up(2), least_edges_per_curve_span)
    for step in 0..edges {
      t = F64(step) / F64(edges)
      bend = leaving.scale(1.0 - t) - arriving.scale(t)
      corners.push(from.mix(to, t * t * (3.0 - 2.0 * t)) + bend.scale(t * (1.0 - t)))
    }
  }

  round([corners])
}

// The corners of the part between two angles, whose ends may be partway along an edge. A full turn
// carries on around.
fn Arc.corners(self, start: F64, end: F64) -> List<Point> {
  edges = max(edges_needed(@radius * (@to - @from).to_radians().powi(2)), least_edges_per_arc)
  (first, last) = if (start, end) == (@from, @to) {
    (0.0, F64(edges))
  } else {
    ((start - @from) / (@to - @from) * F64(edges), (end - @from) / (@to - @from) * F64(edges))
  }

  var corners: List<Point> = [@point_at(first, edges)], next = first.floor() + 1.0
  while next < last {
    corners.push(@corner(next, edges))
    next += 1.0
  }

  corners + [@point_at(last, edges)]
}

// `position` counts edges from the arc's start.
fn Arc.point_at(self, position: F64, edges: Int) -> Point {
  before = @corner(position.floor(), edges)
  before + (@corner(position.ceil(), edges) - before).scale(position - position.floor())
}

fn Arc.corner(self, number: F64, edges: Int) -> Point {
  angle = (@from + (@to - @from) * number / F64(edges)).to_radians()
  @center + vec2(angle.sin(), -angle.cos()).scale(@radius)
}

// For a path that's traced as t goes from 0 to 1, and whose second derivative is never longer than
// `swerve`. With n equal steps of t, no edge is further than swerve / (8 * n * n) from it.
fn edges_needed(swerve: F64) -> Int {
  (swerve / (8.0 * tolerance)).sqrt().ceil().to_int() else panic("a design's numbers are in range")
}

// Returns the top left and bottom right corners of the box around the shape.
pub fn Shape.bounds(self) -> (Point, Point) {
  var low = @loops[0][0], high = @loops[0][0]
  @each_edge(((corner, _)) => { (low, high) = (low.min(corner), high.max(corner)) })
  (low, high)
}

pub fn Shape.each_edge(self, visit: fn(Edge)) {
  for corners in @loops {
    for i, corner in corners { visit((corner, corners[(i + 1) % corners.size])) }
  }
}

// Converts to the grid's own units, in which the center of square (x, y) is at (x, y).
pub fn Frame.locate(self, point: Point) -> Point {
  (point - @origin).scale(1.0 / @pitch) - vec2(0.5, 0.5)
}

// The first of `count` squares whose center is at `position` or beyond, or else `count`.
fn first_from(position: F64, count: Size) -> Int { position.ceil().to_int_clamped(0, count) }

// Squares that are side by side, by their positions in a grid's cells. `end` is past the last one.
pub data Span { start: Size, end: Size }

// Returns the squares whose centers are inside the shape.
pub fn Shape.spans(self, frame: Frame, width: Size, height: Size) -> List<Span> {
  var crossings = List.filled(height, List<F64>())
  @each_edge(((from, to)) => {
    (a, b) = (frame.locate(from), frame.locate(to))
    whole = @wholes.first_where(((part, _)) => part == (from, to))?.1 else (from, to)
    (start, end) = (frame.locate(whole.0), frame.locate(whole.1))
    for y in first_from(min(a.y, b.y), height)..first_from(max(a.y, b.y), height) {
      crossings[y].push(x_at(start, end, F64(y)))
    }
  })

  var spans = List<Span>()
  for y, row in crossings {
    for ends in row.sorted_by(x => x).chunks(2) {
      (left, right) = (first_from(ends[0], width), first_from(ends[1], width))
      spans.push(Span { start: y * width + left, end: y * width + right })
    }
  }

  spans
}

pub spec fn covers(spans: [Span], square: Int) -> Bool {
  any span in spans { span.start <= square < span.end }
}

// Changes each square that's near the shape's edge, perhaps more than once.
pub fn Shape.paint_edge<T>(self, frame: Frame, reach: F64, edit grid: Grid<T>, change: fn(edit T)) {
  (width, height) = (grid.width, grid.height)
  @each_near_edge(frame, reach, width, height, square => change(edit grid.cells[square]))
}

// Calls `visit` with each square whose center is less than `reach` squares from the shape's edge,
// both across and down. It may visit a square more than once.
pub fn Shape.each_near_edge(
  self,
  frame: Frame,
  reach: F64,
  width: Size,
  height: Size,
  visit: fn(Size),
) {
  @each_edge(((from, to)) => {
    (a, b) = (frame.locate(from), frame.locate(to))
    (top, bottom) = (min(a.y, b.y), max(a.y, b.y))
    for y in first_from(top - reach, height)..first_from(bottom + reach, height) {
      (left, right) = extent_near(a, b, F64(y), reach)
      for x in first_from(left, width)..first_from(right, width) { visit(y * width + x) }
    }
  })
}

// The least and greatest x on row `y` that are within `reach` of an edge, both across and down. The
// edge must come that near to the row.
pub fn extent_near(a: Point, b: Point, y: F64, reach: F64) -> (F64, F64) {
  (top, bottom) = (min(a.y, b.y), max(a.y, b.y))
  (x1, x2) = if top == bottom {
    (a.x, b.x)
  } else {
    (x_at(a, b, max(y - reach, top)), x_at(a, b, min(y + reach, bottom)))
  }

  (min(x1, x2) - reach, max(x1, x2) + reach)
}

pub fn x_at(a: Point, b: Point, y: F64) -> F64 { a.x + (b.x - a.x) * (y - a.y) / (b.y - a.y) }
