// Where a step over a joined edge lands. Points are in a grid's own units, in which the center of
// square (x, y) is at (x, y).
import vectors { vec2 }
import ./joint { Joint }
import ./shape { Fan, Frame, Point }

// A piece is one page, except that a fan of over half a turn is cut down its middle into two. So a
// page is just what's inside all of its boundaries, and what's beyond one of them is never part of
// it. Each crossing of a page leads to the next page, or back to itself if it's the only one.
pub data Seams { pages: List<List<Crossing>> }

pub data Crossing { exit: Boundary, entry: Boundary }

// A straight line that bounds a page. It has no ends, except that a fan's is a ray, which stops at
// `start`.
pub data Boundary { start: Point, along: Point, inward: Point, is_ray: Bool }

// A point as it's seen from a page, which it may be beyond.
pub data Position { page: Size, point: Point }

// A point that's no further inside a boundary than this is over it, so that rounding can't leave
// one on neither side.
const rounding = 1e-6

pub fn Seams.of(joint: Joint, frame: Frame) -> Seams {
  (across, down) = (vec2(1.0, 0.0), vec2(0.0, 1.0))
  pages = match joint {
    :cylinder(low, high) => [opposite_crossings(low, high, across, frame)]
    :tile(low, high) => [
      opposite_crossings(low, high, across, frame) + opposite_crossings(low, high, down, frame),
    ]
    :bowl(fan) => fan_pages(fan, frame)
  }

  Seams { pages }
}

fn opposite_crossings(low: Point, high: Point, inward: Point, frame: Frame) -> List<Crossing> {
  first = Boundary {
    start: frame.locate(low),
    along: vec2(inward.y, inward.x),
    inward,
    is_ray: false,
  }

  start = frame.locate(low + (high - low).times(inward))
  last = Boundary { ..first, start, inward: inward.scale(-1.0) }
  [Crossing { exit: first, entry: last }, Crossing { exit: last, entry: first }]
}

fn fan_pages(fan: Fan, frame: Frame) -> List<List<Crossing>> {
  count = if fan.to - fan.from > 180.0 { 2 } else { 1 }
  sweep = (fan.to - fan.from) / F64(count)
  center = frame.locate(fan.center)
  firsts = List.filled_by(count, page => ray(center, fan.from + F64(page) * sweep, 1.0))
  lasts = List.filled_by(count, page => ray(center, fan.from + F64(page + 1) * sweep, -1.0))
  List.filled_by(count, page => {
    next = (page + 1) % count
    [
      Crossing { exit: firsts[page], entry: lasts[next] },
      Crossing { exit: lasts[page], entry: firsts[next] },
    ]
  })
}

// `side` is 1 if the inside is clockwise from the ray, and -1 if it's the other way.
fn ray(start: Point, degrees: F64, side: F64) -> Boundary {
  (sin, cos) = (degrees.to_radians().sin(), degrees.to_radians().cos())
  Boundary { start, along: vec2(sin, -cos), inward: vec2(cos, sin).scale(side), is_ray: true }
}

// This is negative beyond the boundary.
pub fn Boundary.depth(self, point: Point) -> F64 { @inward.dot(point - @start) }

pub fn Boundary.distance_along(self, point: Point) -> F64 { @along.dot(point - @start) }

// Whether a point is beyond the boundary, or less than `depth` inside it.
pub fn Boundary.is_near(self, point: Point, depth: F64) -> Bool {
  @depth(point) < depth and (not @is_ray or @distance_along(point) > 0.0)
}

pub fn Boundary.is_just_inside(self, point: Point, depth: F64) -> Bool {
  @depth(point) > 0.0 and @is_near(point, depth)
}

// Returns where a point is when it's seen from the other side of the seam.
pub fn Crossing.carry(self, point: Point) -> Point {
  @entry.start
    + @entry.along.scale(@exit.distance_along(point))
    - @entry.inward.scale(@exit.depth(point))
}

// The crossings of the outline's own edges, without those of the cut between two pages.
pub fn Seams.on_outline(self) -> List<Crossing> {
  if @pages is [first, last] { [first[0], last[1]] } else { @pages[0] }
}

pub fn Seams.next_page(self, page: Size) -> Size { (page + 1) % @pages.size }

// How far a point is inside its page's nearest joined edge.
pub fn Seams.depth(self, at: Position) -> F64 {
  var least = F64.infinity()
  for crossing in @pages[at.page] { least = min(least, crossing.exit.depth(at.point)) }
  least
}

pub fn Seams.is_on_page(self, at: Position) -> Bool { @depth(at) >= rounding }

// Finds the page of a point of the flat piece.
pub fn Seams.locate(self, point: Point) -> Position {
  (first, last) = (Position { page: 0, point }, Position { page: @pages.size - 1, point })
  if @depth(first) >= @depth(last) { first } else { last }
}

// Carries a point over the boundaries that it's beyond, which are two at a tile's corner.
pub fn Seams.carry(self, at: Position) -> Position {
  var landing = at
  for crossing in @pages[at.page] {
    if crossing.exit.is_near(at.point, rounding) {
      landing = Position { page: @next_page(at.page), point: crossing.carry(landing.point) }
    }
  }

  landing
}

// Returns a point, and where it's seen from beyond each edge and corner that's within `reach`.
pub fn Seams.views(self, at: Position, reach: F64) -> List<Position> {
  var views: List<Position> = [at]
  for crossing in @pages[at.page] {
    if not crossing.exit.is_near(at.point, reach) { continue }

    here = views.filter(view => view.page == at.page)
    views += here.map(view => Position {
      page: @next_page(at.page),
      point: crossing.carry(view.point),
    })
  }

  views
}

// For a point on a page, returns a square at it or close by whose center is `clearance` from the
// joined edges, both across and down.
pub fn Seams.square_near(self, at: Position, clearance: F64) -> (Int, Int) {
  var point = at.point
  for crossing in @pages[at.page] {
    exit = crossing.exit
    slant = exit.inward.x.abs() + exit.inward.y.abs()
    least = clearance * slant + rounding
    is_too_near = exit.is_near(point.map(each => each.round()), least)
    if is_too_near and exit.depth(point) >= -rounding {
      point = point + exit.inward.scale(least + 0.5 * slant - exit.depth(point))
    }
  }

  square_at(point)
}

pub fn center_of(x: Int, y: Int) -> Point { vec2(F64(x), F64(y)) }

pub fn square_at(point: Point) -> (Int, Int) {
  (some(x), some(y)) = (point.x.round().to_int(), point.y.round().to_int())
    else panic("a design's numbers are in range")
  (x, y)
}
