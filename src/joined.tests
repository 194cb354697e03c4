// Joined outlines for tests to generate, and where their points are once the edges are together.
// This shares no code with `joint` or `seams`.
import vectors { vec2 }
import ./figure { Point }

// Lengths are in hundredths of a millimeter, and angles in tenths of a degree. The joined edges
// are always far enough apart for 4 mm ridges.
pub type Side = Int where 1600 <= it <= 2400
pub type Start = Int where -3600 <= it <= 3600
pub type Sweep = Int where 300 <= it <= 3600

pub type Outline =
  | cylinder(width: Side, height: Side)
  | tile(width: Side, height: Side)
  | bowl(foot: Side, from: Start, sweep: Sweep)

// Among these are fans whose ends touch or nearly touch. The last has cells right on its seam.
pub const awkward: List<Outline> = [
  :tile(1698, 2031),
  :cylinder(1600, 1600),
  :bowl(1600, 0, 3600),
  :bowl(1600, -1279, 3590),
  :bowl(2000, 170, 2010),
  :bowl(1600, -900, 1800),
  :bowl(1800, 1350, 3600),
]

const wall_height = 14.0

// The inner radius of a fan whose inner arc is just over `foot` long.
fn inner(foot: Side, sweep: Sweep) -> F64 {
  F64(foot + 1) / 100.0 / (F64(sweep) / 10.0).to_radians()
}

// The lines of a design that give the outline and join it.
pub fn Outline.lines(self) -> Text {
  match self {
    :cylinder(width, height) => "outline {rectangle(width, height)}\njoin sides\n"
    :tile(width, height) => "outline {rectangle(width, height)}\njoin all\n"
    :bowl(foot, from, sweep) => {
      radii = "{inner(foot, sweep)} {inner(foot, sweep) + wall_height}"
      "outline fan 0,0 {radii} {F64(from) / 10.0} {F64(from + sweep) / 10.0}\njoin sides\n"
    }
  }
}

fn rectangle(width: Side, height: Side) -> Text {
  "rectangle 0,0 {F64(width) / 100.0},{F64(height) / 100.0}"
}

// How far around the piece a point is, and how far down it. Both run from 0 to 1. A fan's angle is
// taken within half a turn of `near`, which is also a share of the way around.
pub fn Outline.shares(self, point: Point, near: F64 = 0.5) -> (F64, F64) {
  match self {
    :cylinder(width, height) | :tile(width, height) =>
      (100.0 * point.x / F64(width), 100.0 * point.y / F64(height))
    :bowl(foot, from, sweep) => {
      bearing = 10.0 * point.x.atan2(-point.y).to_degrees() - F64(from)
      turns = ((bearing - near * F64(sweep)) / 3600.0).round()
      ((bearing - 3600.0 * turns) / F64(sweep), (point.length() - inner(foot, sweep)) / wall_height)
    }
  }
}

// The reverse of `shares`.
pub fn Outline.point_at(self, around: F64, down: F64) -> Point {
  match self {
    :cylinder(width, height) | :tile(width, height) =>
      vec2(around * F64(width), down * F64(height)).scale(0.01)
    :bowl(foot, from, sweep) => {
      angle = ((F64(from) + around * F64(sweep)) / 10.0).to_radians()
      vec2(angle.sin(), -angle.cos()).scale(inner(foot, sweep) + down * wall_height)
    }
  }
}

// The distance over the joined piece between two points that are given by their shares.
pub fn Outline.distance(self, a: (F64, F64), b: (F64, F64)) -> F64 {
  laps_down = if self is :tile(_, _) { (b.1 - a.1).round() } else { 0.0 }
  (@point_at(b.0 - (b.0 - a.0).round(), b.1 - laps_down) - @point_at(a.0, a.1)).length()
}
