// How an outline's edges are joined, and what that makes of the piece.
import ./shape { Fan, Point, Shape }

// The word after `join`.
pub type Joining = sides | all

// The points are a rectangle's top left and bottom right corners.
pub type Joint = cylinder(Point, Point) | tile(Point, Point) | bowl(Fan)

// Returns none if the outline can't be joined that way.
pub fn Joint.of(outline: Shape, joining: Joining) -> Joint? {
  (low, high) = outline.bounds()
  match (outline.form, joining) {
    (:rectangle, :sides) => :cylinder(low, high)
    (:rectangle, :all) => :tile(low, high)
    (:fan(fan), :sides) => :bowl(fan)
    else => none
  }
}

// The shortest way over the piece from a joined edge to its mate, in millimeters.
pub fn Joint.least_span(self) -> F64 {
  match self {
    :cylinder(low, high) => high.x - low.x
    :tile(low, high) => min(high.x - low.x, high.y - low.y)
    :bowl(fan) => fan.inner * (fan.to - fan.from).to_radians()
  }
}

// How far a point is inside the edges that aren't joined, which are a pot's rim and its foot.
pub fn Joint.depth_from_ends(self, point: Point) -> F64 {
  match self {
    :cylinder(low, high) => min(point.y - low.y, high.y - point.y)
    :tile(_, _) => F64.infinity()
    :bowl(fan) => {
      radius = (point - fan.center).length()
      min(radius - fan.inner, fan.outer - radius)
    }
  }
}
