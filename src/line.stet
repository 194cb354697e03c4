// Straight lines that are cut back to what's on one side of a border.
import vectors { vec2 }
import ./border { Border, Disc }
import ./shape { Edge, Point }

// Stretches of a straight line, in order, each by its two distances from `start`.
pub data Line { start: Point, along: Point, parts: List<(F64, F64)> }

pub type Side = inside | outside

// Returns none if both ends are the same.
pub fn Line.on(edge: Edge) -> Line? {
  (from, to) = edge
  Line { start: from, along: try (to - from).normalize(), parts: [(0.0, (to - from).length())] }
}

fn Line.point_at(self, distance: F64) -> Point { @start + @along.scale(distance) }

pub fn Line.edges(self) -> List<Edge> {
  @parts.map(((from, to)) => (@point_at(from), @point_at(to)))
}

// Converts to the line's own axes: x is along it, and y is across it.
fn Line.locate(self, point: Point) -> Point {
  vec2(@along.dot(point - @start), @along.cross(point - @start))
}

pub fn Line.keep_in_view(edit self, outline: Border, covers: [Frozen<Border>], clearance: F64) {
  for cover in covers { @keep(:outside, cover, clearance) }
  @keep(:inside, outline, clearance)
}

// Keeps only what's on one side of a border, and is `clearance` from it, both along and across.
pub fn Line.keep(edit self, side: Side, border: Border, clearance: F64) {
  if @parts.is_empty() { return }

  var crossings: List<F64> = if side is :inside { [-F64.infinity(), F64.infinity()] } else { [] }
  if @passes_near(border.run.disc, clearance) {
    axes = Line { ..self, parts: [] }  // The parts change while this is in use.
    border.run.each_edge(
      disc => axes.locate(disc.center).y.abs() <= disc.radius + clearance,
      ((from, to)) => {
        (a, b) = (@locate(from), @locate(to))
        if min(a.y, b.y) > clearance or max(a.y, b.y) < -clearance { return }

        if (a.y > 0.0) != (b.y > 0.0) { crossings.push(shape.x_at(a, b, 0.0)) }
        (left, right) = shape.extent_near(a, b, 0.0, clearance)
        @remove(left, right)
      },
    )
  }

  for ends in crossings.sorted_by(x => x).chunks(2) { @remove(ends[0], ends[1]) }
}

fn Line.passes_near(self, disc: Disc, clearance: F64) -> Bool {
  (center, reach) = (@locate(disc.center), disc.radius + clearance)
  center.y.abs() <= reach and @parts.any(((from, to)) => from - reach <= center.x <= to + reach)
}

fn Line.remove(edit self, left: F64, right: F64) {
  if @parts.all(((from, to)) => to <= left or right <= from) { return }

  @parts = @parts.flat_map(((from, to)) => [(from, min(to, left)), (max(from, right), to)])
  @parts.retain(((from, to)) => from < to)
}
