// A shape's edges, arranged so that those near a line or another shape are quick to find.
import ./shape { Edge, Point, Shape }

// Two drawings of one arc can leave a sliver between them. No point of that is this far from both.
pub const sliver_clearance = shape.tolerance / 2.0

// Straight edges that are meant to meet only miss by rounding.
const rounding_clearance = 1e-7

pub data Border { run: Run, is_round: Bool }

pub fn Border.of(shape: Shape) -> Frozen<Border> {
  var edges = List<Edge>()
  shape.each_edge(edge => edges.push(edge))
  Frozen.of(Border { run: Run.of(edges), is_round: shape.is_round })
}

// Whether the two come near enough that they might touch.
pub fn Border.may_meet(self, other: Border) -> Bool { @run.disc.meets(other.run.disc) }

// A gap between these borders only counts if it has a point that's this far from them all.
pub fn clearance_among(borders: [Frozen<Border>]) -> F64 {
  if borders.any(border => border.is_round) { sliver_clearance } else { rounding_clearance }
}

// A few edges, or else two shorter runs, so that most edges can be passed over without a look.
pub type Run { pub readonly disc: Disc, edges: List<Edge> = [], halves: List<Run> = [] }

const shortest_split = 16

fn Run.of(edges: [Edge]) -> Run {
  disc = Disc.around(edges)
  if edges.size < shortest_split { return Run { disc, edges } }

  middle = edges.size / 2
  Run { disc, halves: [Run.of(edges[..middle]), Run.of(edges[middle..])] }
}

// Passes over each run whose disc isn't wanted.
pub fn Run.each_edge<E>(self, is_wanted: fn(Disc) -> Bool, visit: fn(Edge) fails E) {
  if not is_wanted(@disc) { return }

  for edge in @edges { visit(edge) }
  for half in @halves { half.each_edge(is_wanted, visit) }
}

pub data Disc { center: Point, radius: F64 }

fn Disc.around(edges: [Edge]) -> Disc {
  var low = edges[0].0, high = edges[0].0, radius = 0.0
  for (from, to) in edges {
    (low, high) = (low.min(from).min(to), high.max(from).max(to))
  }

  center = low.mix(high, 0.5)
  for (from, to) in edges {
    radius = max(radius, max((from - center).length(), (to - center).length()))
  }

  // Shapes that all but touch count as meeting.
  Disc { center, radius: radius + 2.0 * shape.tolerance }
}

pub fn Disc.meets(self, other: Disc) -> Bool {
  (other.center - @center).length() <= @radius + other.radius
}
