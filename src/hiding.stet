// Finds what can be seen of each zone. It goes by the shapes themselves and not by pixels, since
// their size depends on which zones can be seen.
//
// Whatever shows of a zone is bounded by edges: its own, the outline's or a later zone's. So a line
// is laid just to each side of every edge, and cut back to where the zone shows.
import vectors { vec2 }
import ./border { Border, clearance_among, sliver_clearance }
import ./design { Zone, has_bare_zone }
import ./line { Line }
import ./shape { Edge, Frame, Point, Shape, Span }

// From a point on a free edge, or in a square corner, this far is enough to get clear of the edges.
const escape_length = 4.0 * sliver_clearance

// Returns whether each zone can be seen. One that can't doesn't cover any other.
pub fn which_show(outline: Shape, zones: [Zone]) -> List<Bool> {
  rim = Border.of(outline)
  var shows = List.filled(zones.size, true), covers = List<Frozen<Border>>()
  for i, zone in reverse zones {
    area = Border.of(zone.area else outline)
    view = View.of(area, rim, covers)
    shows[i] = if zone.wish is none { view.shows_bare() } else { view.has_room(sliver_clearance) }
    if shows[i] { covers.push(area) }
  }

  shows
}

// Whether the outline is anywhere two and a half times `clearance` thick.
pub fn has_room(outline: Shape, clearance: F64) -> Bool {
  rim = Border.of(outline)
  View.of(rim, rim, []).has_room(clearance)
}

// Returns the ends of straight lines that run around all that shows of the bare zones.
pub fn bare_edges(outline: Shape, zones: [Zone]) -> List<Edge> {
  claim result.is_empty() or has_bare_zone(zones)

  rim = Border.of(outline)
  var edges = List<Edge>(), covers = List<Frozen<Border>>()
  for zone in reverse zones {
    area = Border.of(zone.area else outline)
    if zone.wish is none {
      view = View.of(area, rim, covers)
      view.each_bare_line(line => edges.extend(line.edges()))

      // It runs on under a later zone that it meets, even if their arcs leave a sliver between
      // them.
      clearance = view.bare_clearance()
      view.each_line_beside(
        view.covers,
        clearance,
        2.0 * clearance,
        line => edges.extend(line.edges()),
      )
    }

    covers.push(area)
  }

  edges
}

// Returns the squares that each zone gains by running on under the later ones that it meets.
// Rounding, or two drawings of one arc, can leave a square's center between them.
pub fn run_ons(zones: [Zone], frame: Frame, width: Size, height: Size) -> List<List<Span>> {
  var zones_beside = Map<Size, List<Size>>(), borders = Map<Size, Frozen<Border>>()
  for i, zone in reverse zones {
    area = zone.area else continue
    borders[i] = Border.of(area)
    area.each_near_edge(frame, escape_length / frame.pitch, width, height, square => {
      _ = zones_beside.get_or_insert(square, []).push_unique(i)
    })
  }

  var gained = List.filled(zones.size, List<Span>())
  for square, beside in zones_beside {
    center =
      frame.origin + vec2(F64(square % width) + 0.5, F64(square / width) + 0.5).scale(frame.pitch)
    covers = beside.map(i => borders.get(i) else panic("a zone with an edge has a border"))
    if last_to_close_in(center, covers) is some(last) {
      gained[beside[last]].push(Span { start: square, end: square + 1 })
    }
  }

  gained
}

// Lays the covers down one by one, and returns the position of the one after which nothing can be
// seen around the point. Returns none if something still can.
fn last_to_close_in(point: Point, covers: [Frozen<Border>]) -> Size? {
  clearance = clearance_among(covers)
  var lines = [0.0, 45.0, 90.0, 135.0].map(degrees => Line {
    start: point,
    along: vec2(degrees.to_radians().cos(), degrees.to_radians().sin()),
    parts: [(-escape_length, escape_length)],
  })

  for i, cover in covers {
    for edit line in lines { line.keep(:outside, cover, clearance) }
    if lines.all(line => line.parts.is_empty()) { return i }
  }

  none
}

// A zone's area, with all that may hide it. The lowest cover comes first.
data View { area: Frozen<Border>, outline: Frozen<Border>, covers: List<Frozen<Border>> }

fn View.of(area: Frozen<Border>, outline: Frozen<Border>, covers: [Frozen<Border>]) -> View {
  View { area, outline, covers: covers.filter(cover => cover.may_meet(area)).reversed() }
}

data Found {}

fn View.has_room(self, clearance: F64) -> Bool {
  borders = [@area, @outline] + @covers
  @each_line_beside(borders, clearance, 0.0, _ => fail Found {}) catch _ { return true }
  false
}

fn View.shows_bare(self) -> Bool {
  @each_bare_line(_ => fail Found {}) catch _ { return true }
  false
}

fn View.bare_clearance(self) -> F64 { clearance_among([@area] + @covers) }

// Bare surface counts however thin it is, so its lines lie right on its own edges.
fn View.each_bare_line<E>(self, visit: fn(Line) fails E) {
  clearance = @bare_clearance()
  @area.run.each_edge(
    _ => true,
    edge => {
      var line = Line.on(edge) else return
      line.keep_in_view(@outline, @covers, 2.0 * clearance)
      if not line.parts.is_empty() { visit(line) }
    },
  )

  @each_line_beside([@outline] + @covers, clearance, 0.0, visit)
}

// Calls `visit` with lines beside these borders, where the zone shows `clearance` from every edge.
// The zone itself is looked for `setback` further from the border than the line is.
fn View.each_line_beside<E>(
  self,
  borders: [Frozen<Border>],
  clearance: F64,
  setback: F64,
  visit: fn(Line) fails E,
) {
  offset = 1.5 * clearance
  for border in borders {
    nearby = @covers.filter(cover => cover.may_meet(border))
    border.run.each_edge(
      disc => disc.meets(@area.run.disc),
      ((from, to)) => {
        edge = Line.on((from, to)) else return
        for side in [1.0, -1.0] {
          away = edge.along.perpendicular().scale(side)

          // It runs on past both corners, to get clear of the tips of a jagged edge.
          var line = Line {
            start: from + away.scale(offset + setback),
            along: edge.along,
            parts: [(-offset, edge.parts[0].1 + offset)],
          }

          line.keep(:inside, @area, clearance)
          line.start = from + away.scale(offset)
          line.keep_in_view(@outline, nearby, clearance)
          if not line.parts.is_empty() { visit(line) }
        }
      },
    )
  }
}
