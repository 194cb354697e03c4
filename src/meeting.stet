// Closes the slivers between zones that share an edge, so that no bare surface is left there.
import vectors { vec2 }
import ./border { Border, clearance_among, sliver_clearance }
import ./design { Zone }
import ./line { Line }
import ./shape { Frame, Point, Span }

// From a point on a free edge, or in a square corner, this far is enough to get clear of the edges.
const escape_length = 4.0 * sliver_clearance

// Returns the squares that each zone gains by running on under the later ones that it meets.
// Rounding, or two drawings of one arc, can leave a square's center between them.
pub fn run_ons(zones: [Zone], frame: Frame, width: Size, height: Size) -> List<List<Span>> {
  var zones_beside = Map<Size, List<Size>>(), borders = Map<Size, Frozen<Border>>()
  for i, zone in reverse zones {
    area = zone.area else continue
    borders[i] = Border.of(area)
    area.each_near_edge(frame, escape_length / frame.pitch, width, height, square => {
      _ = zones_beside.get_or_insert(square, []).push_unique(i)
    })
  }

  var gained = List.filled(zones.size, List<Span>())
  for square, beside in zones_beside {
    center =
      frame.origin + vec2(F64(square % width) + 0.5, F64(square / width) + 0.5).scale(frame.pitch)
    covers = beside.map(i => borders.get(i) else panic("a zone with an edge has a border"))
    if last_to_close_in(center, covers) is some(last) {
      gained[beside[last]].push(Span { start: square, end: square + 1 })
    }
  }

  gained
}

// Lays the covers down one by one, and returns the position of the one after which nothing can be
// seen around the point. Returns none if something still can.
fn last_to_close_in(point: Point, covers: [Frozen<Border>]) -> Size? {
  clearance = clearance_among(covers)
  var lines = [0.0, 45.0, 90.0, 135.0].map(degrees => Line {
    start: point,
    along: vec2(degrees.to_radians().cos(), degrees.to_radians().sin()),
    parts: [(-escape_length, escape_length)],
  })

  for i, cover in covers {
    for edit line in lines { line.keep(:outside, cover, clearance) }
    if lines.all(line => line.parts.is_empty()) { return i }
  }

  none
}
