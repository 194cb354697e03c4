// Traces what shows of the bare zones, so that ridges can be kept clear of it however thin it is.
import ./border { Border, clearance_among }
import ./design { Zone, has_bare_zone }
import ./line { Line }
import ./shape { Edge, Shape }
import ./view { View }

// Returns straight edges that run around all that shows of the bare zones.
pub fn edges(outline: Shape, zones: [Zone]) -> List<Edge> {
  claim result.is_empty() or has_bare_zone(zones)

  rim = Border.of(outline)
  var found = List<Edge>(), covers = List<Frozen<Border>>()
  for zone in reverse zones {
    area = Border.of(zone.area else outline)
    if zone.wish is none {
      view = View.of(area, rim, covers)
      each_line_around(view, line => found.extend(line.edges()))
      each_line_along_sliver(view, line => found.extend(line.edges()))
    }

    covers.push(area)
  }

  found
}

// Calls `visit` with lines around what shows of one bare zone. It counts however thin it is, so
// those of its own edges lie right on them.
pub fn each_line_around<E>(view: View, visit: fn(Line) fails E) {
  clearance = clearance_for(view)
  view.area.run.each_edge(
    _ => true,
    edge => {
      var line = Line.on(edge) else return
      line.keep_in_view(view.outline, view.covers, 2.0 * clearance)
      if not line.parts.is_empty() { visit(line) }
    },
  )

  view.each_line_beside([view.outline] + view.covers, clearance, visit)
}

// A bare zone runs on under a later one that it meets, even if their arcs leave a sliver between
// them. So a line beside the later zone counts wherever the bare one is a sliver further out.
fn each_line_along_sliver(view: View, visit: fn(Line)) {
  clearance = clearance_for(view)
  view.each_flank(view.covers, clearance, (flank, nearby) => {
    var line = flank.line()
    line.start = flank.start(further: 2.0 * clearance)
    line.keep(:inside, view.area, clearance)
    line.start = flank.start()
    line.keep_in_view(view.outline, nearby, clearance)
    if not line.parts.is_empty() { visit(line) }
  })
}

fn clearance_for(view: View) -> F64 { clearance_among([view.area] + view.covers) }
