// Finds where a zone shows: inside the outline, and clear of the later zones that cover it.
//
// Whatever shows of a zone is bounded by edges: its own, the outline's or a later zone's. So a line
// is laid just to each side of every edge, and cut back to where the zone shows.
import ./border { Border }
import ./line { Line }
import ./shape { Point }

// A zone's area, with all that may hide it. The lowest cover comes first.
pub data View { area: Frozen<Border>, outline: Frozen<Border>, covers: List<Frozen<Border>> }

// `covers` has the top one first.
pub fn View.of(area: Frozen<Border>, outline: Frozen<Border>, covers: [Frozen<Border>]) -> View {
  View { area, outline, covers: covers.filter(cover => cover.may_meet(area)).reversed() }
}

// Calls `visit` with lines beside these borders, where the zone shows `clearance` from every edge.
pub fn View.each_line_beside<E>(
  self,
  borders: [Frozen<Border>],
  clearance: F64,
  visit: fn(Line) fails E,
) {
  @each_flank(borders, clearance, (flank, nearby) => {
    var line = flank.line()
    line.keep(:inside, @area, clearance)
    line.keep_in_view(@outline, nearby, clearance)
    if not line.parts.is_empty() { visit(line) }
  })
}

// One side of an edge, which starts at `corner`. Its line lies `offset` from the edge, in the
// direction `away`.
pub type Flank { corner: Point, along: Point, length: F64, away: Point, offset: F64 }

// It runs on past both corners, to get clear of the tips of a jagged edge.
pub fn Flank.line(self) -> Line {
  Line { start: @start(), along: @along, parts: [(-@offset, @length + @offset)] }
}

// Where its line starts, or would if it were `further` from the edge.
pub fn Flank.start(self, further: F64 = 0.0) -> Point { @corner + @away.scale(@offset + further) }

// Calls `visit` with both flanks of each edge of these borders that comes near the zone, and with
// the covers that come near that border. A flank's line is more than `clearance` from its edge.
pub fn View.each_flank<E>(
  self,
  borders: [Frozen<Border>],
  clearance: F64,
  visit: fn(Flank, [Frozen<Border>]) fails E,
) {
  for border in borders {
    nearby = @covers.filter(cover => cover.may_meet(border))
    border.run.each_edge(
      disc => disc.meets(@area.run.disc),
      ((from, to)) => {
        along = (to - from).normalize() else return
        length = (to - from).length()
        for side in [1.0, -1.0] {
          away = along.perpendicular().scale(side)
          visit(Flank { corner: from, along, length, away, offset: 1.5 * clearance }, nearby)
        }
      },
    )
  }
}
