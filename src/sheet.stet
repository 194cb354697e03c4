// Lays a design out on two grids: coarse cells for the chemicals, and fine pixels for the pictures.
import math { pi }
import vectors { vec2 }
import ./bare
import ./bridges { Bridges }
import ./design { Design, Mistake, Zone, growing_count, has_bare_zone }
import ./floor { Floor, Plan }
import ./grid { Grid }
import ./joint { Joint }
import ./lengths { Microns, millimeters }
import ./meeting
import ./seams { Seams, center_of }
import ./shape { Edge, Frame, Point, Shape, Span, covers }

// A zone's number is its position in the design's `wishes`.
pub type Place = outside | bare | zone(u32)

pub data Sheet {
  // The top left corner of both grids.
  origin: Point,
  cell: Microns,
  plan: Plan,
  pixel: Microns,
  places: Grid<Place>,
  // The fewest pixels that a patch can have and not be a speck.
  smallest_patch: Size,
  // This is none unless the design is joined, and something grows at a seam.
  joined: Joined?,
}

// `cell_seams` is for the cells, and the rest for the pixels.
pub data Joined { cell_seams: Seams, seams: Seams, bridges: Bridges }

// Both grids are sized by the narrowest ridge, but pixels are never coarse enough to see in print.
const cells_per_ridge = 6
const pixels_per_ridge = 20
const coarsest_pixel = 200

// A sheet of this size takes about 1.5 GB of memory.
const max_pixels = 64_000_000

// A pixel counts as inside only if its center is this many pixels from the outline. Half a pixel
// would keep its own square inside, and the rest is room for the SVG to round off corners.
pub const outline_clearance = 1.1

// The same, from bare surface. The SVG's corners reach three quarters of a pixel from a center.
const bare_clearance = 1.0

// However an edge slants, no pixel that's further from it than this is given up.
pub const widest_clearance = 2.0

pub const no_room = "the outline has no room inside it"

pub fn Place.zone_number(self) -> u32? {
  if self is :zone(number) { number } else { none }
}

// The cells that the piece grows on, with its edges joined if they are.
pub fn Sheet.floor(self) -> Floor {
  claim match @joined {
    some(joined) => identical(result, Floor.joined(joined.cell_seams, @plan))
    none => identical(result.plan, @plan) and result.seams is none and result.fringe.is_empty()
  }

  if @joined is some(joined) {
    Floor.joined(joined.cell_seams, @plan)
  } else {
    Floor { plan: @plan }
  }
}

pub fn lay_out(design: Design) -> Sheet {
  // Both grids are painted from the same design and corner. Pixels may then be given up as outside,
  // or as bare if the design has a bare zone.
  claim if succeeds {
    frame = Frame { origin: result.origin, pitch: millimeters(result.pixel) }
    painted = paint(design, frame, result.places.width, result.places.height)
    every i, place in result.places.cells {
      place is :outside
        or place == painted.cells[i]
        or (place is :bare and painted.cells[i] is :zone(_) and has_bare_zone(design.zones))
    }
  }

  claim if succeeds {
    frame = Frame { origin: result.origin, pitch: millimeters(result.cell) }
    painted = paint(design, frame, result.plan.width, result.plan.height)
    every i, zone in result.plan.cells {
      if painted.cells[i] is :zone(number) { zone == number } else { zone is none }
    }
  }

  cell = design.narrowest_ridge / cells_per_ridge
  pixel = pixel_for(design.narrowest_ridge)

  // The margin gives the dish its outer wall, and the pictures a border.
  margin = vec2(1.0, 1.0).scale(millimeters(design.narrowest_ridge))
  (low, high) = design.outline.bounds()
  (origin, size) = (low - margin, high - low + margin.scale(2.0))
  (width, height) = (squares_across(size.x, pixel), squares_across(size.y, pixel))
  if width * height > max_pixels {
    refuse(
      "the pictures would be {width} by {height} pixels, which is over {max_pixels.with_commas()} in all: use a smaller outline or wider ridges"
    )
  }

  smallest_patch = smallest_patch(design.speck, pixel)
  if smallest_patch > width * height { refuse("the speck size is larger than the whole stencil") }

  pixel_frame = Frame { origin, pitch: millimeters(pixel) }
  var places = paint(design, pixel_frame, width, height)
  widen_outside(edit places, design.outline, pixel_frame)
  widen_bare(edit places, bare.edges(design.outline, design.zones), pixel_frame)
  if places.cells.all(place => place is :outside) { refuse(no_room) }

  cell_frame = Frame { origin, pitch: millimeters(cell) }
  cells = paint(design, cell_frame, squares_across(size.x, cell), squares_across(size.y, cell))
  plan = cells.map(place => place.zone_number())
  var joined: Joined? = none
  if design.joint is some(joint) {
    seams = Seams.of(joint, pixel_frame)
    if grows_near(seams, places, 0.5 * F64(design.narrowest_ridge) / F64(pixel)) {
      bridges = Bridges.over(gap_of(joint, places, pixel_frame), seams)
      joined = Joined { cell_seams: Seams.of(joint, cell_frame), seams, bridges }
    }
  }

  Sheet { origin, cell, plan, pixel, places, smallest_patch, joined }
}

// Whether a zone has a pixel within `reach` pixels of a joined edge.
fn grows_near(seams: Seams, places: Grid<Place>, reach: F64) -> Bool {
  exits = seams.on_outline().map(crossing => crossing.exit)
  for at, place in places.cells {
    center = center_of(at % places.width, at / places.width)
    if place is :zone(_) and exits.any(exit => exit.is_just_inside(center, reach)) { return true }
  }

  false
}

// The pixels that are gone once the edges are together: the hairline, and all that's beyond it.
fn gap_of(joint: Joint, places: Grid<Place>, frame: Frame) -> Grid<Bool> {
  Grid.filled_by(places.width, places.height, (x, y) => {
    center = frame.origin + vec2(F64(x) + 0.5, F64(y) + 0.5).scale(frame.pitch)
    places.at(x, y) is :outside and joint.depth_from_ends(center) > widest_clearance * frame.pitch
  })
}

fn widen_outside(edit places: Grid<Place>, outline: Shape, frame: Frame) {
  claim places.width == old places.width and places.height == old places.height
  claim every i, was in old places.cells { places.cells[i] == was or places.cells[i] is :outside }

  outline.paint_edge(frame, outline_clearance, edit places, (edit place) => { place = :outside })
}

fn widen_bare(edit places: Grid<Place>, edges: [Edge], frame: Frame) {
  claim places.width == old places.width and places.height == old places.height
  claim every i, was in old places.cells {
    places.cells[i] == was or (places.cells[i] is :bare and was is :zone(_) and edges.size > 0)
  }

  for (from, to) in edges {
    shape.polygon([from, to]).paint_edge(frame, bare_clearance, edit places, (edit place) => {
      if place is :zone(_) { place = :bare }
    })
  }
}

pub fn pixel_for(ridge: Microns) -> Microns { min(ridge / pixels_per_ridge, coarsest_pixel) }

fn refuse(message: Text) { fail Mistake { line: none, message } }

fn squares_across(length: F64, side: Microns) -> Size {
  (length / millimeters(side)).ceil().to_int() else panic("a design's numbers are in range")
}

// The area of a dot that's `speck` across, and half a pixel more, which a patch loses in the SVG.
fn smallest_patch(speck: Microns, pixel: Microns) -> Size {
  (pi / 4.0 * (F64(speck) / F64(pixel)).powi(2) + 0.5).ceil().to_int()
    else panic("a design's numbers are in range")
}

fn paint(design: Design, frame: Frame, width: Size, height: Size) -> Grid<Place> {
  // A square is outside unless the outline covers it. If it does, the top zone there decides.
  claim result.width == width and result.height == height
  claim every square, place in result.cells {
    areas = areas_of(design, frame, width, height)
    if covers(design.outline.spans(frame, width, height), square) {
      is_top_place(place, design.zones, areas, square)
    } else {
      place is :outside
    }
  }

  inside = design.outline.spans(frame, width, height)
  areas = areas_of(design, frame, width, height)
  var places = List.filled(width * height, Place.outside), next_number: u32 = 0
  mark(edit places, inside, :bare, spared: none)
  for done, zone in design.zones {
    invariant next_number == growing_count(design.zones[..done])
    invariant every square, place in places {
      if covers(inside, square) {
        place is not :outside and is_top_place(place, design.zones, areas[..done], square)
      } else {
        place is :outside
      }
    }

    place: Place = if zone.wish is none { :bare } else { :zone(next_number) }
    next_number += u32(Int(zone.wish is not none))
    mark(edit places, areas[done], place, spared: :outside)
  }

  Grid { width, height, cells: places }
}

// The squares that each zone covers, whether it's on top there or not.
fn areas_of(design: Design, frame: Frame, width: Size, height: Size) -> List<List<Span>> {
  run_ons = meeting.run_ons(design.zones, frame, width, height)
  List.filled_by(design.zones.size, i => {
    (design.zones[i].area else design.outline).spans(frame, width, height) + run_ons[i]
  })
}

// Whether `place` stands for the last zone whose area covers the square, or is bare if none does.
spec fn is_top_place(place: Place, zones: [Zone], areas: [List<Span>], square: Int) -> Bool {
  area = areas.last() else return place is :bare
  top = areas.size - 1
  if not covers(area, square) { return is_top_place(place, zones, areas[..top], square) }
  if zones.get(top)?.wish is none { return place is :bare }

  place is :zone(number) and number == growing_count(zones[..top])
}

// Puts `place` on each square of the spans, except where it would replace `spared`.
fn mark(edit places: [Place], spans: [Span], place: Place, spared: Place?) {
  claim every square, was in old places {
    places[square] == if covers(spans, square) and was != spared { place } else { was }
  }

  for span in spans {
    for at in span.start..span.end {
      if places[at] != spared { places[at] = place }
    }
  }
}
