import ./figure { Figure, Point }
import ./samples { sheet_of }

test "later zones lie on top, unmarked surface is bare, and no zone leaves the outline" {
  sheet = sheet_of("""
    outline rectangle 0,0 40,20
    ridge 2
    maze rectangle -99,-99 30,99
    bare circle 10,10 5
    spots circle 10,10 2
    """)
  expect (sheet.pixel, sheet.places.width, sheet.places.height) == (100, 440, 240)
  along_the_middle = [-1, 2, 6, 10, 20, 35, 41].map(x => sheet.places.at((x + 2) * 10, 120))
  expect along_the_middle == [:outside, :zone(0), :bare, :zone(1), :zone(0), :bare, :outside]
  expect [-1, 2, 6, 10, 35].map(x => sheet.plan.at((x + 2) * 3, 36)) == [none, 0, none, 1, none]
}

test "a slit in the outline that's thinner than a pixel is still outside" {
  sheet = sheet_of("""
    outline polygon 0,0 5,0 5,8 5.01,8 5.01,0 10,0 10,10 0,10
    maze everywhere ridge 2
    """)
  expect sheet.places.at(70, 60) == :outside and sheet.places.at(70, 110) == :zone(0)
}

test "a speck is sized by the area of a dot" {
  // A dot that's 15 pixels across has an area of 176.7.
  expect sheet_of("outline circle 0,0 9\nmaze everywhere ridge 2\nspeck 1.5").smallest_patch == 178
}

test "a design that can't be drawn is refused" {
  text = each(
    "outline circle 0,0 100000\nmaze everywhere ridge 0.1",
    "outline circle 0,0 9\nmaze everywhere ridge 100000",
    "outline circle 0,0 9\nmaze everywhere ridge 2\nspeck 100000",
    "outline circle 0,0 0\nmaze everywhere ridge 2",
    "outline polygon 0,0 5,5 9,9\nmaze everywhere ridge 2",
  )
  expect sheet_of(text) fails Mistake { line: none, .. }
}

// The ridges are 4 mm, so the margin is too, a pixel is 0.2 mm and a cell is 0.666 mm.
data Layer { is_bare: Bool, area: Figure? }
type Layers = List<Layer> where it.size <= 4

fn design_text(outline: Figure, layers: [Layer]) -> Text {
  var text = "outline {outline.words()}\nridge 4\n"
  for layer in layers {
    kind = if layer.is_bare { "bare" } else { "maze" }
    text.add("{kind} {layer.area?.words() else "everywhere"}\n")
  }

  text
}

// What README.md puts at a point inside the outline, or none if it's too near an edge to tell.
// `lines` has the line of each zone that was given a number. One that shows at a point must be
// there.
fn place_at(layers: [Layer], lines: [Int], point: Point) -> Place? {
  for i, layer in reverse layers {
    depth = layer.area?.depth(point) else 1.0
    if depth.abs() < 0.002 { return none }
    if depth < 0.0 { continue }

    if layer.is_bare { return :bare }

    return :zone(u32(lines.find(i + 3) else panic("line {i + 3} shows, but was left out")))
  }

  :bare
}

// Whether a bare layer shows at a point, or would if each edge were moved by `leeway` in its favor.
fn shows_bare(layers: [Layer], point: Point, leeway: F64) -> Bool {
  for layer in reverse layers {
    depth = layer.area?.depth(point) else F64.infinity()
    if layer.is_bare and depth > -leeway { return true }
    if not layer.is_bare and depth > leeway { return false }
  }

  false
}

// The SVG reaches a quarter of a pixel past a pixel's own square, where it rounds off a corner.
fn touches_bare(layers: [Layer], center: Point) -> Bool {
  [(-1.0, -1.0), (-1.0, 1.0), (1.0, -1.0), (1.0, 1.0)].any(((dx, dy)) => {
    shows_bare(layers, center + vec2(dx, dy).scale(0.15), -0.004)
  })
}

// The far corner of the next pixel is 0.42 mm away, and less than that is given up.
fn may_be_near_bare(layers: [Layer], center: Point) -> Bool { shows_bare(layers, center, 0.29) }

fn expect_rightly_refused(outline: Figure, layers: [Layer], message: Str) {
  points =
    Grid.filled_by(95, 95, (x, y) => vec2(F64(x), F64(y)).scale(0.4) - vec2(18.81, 18.83)).cells
  if message.starts_with("nothing grows") {
    expect points.all(
      point => outline.depth(point) < 0.002 or place_at(layers, [], point) is none | some(:bare)
    )
  } else {
    expect message == "the outline has no room inside it"
    expect points.all(point => outline.depth(point) < 0.5)
  }
}

fn expect_true_to_figures(outline: Figure, layers: [Layer]) {
  wanted = design.parse(design_text(outline, layers)) catch e {
    return expect_rightly_refused(outline, layers, e.message)
  }

  sheet = lay_out(wanted) catch e { return expect_rightly_refused(outline, layers, e.message) }
  origin = wanted.outline.bounds().0 - vec2(4.0, 4.0)
  lines = wanted.wishes().map(((line, _)) => line)
  expect sheet.origin == origin
  for i, place in sheet.places.cells {
    (x, y) = (i % sheet.places.width, i / sheet.places.width)
    center = origin + vec2(F64(x) + 0.5, F64(y) + 0.5).scale(0.2)
    if place is :outside {
      // No more than a pixel and a half or so is given up along the outline.
      expect outline.depth(center) < 0.32
    } else {
      // Even the pixel's corners are inside.
      expect outline.depth(center) > 0.142
      if place is :zone(_) { expect not touches_bare(layers, center) }
      if place_at(layers, lines, center) is some(expected) {
        expect place == expected or (place is :bare and may_be_near_bare(layers, center))
      }
    }
  }

  for i, zone in sheet.plan.cells {
    (x, y) = (i % sheet.plan.width, i / sheet.plan.width)
    center = origin + vec2(F64(x) + 0.5, F64(y) + 0.5).scale(0.666)
    if outline.depth(center) < -0.002 { expect zone is none }
    if outline.depth(center) > 0.002 and place_at(layers, lines, center) is some(expected) {
      expect zone == expected.zone_number()
    }
  }
}

const lopsided_figures: List<Figure> = [
  :rectangle((5, -3), (-2, 6)),
  :circle((2, -1), 5),
  :ring((-1, 2), 3, 3),
  :fan((1, -2), 3, 4, 20, 130),
  :fan((0, 1), 2, 4, -100, 290),
  :polygon([(-6, -5), (6, -2), (0, 0), (3, 6)]),
]

test "each kind of shape is where its words say, as an outline, a zone and bare surface" {
  shape = lopsided_figures[each(0..lopsided_figures.size)]
  (tile, everywhere) = (Figure.rectangle((-6, -6), (6, 6)), Layer { is_bare: false, area: none })
  expect_true_to_figures(shape, [everywhere])
  expect_true_to_figures(tile, [everywhere, Layer { is_bare: each(true, false), area: shape }])
}

test "every pixel and cell of any design is marked as its true shapes say" (
  outline: Figure,
  below: Layers,
  growing: Figure?,
  above: Layers,
) {
  set_time_limit(120s)
  expect_true_to_figures(outline, below + [Layer { is_bare: false, area: growing }] + above)
}

test "bare surface is kept to within a pixel, even if its edge is part of a huge circle" {
  // The circle's edge crosses the tile about a quarter of a degree from upright.
  radius = each(20_000.0, 99_000.0)
  center = vec2(7.0 + radius, 0.0044 * radius)
  area = each("circle {center.x},{center.y} {radius}", "ring {center.x},{center.y} 1 {radius}")
  sheet = sheet_of("outline rectangle -10,-2 10,2\nmaze everywhere ridge 2\nbare {area}")
  for x in 30..210 {
    depth = radius - (vec2((F64(x) + 0.5) * 0.1 - 12.0, 0.05) - center).length()
    if depth > -0.05 or depth < -0.102 {
      expect (sheet.places.at(x, 40) is :bare) == (depth > -0.05)
    }
  }
}

test "no pixel of a zone is outside the hollow of a large curve" {
  points = [vec2(0.0, 0.0), vec2(550.0, 900.0), vec2(1100.0, 0.0), vec2(550.0, 1000.0)]
  sheet = sheet_of("outline curve 0,0 550,900 1100,0 550,1000\nmaze everywhere ridge 12")
  for step in 0..1000 {
    at = (figure.on_curve(points, 1, F64(step) / 1000.0) - sheet.origin).scale(5.0)
    expect sheet.places.at(at.x.to_int_clamped(0, 9999), at.y.to_int_clamped(0, 9999)) == :outside
  }
}

table Thinness | millimeters: F64 {
  hair         | 0.0001
  thread       | 0.006
  string       | 0.16
}

type Micron = Int where 0 <= it <= 999
type Drawing = strip | gap_between_zones | strip_beside_zone | hoop | moat | dot | pinhole

// Returns lines of a design that leave thin bare surface, and points along the middle of that.
fn thin_bare(drawing: Drawing, thinness: Thinness, at: Point, angle: F64) -> (Text, List<Point>) {
  (along, across) = (vec2(angle.cos(), angle.sin()), vec2(-angle.sin(), angle.cos()))
  half = thinness.millimeters / 2.0
  [strip, left, right] = [(-half, half), (-9.0, -half), (half, 9.0)].map(((from, to)) => {
    corners = [(-9.0, from), (9.0, from), (9.0, to), (-9.0, to)].map(
      ((x, y)) => at + along.scale(x) + across.scale(y)
    )
    "polygon {corners.map(corner => "{corner.x},{corner.y}").join(" ")}"
  }) else panic("there are three")

  // Beside an arc, NOTES.md lets a gap of under 0.005 mm close.
  (center, round_half) = ("{at.x},{at.y}", max(half, 0.003))
  straight = List.filled_by(301, i => at + along.scale(F64(i - 150) * 0.02))
  round =
    List.filled_by(630, i => at + vec2((F64(i) * 0.01).cos(), (F64(i) * 0.01).sin()).scale(2.0))
  match drawing {
    :strip => ("bare {strip}", straight)
    :gap_between_zones => ("bare rectangle -20,-20 20,20\nmaze {left}\nspots {right}", straight)
    :strip_beside_zone => ("bare {strip}\nspots {right}", straight)
    :hoop => ("bare ring {center} {2.0 - half} {2.0 + half}", round)
    :moat =>
      ("bare circle {center} {2.0 + round_half}\nspots circle {center} {2.0 - round_half}", round)
    :dot => ("bare circle {center} {half}", [at])
    :pinhole => ("bare everywhere\nspots ring {center} {round_half} 20", [at])
  }
}

test "no zone has a pixel that bare surface is in, however thin that is and however it's drawn" (
  thinness: Thinness,
  x: Micron,
  y: Micron,
  degrees: figure.Angle,
) {
  set_time_limit(120s)
  for drawing in Drawing.all {
    at = vec2(F64(x), F64(y)).scale(0.001)
    (zones, points) = thin_bare(drawing, thinness, at, F64(degrees).to_radians())
    sheet = sheet_of("outline rectangle -5,-5 5,5\nridge 4\nmaze everywhere\n{zones}")
    for point in points {
      (column, row) = ((point.x + 9.0) * 5.0, (point.y + 9.0) * 5.0)
      place = sheet.places.at(column.to_int_clamped(0, 89), row.to_int_clamped(0, 89))
      expect (drawing, place) == (drawing, :bare)
    }
  }
}

type RidgeTenths = Int where 10 <= it <= 40

// A wall cell offers one zone's food, so one that touched both zones could starve the maze's frame.
test "a bare line of half a ridge gives each side a wall of its own, at any slant" (
  ridge: RidgeTenths,
  x: Micron,
  degrees: figure.Angle,
  is_diagonal: Bool,
) {
  set_time_limit(120s)
  angle = F64(if is_diagonal { degrees / 90 * 90 + 45 } else { degrees }).to_radians()
  (along, across) = (vec2(angle.cos(), angle.sin()), vec2(-angle.sin(), angle.cos()))
  [line, beyond] = [0.0, F64(ridge) / 20.0].map(depth => {
    corners = [(-20.0, depth), (20.0, depth), (20.0, 20.0), (-20.0, 20.0)].map(
      ((a, b)) => along.scale(a) + across.scale(b + F64(x) / 1000.0)
    )
    "polygon {corners.map(corner => "{corner.x},{corner.y}").join(" ")}"
  }) else panic("there are two")

  zones = "maze everywhere\nbare {line}\nspots {beyond}"
  plan = sheet_of("outline rectangle -6,-6 6,6\nridge {F64(ridge) / 10.0}\n{zones}").plan
  for cell in 0..plan.cells.size {
    var beside = Set<u32?>()
    plan.each_near(cell, 1.5, near => { _ = beside.add(plan.cells[near]) })
    expect not (beside.has(0) and beside.has(1))
  }
}
