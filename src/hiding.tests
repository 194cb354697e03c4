import math
import ./design
import ./figure { Angle, Coordinate, Corner, Figure, Length, Sweep }
import ./lengths { Microns }
import ./sheet { Sheet }
import ./trials { Look }

// All that the pictures and the other zones' reports come from.
type Outcome =
  | laid_out(Sheet, wishes: List<(Int, Look)>, ridge: Microns, speck: Microns)
  | refused(Text)

fn outcome_of(text: Str) -> Outcome {
  wanted = design.parse(text) catch e { return :refused(e.message) }
  laid_out = sheet.lay_out(wanted) catch e { return :refused(e.message) }
  :laid_out(laid_out, wanted.wishes(), wanted.narrowest_ridge, wanted.speck)
}

fn expect_hidden(below: Str, zone: Str, above: Str) {
  is_same = outcome_of("{below}\n{zone}\n{above}") == outcome_of("{below}\n# {zone}\n{above}")
  expect is_same
}

table Fineness | ridge: F64 {
  finest       | 0.1
  fine         | 1.5
  same         | 4.0
  bold         | 9.0
}

type Hiding = off_the_piece | under_its_twin | under_two_halves(seam: Coordinate)

fn may_have_no_width(area: Figure) -> Bool {
  area is :polygon(_) or (area is :rectangle(a, b) and (a.0 == b.0 or a.1 == b.1))
}

fn is_hidden_alone(outline: Figure, area: Figure) -> Bool {
  outcome_of("outline {outline.words()}\nmaze {area.words()} ridge 4") is :refused(_)
}

test "a zone that's off the piece or covered is as good as a comment" (
  outline: Figure,
  area: Figure,
  fineness: Fineness,
  hiding: Hiding,
  is_cover_bare: Bool,
) {
  set_time_limit(120s)
  kind = if is_cover_bare { "bare" } else { "maze" }
  (words, above) = match hiding {
    :off_the_piece => ("circle 40,0 9", "{kind} {area.words()}")
    :under_its_twin => (area.words(), "{kind} {area.words()}")
    :under_two_halves(seam) => (
      area.words(),
      "{kind} polygon {seam},-20 1,20 -30,20 -30,-20\nspots polygon 1,20 {seam},-20 30,-20 30,20",
    )
  }

  below = "outline {outline.words()}\nridge 4\nmaze everywhere"
  expect_hidden(below, "spots {words} ridge {fineness.ridge}", above)

  // A bare line counts even with no width. Its twin is then too small to show, and covers nothing.
  is_twin_a_scrap = hiding is :under_its_twin
    and not is_cover_bare
    and may_have_no_width(area)
    and is_hidden_alone(outline, area)
  if is_twin_a_scrap {
    expect_hidden("{below}\nbare {words}", above, "")
  } else {
    expect_hidden(below, "bare {words}", above)
  }
}

// From a millimeter to ten meters for each unit of a radius.
type PowerOfTen = Int where 0 <= it <= 4

test "an arc doesn't peep out from under the same arc, though their corners differ" (
  length: Length,
  power: PowerOfTen,
  from: Angle,
  sweep: Sweep,
  fineness: Fineness,
) {
  set_time_limit(120s)

  // The arcs' top is at 0,0.
  radius = length * 10.pow(power)
  (center, ridge) = ("0,{radius}", "ridge {fineness.ridge}")
  fan = "fan {center} 0 {radius} {from} {from + sweep}"
  rest = "fan {center} 0 {radius} {from + sweep - 360} {from}"
  tile = "outline rectangle -9,-4 9,9\nridge 4\nmaze everywhere"
  expect_hidden(tile, "spots {fan} {ridge}", "bare circle {center} {radius}")
  expect_hidden(tile, "bare {fan}", "spots circle {center} {radius}")
  if from + sweep >= 0 {
    expect_hidden(tile, "bare circle {center} {radius}", "maze {fan}\nspots {rest}")
    expect_hidden(tile, "spots circle {center} {radius} {ridge}", "maze {fan}\nspots {rest}")
  }

  if power <= 1 {
    holed = "outline ring {center} {radius} {radius + 3}\nridge 4\nmaze everywhere"
    expect_hidden(holed, "spots {fan} {ridge}", "")
    expect_hidden(holed, "bare {fan}", "")
  }
}

fn hidden_lines(text: Str) -> List<Int> { design.parse(text).hidden.map(((line, _)) => line) }

const maze_tile = "outline rectangle 0,0 60,60\nridge 0.1\nmaze everywhere\n"

test "a zone that shows as much as the finest pixel isn't hidden" {
  zones = each(
    "spots circle 30,30 0.0025",
    "spots rectangle -9,0 0.005,60",
    "spots polygon 0,0 60,60 60,59.9929 0,-0.0071",
    "spots circle 30,30 9\nbare circle 30,30 8.995",
    "spots circle 30,30 9\nbare ring 30,30 0.0025 9",
    "spots circle 30,30 9\nbare rectangle 0,0 30,60\nmaze rectangle 30.005,0 60,60",
  )
  expect hidden_lines(maze_tile + zones) == []
}

test "a zone with a finely jagged edge isn't hidden" {
  corners = List.filled_by(600, i => {
    (angle, radius) = (F64(i) * math.tau / 600.0, if i % 2 == 0 { 0.05 } else { 0.1 })
    "{30.0 + radius * angle.cos()},{30.0 + radius * angle.sin()}"
  })

  expect hidden_lines(maze_tile + "spots polygon {corners.join(" ")}") == []
}

test "a zone that's too small to show is hidden" {
  area =
    each("circle 30,30 0", "circle 30,30 0.001", "rectangle 30,0 30.002,60", "polygon 0,0 5,5 9,9")
  expect hidden_lines(maze_tile + "spots {area}") == [4]
}

test "if every zone is hidden nothing grows, unless it's the outline that has no room" {
  zones = "ridge 4\n{each("maze everywhere\nbare everywhere", "spots circle 99,99 1 ridge 0.1\nmaze circle 99,99 5")}"
  expect outcome_of("outline rectangle 0,0 60,{each("0.6", "60")}\n{zones}") == :refused(
    "nothing grows: every maze and spots zone is outside the outline, under later zones or too small to show"
  )

  roomless = each("circle 0,0 0", "polygon 0,0 5,5 9,9", "rectangle 0,0 60,0.4")
  expect outcome_of("outline {roomless}\n{each(zones, "maze everywhere ridge 4")}")
    == :refused("the outline has no room inside it")
}

test "a bare line with no width still shows, even under a zone that has none either" {
  line = "rectangle 30,0 30,60"
  wanted = design.parse(maze_tile + "bare {line}\nspots {line}")
  expect wanted.zones.map(zone => zone.line) == [3, 4] and wanted.hidden.size == 1
}
