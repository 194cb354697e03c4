// However a zone is hidden, the piece is made from just what it would be without that zone.
import ./design
import ./figure { Angle, Coordinate, Corner, Figure, Length, Sweep }
import ./sheet { Sheet }
import ./trials { Look, Microns }

// All that the pictures and the other zones' reports come from.
type Outcome =
  | laid_out(Sheet, wishes: List<(Int, Look)>, ridge: Microns, speck: Microns)
  | refused(Text)

fn outcome_of(text: Str) -> Outcome {
  wanted = design.parse(text) catch e { return :refused(e.message) }
  laid_out = sheet.lay_out(wanted) catch e { return :refused(e.message) }
  :laid_out(laid_out, wanted.wishes(), wanted.narrowest_ridge, wanted.speck)
}

fn expect_hidden(below: Str, zone: Str, above: Str) {
  is_same = outcome_of("{below}\n{zone}\n{above}") == outcome_of("{below}\n# {zone}\n{above}")
  expect is_same
}

table Fineness | ridge: F64 {
  finest       | 0.1
  fine         | 1.5
  same         | 4.0
  bold         | 9.0
}

type Hiding = off_the_piece | under_its_twin | under_two_halves(seam: Coordinate)

test "a zone that's off the piece or covered is as good as a comment" (
  outline: Figure,
  area: Figure,
  fineness: Fineness,
  hiding: Hiding,
  is_cover_bare: Bool,
) {
  set_time_limit(120s)
  kind = if is_cover_bare { "bare" } else { "maze" }
  (words, above) = match hiding {
    :off_the_piece => ("circle 40,0 9", "{kind} {area.words()}")
    :under_its_twin => (area.words(), "{kind} {area.words()}")
    :under_two_halves(seam) => (
      area.words(),
      "{kind} polygon {seam},-20 1,20 -30,20 -30,-20\nspots polygon 1,20 {seam},-20 30,-20 30,20",
    )
  }

  below = "outline {outline.words()}\nridge 4\nmaze everywhere"
  expect_hidden(below, "spots {words} ridge {fineness.ridge}", above)
}

// From a millimeter to ten meters for each unit of a radius.
type PowerOfTen = Int where 0 <= it <= 4

test "an arc doesn't peep out from under the same arc, though their corners differ" (
  length: Length,
  power: PowerOfTen,
  from: Angle,
  sweep: Sweep,
  fineness: Fineness,
) {
  set_time_limit(120s)

  // The arcs' top is at 0,0.
  radius = length * 10.pow(power)
  (center, ridge) = ("0,{radius}", "ridge {fineness.ridge}")
  fan = "fan {center} 0 {radius} {from} {from + sweep}"
  rest = "fan {center} 0 {radius} {from + sweep - 360} {from}"
  tile = "outline rectangle -9,-4 9,9\nridge 4\nmaze everywhere"
  expect_hidden(tile, "spots {fan} {ridge}", "bare circle {center} {radius}")
  if from + sweep >= 0 {
    expect_hidden(tile, "spots circle {center} {radius} {ridge}", "maze {fan}\nspots {rest}")
  }

  if power <= 1 {
    holed = "outline ring {center} {radius} {radius + 3}\nridge 4\nmaze everywhere"
    expect_hidden(holed, "spots {fan} {ridge}", "")
  }
}
