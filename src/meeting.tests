// Zones that share an edge, as they're laid out. test/meeting.py compares their saved pictures.
import ./figure { Figure }
import ./samples { ArcRadius, Tenths, lines_in_square, sheet_of }

test "zones that meet over bare surface get no line between them" (
  area: Figure,
  from: figure.Angle,
) {
  set_time_limit(120s)
  seam = F64(from) / 100.0
  for zones in [
    "maze everywhere\nspots {area.words()}",
    "maze rectangle -9,-9 {seam},9\nspots rectangle {seam},-9 9,9",
    "maze polygon {seam},-9 1,9 -9,9 -9,-9\nspots polygon 1,9 {seam},-9 9,-9 9,9",
    "maze circle 0.03,0 3\nspots fan 0.03,0 3 20 {from} {from + 360}",
  ] {
    // The bare zone may show at the far end of the tile, which isn't compared.
    tile = "outline rectangle -5,-5 22,5\nridge 4"
    (with_bare, without) =
      (sheet_of("{tile}\nbare everywhere\n{zones}"), sheet_of("{tile}\n{zones}"))
    for i, place in without.places.cells {
      if i % without.places.width < 80 { expect with_bare.places.cells[i] == place }
    }
  }
}

type Marking = maze | spots | bare

// The straight ones run through the centers of cells and pixels, or would with an angle of 45.
type SharedEdge =
  | diagonal(overhang: Tenths)
  | rays(from: figure.Angle, sweep: figure.Sweep)
  | eighths(from: figure.Angle)
  | arc(radius: ArcRadius, slant: Tenths)

// Two shapes that cover the square from 0,0 to 20,20 between them.
fn SharedEdge.sides(self) -> (Text, Text) {
  match self {
    :diagonal(overhang) => {
      (low, high) = (-F64(overhang) / 10.0, 20.0 + F64(overhang) / 10.0)
      (
        "polygon {low},{low} {high},{low} {high},{high}",
        "polygon {low},{low} {high},{high} {low},{high}",
      )
    }
    :rays(from, sweep) => {
      (start, end) = (from.floor_mod(360), from.floor_mod(360) + sweep % 359 + 1)
      ("fan 10,10 0 15 {start} {end}", "fan 10,10 0 15 {end - 360} {start}")
    }
    :eighths(from) => SharedEdge.rays(from / 45 * 45, 134).sides()
    :arc(radius, slant) => {
      (center, half) = ("{F64(slant) / 10.0},{10 + radius}", min(2000 / radius, 170))
      ("circle {center} {radius}", "fan {center} {radius} {radius + 20} {-half} {half}")
    }
  }
}

test "zones that share an edge are laid out as if the earlier ran on under the later" (
  edge: SharedEdge,
  is_swapped: Bool,
  ground: Marking?,
  earlier: Marking,
  later: Marking,
) {
  set_time_limit(120s)
  var (first, second) = edge.sides()
  if is_swapped { swap(edit first, edit second) }

  // The ground shows at the far end of the tile, and something always grows there.
  tile = "outline rectangle 0,0 70,20\nridge 4\n{ground?.name else "#"} everywhere\n{earlier.name}"
  rest = "\n{later.name} {second}\nmaze circle 68,2 1 ridge 5"
  is_same = lines_in_square("{tile} {first}{rest}") == lines_in_square("{tile} everywhere{rest}")
  expect is_same
}

test "a fan of a full turn leaves no gap where it meets itself" (from: figure.Angle) {
  set_time_limit(120s)
  start = from / 45 * 45
  text = "outline rectangle 0,0 20,20\nmaze fan 10,10 0 15 {start} {start + 360} ridge 4"
  expect not lines_in_square(text).has(0)
}

test "a real gap between two zones stays bare, even if it only has room for the pixels' centers" {
  // Both gaps have the center of pixel 70,70, which is 10.1,10.1.
  zones = each(
    "maze polygon 0.0001,0 20.0001,20 20,0\nspots polygon -0.0001,0 19.9999,20 0,20",
    "maze circle 10.1,20.1 9.9975\nspots ring 10.1,20.1 10.0025 30",
  )
  expect sheet_of("outline rectangle 0,0 20,20\nridge 4\n{zones}").places.at(70, 70) == :bare
}

test "a pixel that's right on a zone's free edge, or in its corner, isn't added to it" {
  // The centers of pixels are at odd sixteenths, which floats have exactly.
  corners = "0,0 5.0625,0 5.0625,5.0625 10,5.0625 10,10 0,10"
  places = sheet_of("outline rectangle 0,0 10,10\nmaze polygon {corners} ridge 2.5").places
  expect [(59, 40), (60, 40), (60, 59), (60, 60)].map(((x, y)) => places.at(x, y))
    == [:zone(0), :bare, :bare, :zone(0)]
  corners_below = "0,0 10,0 10,5.0625 5.0625,5.0625 5.0625,10 0,10"
  below = sheet_of("outline rectangle 0,0 10,10\nmaze polygon {corners_below} ridge 2.5").places
  expect below.at(60, 60) == :bare
}

test "ridges keep as clear of a bare zone that shares an arc as of one that runs on under it" {
  (bare, maze) = SharedEdge.arc(each(55, 400), 0).sides()
  tile = "outline rectangle 0,0 20,20\nridge 4\nbare"
  is_same = lines_in_square("{tile} {bare}\nmaze {maze}")
    == lines_in_square("{tile} everywhere\nmaze {maze}")
  expect is_same
}

test "the border between two zones of one wish stays where the later one draws it" {
  (first, second) = each(SharedEdge.arc(337, 29), SharedEdge.eighths(90)).sides()
  tile = "outline rectangle 0,0 20,20\nridge 4\nmaze"
  is_same = lines_in_square("{tile} {first}\nmaze {second}")
    == lines_in_square("{tile} everywhere\nmaze {second}")
  expect is_same
}
