import ./chemistry { Chemistry }
import ./grid { Grid }
import ./outcomes { Outcome }
import ./sheet
import ./stencil as cutting
import ./trials { Choice }

fn grown_at(measured: Microns?, padded_wish: Microns = 3000) -> GrownZone {
  chemistry = Chemistry { pattern: :maze, feed: 0.037, kill: 0.06, spread: 0.5, wall_food: 1.0 }
  tried = [
    Trial { chemistry, grown: none },
    Trial { chemistry, grown: Look { pattern: :maze, width: 2950 } },
  ]
  choice = Choice.among(tried, Look { pattern: :maze, width: 3000 })
  found: Outcome = if measured is some(width) { :measured(width) } else { :no_ridges }
  GrownZone { line: 4, choice, padded_wish, outcome: found }
}

test "a zone shows its measured width and the trial that it used, or else every trial" {
  first = "line 4, maze: asked for 3.00 mm, measured 3.10 mm\n"
  unused = "       trial 1 of 2: feed 0.037, kill 0.06, spread 0.500 grew nothing\n"
  used = "  used trial 2 of 2: feed 0.037, kill 0.06, spread 0.500 grew 2.95 mm maze\n"
  expect zone(grown_at(3100), false) == first + used
  expect zone(grown_at(3100), true) == first + unused + used
}

test "a miss is named, with its size" {
  expect outcome(grown_at(3300)) == "measured 3.30 mm"
  expect outcome(grown_at(3310)) == "measured 3.31 mm, missed: 0.31 mm too wide"
  expect outcome(grown_at(1200)) == "measured 1.20 mm, missed: 1.80 mm too narrow"
  expect outcome(grown_at(none)) == "missed: no ridges are left to measure"
}

test "a hidden zone has one line, in its place among the others" {
  hidden = [2, 7].map(line => (line, Look { pattern: :spots, width: 800 }))
  cut = cutting.cut(Grid.filled(1, 1, false), Grid.filled(1, 1, sheet.Place.bare), 1)
  made = Piece { stencil: cut, zones: [grown_at(3100)] }
  lists_trials = each(true, false)
  rest = "spots: asked for 0.80 mm, missed: it's outside the outline, under later zones or too small to show\n"
  expect entries(made, hidden, lists_trials).map(entry => entry.text)
    == ["line 2, {rest}", zone(grown_at(3100), lists_trials), "line 7, {rest}"]
}

test "the measured width is reported, however far off it is" (
  measured: Microns,
  lists_trials: Bool,
) {
  expect zone(grown_at(measured), lists_trials).contains("measured {length(measured)}")
}

test "the reason for having no width is true of each zone's own pixels" {
  set_time_limit(120s)

  // Dots of four sizes fall on ridges, between them and across their edges. The least have no
  // pixel.
  var text = "outline rectangle 0,0 30,30\nridge 4\nmaze everywhere\n"
  for i in 0..100 {
    text.add("maze circle {i % 10 * 3 + 1},{i / 10 * 3 + 1} {[0.01, 0.2, 0.5, 0.9][i % 4]}\n")
  }

  wanted = design.parse(text)
  laid_out = sheet.lay_out(wanted)
  made = piece.make(wanted, laid_out, 1)
  var with_black = Set<Int>(), reasons = Set<Text>()
  for at, place in laid_out.places.cells {
    if place is :zone(number) and made.stencil.ridges.cells[at] { with_black.add(number) }
  }

  for number, grown in made.zones {
    if grown.outcome is :measured(_) { continue }

    reason = if with_black.has(number) {
      "it's too small to measure"
    } else {
      "no ridges are left to measure"
    }

    expect outcome(grown) == "missed: {reason}"
    reasons.add(reason)
  }

  expect reasons.size == 2
}

test "a fan of a full turn lies flat, however its angles round" {
  angles = each("0 360", "-127.98 232.02", "152.07 512.07", "0 360.0000000005")
  wanted = design.parse("outline fan 0,0 10 30 {angles}\njoin sides\nmaze everywhere ridge 3")
  expect wanted.joint.map(joined_piece)
    == "a bowl 60.00 mm across at one end, 20.00 mm at the other, and 0.00 mm tall"
}

test "a padded zone gives its wish plus twice the amount, and a miss goes by that" {
  for (measured, rest) in [
    (some(3540), "measured 3.54 mm"),
    (some(3960), "measured 3.96 mm"),
    (some(3970), "measured 3.97 mm, missed: 0.37 mm too wide"),
    (some(3240), "measured 3.24 mm"),
    (some(3000), "measured 3.00 mm, missed: 0.60 mm too narrow"),
    (none, "missed: no ridges are left to measure"),
  ] {
    expect zone(grown_at(measured, 3600), false).lines()[0]
      == "line 4, maze: asked for 3.00 mm, padded to 3.60 mm, {rest}"
  }
}

test "a zone is called solid just if it's all black, and larger than a square of its padded wish" {
  set_time_limit(120s)

  // A pixel is 0.2 mm. The strips are 20 pixels high, and the usual speck leaves some grooves open.
  (pad, speck) = each((0, 2), (2, 2), (2, 20))
  var text = "outline rectangle 0,0 60,30\nridge 4\npad {pad}\nspeck {speck}\nmaze everywhere\n"
  for i, pixels in [1, 20, 21, 60, 79, 80, 81, 90] {
    (left, top) = (F64(8 + i / 4 * 20), 7 + i % 4 * 4)
    text.add("maze rectangle {left},{top} {left + 0.2 * F64(pixels)},{top + 4}\n")
  }

  wanted = design.parse(text)
  laid_out = sheet.lay_out(wanted)
  made = piece.make(wanted, laid_out, 1)
  var colors = List.filled(made.zones.size, List<Bool>())
  for at, place in laid_out.places.cells {
    if place is :zone(number) { colors[number].push(made.stencil.ridges.cells[at]) }
  }

  side = (4 + 2 * pad) * 5
  is_solid = colors.map(own => not own.has(false) and own.size > side * side)
  for number, grown in made.zones {
    expect grown.padded_wish == side * 200
    is_called_solid = outcome(grown) == "missed: it's solid ridge, with no grooves"
    expect is_called_solid == (grown.outcome is not :measured(_) and is_solid[number])
  }

  if speck == 20 {
    expect is_solid[1..] == [false, false, false, false, false, false, true, true]
  }
}
