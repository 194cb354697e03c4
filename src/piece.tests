const halves = """
  outline rectangle 0,0 60,40
  maze everywhere ridge 2
  spots rectangle 30,0 60,40 ridge 2.4
  maze circle 500,500 5 ridge 2
  """

test "each zone is grown with its closest trial, and comes out near its wish" {
  set_time_limit(120s)
  wanted = design.parse(halves)
  laid_out = sheet.lay_out(wanted)
  piece = make(wanted, laid_out, 7)
  [maze, spots] = piece.zones else panic("two zones show")
  expect maze.measured is some(width) and 1800 <= width <= 2200
  expect spots.measured is some(width) and 2160 <= width <= 2640
  expect wanted.hidden == [(4, Look { pattern: :maze, width: 2000 })]

  // Pick the trials again by hand, and see that they grow this very stencil.
  chemistries = wanted.wishes().map(((line, wish)) => {
    zone = piece.zones.first_where(zone => zone.line == line) else panic("each wish has a zone")
    best = zone.choice.trials.min_by(trial => ((trial.grown?.width else 0) - wish.width).abs())
    (best else panic("there are trials")).chemistry
  })

  places = laid_out.places
  ridges = develop.ridges(
    dish.grow(laid_out.plan, chemistries, 7),
    places.width,
    places.height,
    100.0 / 333.0,
  )
  expect stencil.cut(ridges, places, laid_out.smallest_patch).ridges == piece.stencil.ridges
}

test "the width is measured after specks are cleaned away, and isn't taken from the trial" {
  wanted = design.parse("outline circle 0,0 10\nspots everywhere ridge 2\nspeck 5")
  piece = make(wanted, sheet.lay_out(wanted), 1)
  expect piece.zones[0].choice.trial().grown is not none
  expect piece.zones[0].measured is none and piece.stencil.specks > 0
}

test "every pane of a lattice grows, though bare bars cut it off from the rest" {
  set_time_limit(120s)
  var text = "outline rectangle 0,0 39,39\n{each("maze", "spots")} everywhere ridge 3\n"
  for bar in [7, 15, 23, 31] {
    text.add("bare rectangle {bar},0 {bar + 1},39\nbare rectangle 0,{bar} 39,{bar + 1}\n")
  }

  wanted = design.parse(text)
  ridges = make(wanted, sheet.lay_out(wanted), 1).stencil.ridges

  // A pixel is 0.15 mm, the margin is 20 of them, and there's a pane every 8 mm.
  var panes = Set<(Int, Int)>()
  for at, is_ridge in ridges.cells {
    (x, y) = (at % ridges.width - 20, at / ridges.width - 20)
    if is_ridge { panes.add((x * 15 / 800, y * 15 / 800)) }
  }

  expect panes.size == 25
}

test "a button that's four spots across isn't left blank" {
  wanted = design.parse("outline circle 0,0 6\nspots everywhere ridge 3")
  expect make(wanted, sheet.lay_out(wanted), 1).stencil.ridges.cells.has(true)
}

test "a padded mug's ridges spread over its seam" {
  set_time_limit(120s)
  text = "outline rectangle 0,0 20,40\njoin sides\nspeck 0\nspots everywhere ridge 4\n"
  (plain, padded) = (design.parse(text), design.parse(text + "pad 1.2"))
  laid_out = sheet.lay_out(plain)
  before = make(plain, laid_out, 1).stencil.ridges
  after = make(padded, sheet.lay_out(padded), 1).stencil.ridges

  // The padding is 6 pixels, and the mug is 100 around.
  var from_over_seam = 0
  for at, place in laid_out.places.cells {
    (x, y) = (at % before.width, at / before.width)
    reached = [0, -100, 100].map(lap => is_within_six(before, x + lap, y))
    expect after.cells[at] == (place is :zone(_) and reached.has(true))
    from_over_seam += Int(after.cells[at] and not reached[0])
  }

  expect from_over_seam > 0
}

fn is_within_six(ridges: Grid<Bool>, x: Int, y: Int) -> Bool {
  for dy in -6..=6 {
    for dx in -6..=6 {
      if dx * dx + dy * dy <= 36 and ridges.get(x + dx, y + dy) == true { return true }
    }
  }

  false
}
