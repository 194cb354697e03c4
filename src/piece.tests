const halves = """
  outline rectangle 0,0 60,40
  maze everywhere ridge 2
  spots rectangle 30,0 60,40 ridge 2.4
  maze circle 500,500 5 ridge 2
  """

test "each zone is grown with its closest trial, and comes out near its wish" {
  set_time_limit(120s)
  wanted = design.parse(halves)
  laid_out = sheet.lay_out(wanted)
  piece = make(wanted, laid_out, 7)
  [maze, spots, stray] = piece.zones else panic("there are three zones")
  expect maze.measured is some(width) and 1800 <= width <= 2200
  expect spots.measured is some(width) and 2160 <= width <= 2640
  expect maze.is_visible and spots.is_visible and not stray.is_visible and stray.measured is none

  // Pick the trials again by hand, and see that they grow this very stencil.
  chemistries = wanted.wishes().map(((line, wish)) => {
    zone = piece.zones.first_where(zone => zone.line == line) else panic("each wish has a zone")
    best = zone.choice.trials.min_by(trial => ((trial.grown?.width else 0) - wish.width).abs())
    (best else panic("there are trials")).chemistry
  })

  places = laid_out.places
  ridges = develop.ridges(
    dish.grow(laid_out.plan, chemistries, 7),
    places.width,
    places.height,
    100.0 / 333.0,
  )
  expect stencil.cut(ridges, places, laid_out.smallest_patch).ridges == piece.stencil.ridges
}

test "the width is measured after specks are cleaned away, and isn't taken from the trial" {
  wanted = design.parse("outline circle 0,0 10\nspots everywhere ridge 2\nspeck 5")
  piece = make(wanted, sheet.lay_out(wanted), 1)
  expect piece.zones[0].choice.trial().grown is not none
  expect piece.zones[0].measured is none and piece.stencil.specks > 0
}
