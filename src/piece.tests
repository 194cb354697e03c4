import ./coverage
import ./figure
import ./floor { Floor }

const halves = """
  outline rectangle 0,0 60,40
  maze everywhere ridge 2
  spots rectangle 30,0 60,40 ridge 2.4
  maze circle 500,500 5 ridge 2
  """

test "each zone is grown with its closest trial, and comes out near its wish" {
  set_time_limit(120s)
  wanted = design.parse(halves)
  laid_out = sheet.lay_out(wanted)
  piece = make(wanted, laid_out, 7)
  [maze, spots] = piece.zones else panic("two zones show")
  expect maze.outcome is :measured(width) and 1800 <= width <= 2200
  expect spots.outcome is :measured(width) and 2160 <= width <= 2640
  expect wanted.hidden == [(4, Look { pattern: :maze, width: 2000 })]

  // Pick the trials again by hand, and see that they grow this very stencil.
  chemistries = wanted.wishes().map(((line, wish)) => {
    zone = piece.zones.first_where(zone => zone.line == line) else panic("each wish has a zone")
    best = zone.choice.trials.min_by(trial => ((trial.grown?.width else 0) - wish.width).abs())
    (best else panic("there are trials")).chemistry
  })

  places = laid_out.places
  ridges = develop.ridges(
    dish.grow(Floor { plan: laid_out.plan }, chemistries, 7),
    none,
    places.width,
    places.height,
    100.0 / 333.0,
  )
  expect stencil.cut(ridges, places, laid_out.smallest_patch).ridges == piece.stencil.ridges
}

test "the width is measured after specks are cleaned away, and isn't taken from the trial" {
  wanted = design.parse("outline circle 0,0 10\nspots everywhere ridge 2\nspeck 5")
  piece = make(wanted, sheet.lay_out(wanted), 1)
  expect piece.zones[0].choice.trial().grown is not none
  expect piece.zones[0].outcome is :no_ridges and piece.stencil.specks > 0
}

test "every pane of a lattice grows, though bare bars cut it off from the rest" {
  set_time_limit(120s)
  var text = "outline rectangle 0,0 39,39\n{each("maze", "spots")} everywhere ridge 3\n"
  for bar in [7, 15, 23, 31] {
    text.add("bare rectangle {bar},0 {bar + 1},39\nbare rectangle 0,{bar} 39,{bar + 1}\n")
  }

  wanted = design.parse(text)
  ridges = make(wanted, sheet.lay_out(wanted), 1).stencil.ridges

  // A pixel is 0.15 mm, the margin is 20 of them, and there's a pane every 8 mm.
  var panes = Set<(Int, Int)>()
  for at, is_ridge in ridges.cells {
    (x, y) = (at % ridges.width - 20, at / ridges.width - 20)
    if is_ridge { panes.add((x * 15 / 800, y * 15 / 800)) }
  }

  expect panes.size == 25
}

test "a button that's four spots across isn't left blank" {
  wanted = design.parse("outline circle 0,0 6\nspots everywhere ridge 3")
  expect make(wanted, sheet.lay_out(wanted), 1).stencil.ridges.cells.has(true)
}

test "a padded mug's ridges spread over its seam" {
  set_time_limit(120s)
  text = "outline rectangle 0,0 20,40\njoin sides\nspeck 0\nspots everywhere ridge 4\n"
  (plain, padded) = (design.parse(text), design.parse(text + "pad 1.2"))
  laid_out = sheet.lay_out(plain)
  before = make(plain, laid_out, 1).stencil.ridges
  after = make(padded, sheet.lay_out(padded), 1).stencil.ridges

  // The padding is 6 pixels, and the mug is 100 around.
  var from_over_seam = 0
  for at, place in laid_out.places.cells {
    (x, y) = (at % before.width, at / before.width)
    reached = [0, -100, 100].map(lap => is_within_six(before, x + lap, y))
    expect after.cells[at] == (place is :zone(_) and reached.has(true))
    from_over_seam += Int(after.cells[at] and not reached[0])
  }

  expect from_over_seam > 0
}

fn is_within_six(ridges: Grid<Bool>, x: Int, y: Int) -> Bool {
  for dy in -6..=6 {
    for dx in -6..=6 {
      if dx * dx + dy * dy <= 36 and ridges.get(x + dx, y + dy) == true { return true }
    }
  }

  false
}

// Widths are in tenths of a millimeter. The first band's is always the least, so a cell is 0.666 mm
// and a pixel 0.2 mm.
type Tenths = Int where 40 <= it <= 90
type Recipe = Int where 0 <= it <= 2
type BandTenths = Int where 8 <= it <= 300
type Bands = rings | stripes(degrees: figure.Angle)
type Sizes = List<(Tenths, Recipe)> where 1 <= it.size <= 3

// What a trial might choose. It stands in for the trials, which take longer than the piece.
fn chemistry_for(wish: Look, recipe: Recipe) -> Chemistry {
  cells = F64(wish.width) / 666.0
  match wish.pattern {
    :maze => {
      (feed, kill) = [(0.033, 0.058), (0.037, 0.06), (0.042, 0.0615)][recipe]
      Chemistry { pattern: :maze, feed, kill, spread: (cells / 7.5).powi(2), wall_food: 1.0 }
    }
    :spots => {
      (feed, kill) = [(0.028, 0.061), (0.031, 0.0625), (0.034, 0.0635)][recipe]
      Chemistry { pattern: :spots, feed, kill, spread: (cells / 9.1).powi(2), wall_food: 0.5 }
    }
  }
}

// Covers a plate with bands that take the wishes in turn. Returns its ridges, and the same with all
// that's off the plate as a ridge too.
fn grow_bands(
  bands: Bands,
  band: BandTenths,
  wishes: [(Look, Recipe)],
  seed: Int,
) -> (Grid<Bool>, Grid<Bool>) {
  var text = "outline circle 0,0 36\n"
  for number in 0..720.ceil_div(band) {
    (wish, _) = wishes[number % wishes.size]
    left = F64(number * band) / 10.0
    area = match bands {
      :rings => "circle 0,0 {max(36.0 - left, 0.0)}"
      :stripes(degrees) => {
        (sin, cos) = (F64(degrees).to_radians().sin(), F64(degrees).to_radians().cos())
        corners = [(left - 36.0, -40.0), (40.0, -40.0), (40.0, 40.0), (left - 36.0, 40.0)]
        "polygon {corners.map(((x, y)) => "{x * cos - y * sin},{x * sin + y * cos}").join(" ")}"
      }
    }

    text.add("{wish.pattern.name} {area} ridge {F64(wish.width) / 1000.0}\n")
  }

  wanted = design.parse(text) catch e { panic("{e.message}") }
  laid_out = sheet.lay_out(wanted) catch e { panic("{e.message}") }
  chemistries = wanted.wishes().map(((_, wish)) => {
    (_, recipe) = wishes.first_where(each => each.0 == wish) else panic("it's one of them")
    chemistry_for(wish, recipe)
  })

  ridges = grow_ridges(laid_out, chemistries, seed)
  (
    ridges,
    Grid.filled_by(
      ridges.width,
      ridges.height,
      (x, y) => ridges.at(x, y) or laid_out.places.at(x, y) is :outside,
    ),
  )
}

fn expect_only_spots(bands: Bands, band: BandTenths, finest: Recipe, others: Sizes, seed: Int) {
  sizes = [(40, finest)] + others
  wishes = sizes.map(((tenths, recipe)) => (Look { pattern: :spots, width: 100 * tenths }, recipe))
  (ridges, taken) = grow_bands(bands, band, wishes, seed)

  // A spot that's dividing is up to two and a half times as long as it's wide.
  widest = (sizes.map(size => size.0).max() else 0) / 2
  expect coverage.longest_patch(ridges) < 3.5 * F64(widest)
  expect not coverage.has_clear_circle(taken, 3 * widest / 2)
}

test "spots of any sizes fill their bands, with no ridge along a border" (
  bands: Bands,
  band: BandTenths,
  finest: Recipe,
  others: Sizes,
  seed: Int,
) {
  set_time_limit(120s)
  expect_only_spots(bands, band, finest, others, seed)
}

type Wishes = List<(gauge.Pattern, Tenths, Recipe)> where 1 <= it.size <= 3

fn expect_no_bald_patch(
  bands: Bands,
  band: BandTenths,
  finest: (gauge.Pattern, Recipe),
  others: Wishes,
  seed: Int,
) {
  drawn = [(finest.0, 40, finest.1)] + others
  wishes = drawn.map(((pattern, tenths, recipe)) => (Look { pattern, width: 100 * tenths }, recipe))
  (_, taken) = grow_bands(bands, band, wishes, seed)
  widest = (drawn.map(wish => wish.1).max() else 0) / 2
  expect not coverage.has_clear_circle(taken, 7 * widest / 4)
}

test "bands fill the piece, whatever their wishes" (
  bands: Bands,
  band: BandTenths,
  finest: (gauge.Pattern, Recipe),
  others: Wishes,
  seed: Int,
) {
  set_time_limit(120s)
  expect_no_bald_patch(bands, band, finest, others, seed)
}
