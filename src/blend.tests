import ./design
import ./samples { maze }
import ./sheet

// With a cell of 0.5 mm, trials choose these for spots of 3 mm and 6 mm.
const small = Chemistry {
  pattern: :spots,
  feed: 0.034,
  kill: 0.0635,
  spread: 0.444,
  wall_food: 0.5,
}

const large = Chemistry { ..small, feed: 0.028, kill: 0.061, spread: 1.7 }

// The chemistry of each cell across the middle of a tile that's 120 cells wide.
fn across_tile(zones: Str) -> List<Chemistry?> {
  wanted = design.parse("outline rectangle 0,0 60,30\nridge 3\n{zones}")
  laid_out = sheet.lay_out(wanted)
  chemistries = wanted.wishes().map(((_, wish)) => {
    if wish.pattern is :maze { maze } else if wish.width == 3000 { small } else { large }
  })

  blend = across_borders(laid_out.floor(), chemistries)
  List.filled_by(120, x => blend.floor.plan.at(x + 6, 36).map(number => blend.chemistries[number]))
}

const halves = "spots everywhere\nspots rectangle 30,0 60,30 ridge 6\n"

test "settings pass evenly from one size to the other, within two of the larger spots" {
  row = across_tile(halves).filter_map(each => each)
  expect row[..36].all(each => each == small) and row[84..].all(each => each == large)
  expect row[40] != small and row[79] != large
  for x in 1..120 {
    (before, after) = (row[x - 1], row[x])
    expect after.feed <= before.feed and after.kill <= before.kill
    expect 0.0 <= after.spread - before.spread < 0.05 * (large.spread - small.spread)
  }
}

test "a seam between two sizes is like any other border" {
  row = across_tile("join sides\n{halves}")
  for x in 0..30 { expect row[x] == row[59 - x] and row[119 - x] == row[60 + x] }
}

test "a bare line or a maze keeps two sizes apart" {
  row = across_tile("{halves}{each("bare", "maze")} rectangle 29.5,0 31,30")
  expect row[..59].all(each => each == small) and row[62..].all(each => each == large)
}

test "how the sizes are split or listed changes no setting" {
  parts = "spots rectangle 40,0 60,30 ridge 6\nspots rectangle 0,0 25,30\n"
    + "spots rectangle 25,0 40,30 ridge 6\nspots rectangle 25,0 30,30"
  expect across_tile(parts) == across_tile(halves)
}
