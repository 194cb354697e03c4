import ./floor { Plan }
import ./samples { maze, sheet_of }

// With a cell of 0.5 mm, a spot or a ridge is six cells wide.
const spots = Chemistry {
  pattern: :spots,
  feed: 0.034,
  kill: 0.0635,
  spread: 0.455,
  wall_food: 0.5,
}

// The mug's cells run from column 6 to column 85, and its second zone starts at row 36.
fn mug() -> Floor {
  text =
    "outline rectangle 0,0 40,30\njoin sides\nridge 3\nspots everywhere\nspots rectangle 0,15 40,30"
  sheet_of(text).floor()
}

// `is_ridge` is given how far a cell is from the seam, and its row.
fn ridges_on(plan: Plan, is_ridge: fn(Int, Int) -> Bool) -> Grid<Bool> {
  Grid.filled_by(plan.width, plan.height, (x, y) => {
    around = (x - 6).floor_mod(80)
    plan.at(x, y) is not none and is_ridge(min(around, 79 - around), y)
  })
}

test "a worm is sized whole across a seam, and a dividing spot or a maze's ridge isn't one" {
  (joined, sizes) = (mug(), [spots, Chemistry { ..spots, spread: 0.46 }])
  [long, short] = [10, 6].map(half => ridges_on(joined.plan, (x, y) => x < half and 34 <= y < 38))
    else panic("there are two")
  expect worms(joined, sizes, long).size == 1
  expect worms(joined, sizes, short).is_empty()
  expect worms(joined, [spots, maze, sizes[1]], long).is_empty()
}

test "a bald patch is sized whole across a seam, and a wide ridge's groove isn't one" {
  joined = mug()
  [wide, narrow] =
    [11, 8].map(half => ridges_on(joined.plan, (x, _) => x >= half)) else panic("there are two")
  expect bald_cells(joined, [spots, spots], wide).size > 0
  expect bald_cells(joined, [spots, spots], narrow).is_empty()

  // The spots are bare, but the maze beside them is three times as wide.
  beside = ridges_on(joined.plan, (_, y) => y >= 36 and y % 2 == 0)
  expect bald_cells(joined, [spots, maze], beside).size > 0
  bold = Chemistry { ..maze, spread: 9.0 * maze.spread }
  expect bald_cells(joined, [spots, bold], beside).is_empty()
}
