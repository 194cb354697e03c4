// The settings that decide what grows, and how wide.
import ./gauge { Pattern }

// The settings of one zone.
pub data Chemistry {
  pattern: Pattern,  // What it's meant to grow.
  feed: F64,         // How fast food is topped up.
  kill: F64,         // How fast coral dies.
  // How fast the food spreads. Coral spreads half as fast. A ridge's width goes by its square root.
  spread: F64,
  // The food that a wall offers. A well-fed wall grows a ridge along itself, like a frame.
  wall_food: F64,
}

// The widest ridges take this many times as many steps to grow as the narrowest.
pub const max_spread = 12.0

// Roughly how many cells wide a ridge is when the spread is 1. Trials find the true figure.
const nominal_width = 7.5

// A spot is at least this many cells wide when the spread is 1, and up to 5% more.
const spot_width = 8.9

pub fn Chemistry.nominal_width(self) -> F64 { nominal_width * @spread.sqrt() }

// In cells. This is nearer than the nominal width, which is a maze's.
pub fn Chemistry.width(self) -> F64 {
  match @pattern {
    :maze => @nominal_width()
    :spots => spot_width * @spread.sqrt()
  }
}

pub fn spread_for_width(cells: F64) -> F64 { (cells / nominal_width).powi(2) }

pub fn are_all_the_same(chemistries: [Chemistry]) -> Bool {
  chemistries.all(each => each == chemistries[0])
}

// Only then are spots blended, or cut back once they've run together.
pub fn has_two_sizes_of_spots(chemistries: [Chemistry]) -> Bool {
  first = chemistries.first_where(each => each.pattern is :spots) else return false
  chemistries.any(each => each.pattern is :spots and each != first)
}

test "a maze isn't a size of spots, and nor is a second zone of the same size" {
  small = Chemistry { pattern: :spots, feed: 0.034, kill: 0.0635, spread: 0.444, wall_food: 0.5 }
  (large, maze) = (Chemistry { ..small, spread: 1.7 }, Chemistry { ..small, pattern: :maze })
  expect not has_two_sizes_of_spots([maze, Chemistry { ..maze, spread: 1.7 }])
  expect not has_two_sizes_of_spots([maze, small, maze, small])
  expect has_two_sizes_of_spots([maze, small, small, large])
}
