import ./chemistry { max_spread }
import ./coverage

const maze = Chemistry { pattern: :maze, feed: 0.037, kill: 0.06, spread: 0.7, wall_food: 1.0 }

// A square with a wall around it, and another down its middle.
fn two_rooms(size: Size) -> Floor {
  plan: Plan = Grid.filled_by(size, size, (x, y) => {
    if x == 0 or y == 0 or x == size - 1 or y == size - 1 or x == size / 2 { return none }
    u32(Int(x > size / 2))
  })

  Floor { plan }
}

test "coral fills the rooms, and never enters a wall" {
  floor = two_rooms(41)
  plan = floor.plan
  coral = grow(floor, [maze, maze], 1)
  for i, amount in coral.cells { expect plan.cells[i] is not none or amount == 0.0 }
  for room in 0..2 {
    amounts =
      List.filled_by(41 * 41, i => if plan.cells[i] == u32(room) { coral.cells[i] } else { 0.0 })
    expect amounts.count(amount => amount > 0.2) > 200
  }
}

test "each room follows its own chemistry" {
  coral = grow(two_rooms(41), [maze, Chemistry { ..maze, kill: 0.2 }], 1)
  for i, amount in coral.cells { expect i % 41 < 20 or amount == 0.0 }
  expect coral.cells.any(amount => amount > 0.2)
}

test "a wall offers the food of the zone that it's beside" {
  amounts = sowing.first_amounts(two_rooms(41), [maze, Chemistry { ..maze, wall_food: 0.25 }], 1)
  food_at_row_9 = amounts.values[2 * 9 * 41..]
  expect food_at_row_9[0] == 1.0 and food_at_row_9[40] == 0.25
}

test "the amounts stay between 0 and 1 at the greatest spread" {
  coral = grow(two_rooms(25), [maze, Chemistry { ..maze, spread: max_spread }], 1)
  expect coral.cells.all(amount => 0.0 <= amount <= 1.0)
}

test "a seed always grows the same coral, and another seed doesn't" {
  first = grow(two_rooms(41), [maze, maze], 1)
  expect grow(two_rooms(41), [maze, maze], 1) == first
  expect grow(two_rooms(41), [maze, maze], 2) != first
}

const spots = Chemistry { pattern: :spots, feed: 0.028, kill: 0.061, spread: 0.45, wall_food: 0.5 }

// In cells. A ridge or a spot is about six across, so a room always has space for one.
type RoomSide = Int where 17 <= it <= 26
type WallThickness = Int where 1 <= it <= 3
type DoorWidth = Int where 0 <= it <= 3

fn expect_every_room_to_grow(
  side: RoomSide,
  wall: WallThickness,
  door: DoorWidth,
  is_round: Bool,
  chemistry: Chemistry,
  seed: Int,
) {
  pitch = side + wall
  size = 3 * pitch + wall
  plan: Plan = Grid.filled_by(size, size, (x, y) => {
    if min(x, y) < wall or max(x, y) >= size - wall { return none }

    // These are twice the distances from the room's middle.
    across = (2 * ((x - wall) % pitch) + 1 - side).abs()
    down = (2 * ((y - wall) % pitch) + 1 - side).abs()
    reach = if is_round { F64(across).hypot(F64(down)) } else { F64(max(across, down)) }
    if reach < F64(side) or min(across, down) < door { u32(0) } else { none }
  })

  coral = grow(Floor { plan }, [chemistry], seed)
  for room in 0..9 {
    (left, top) = (wall + room % 3 * pitch, wall + room / 3 * pitch)
    amounts = Grid.filled_by(side, side, (x, y) => coral.at(left + x, top + y))
    expect amounts.cells.count(amount => amount > 0.2) >= 12
  }
}

test "every room with space for a ridge grows one, whatever the seed" (
  side: RoomSide,
  wall: WallThickness,
  door: DoorWidth,
  is_round: Bool,
  is_maze: Bool,
  seed: Int,
) {
  set_time_limit(120s)
  expect_every_room_to_grow(side, wall, door, is_round, if is_maze { maze } else { spots }, seed)
}

test "a room grows even if its spots take, and starve much later" {
  (side, seed) = each((23, 0), (24, 11))
  expect_every_room_to_grow(side, wall: 1, door: 0, is_round: true, chemistry: spots, seed: seed)
}

type Stripe = Int where 1 <= it <= 12
type Slant = Int where -3 <= it <= 3
type PartCount = Int where 2 <= it <= 9

test "splitting zones into parts with the same chemistry changes nothing" (
  stripe: Stripe,
  slant: Slant,
  parts: PartCount,
  left: Bool,
  right: Bool,
  seed: Int,
) {
  set_time_limit(120s)
  whole: Plan = Grid.filled_by(40, 30, (x, y) => {
    if 0 < x < 39 and 0 < y < 29 { u32(Int(x >= 20)) } else { none }
  })

  split: Plan = Grid.filled_by(40, 30, (x, y) => {
    whole.at(x, y).map(zone => u32(2 * ((y + slant * x).floor_div(stripe).floor_mod(parts)) + zone))
  })

  chemistries = [left, right].map(is_maze => if is_maze { maze } else { spots })
  for_parts = List.filled_by(2 * parts, part => chemistries[part % 2])
  is_same =
    grow(Floor { plan: split }, for_parts, seed) == grow(Floor { plan: whole }, chemistries, seed)
  expect is_same
}

test "bands get no more seeds than a whole zone, whatever their sizes of spots" (
  stripe: Stripe,
  parts: PartCount,
  seed: Int,
) {
  plan: Plan = Grid.filled_by(90, 90, (x, y) => {
    if 0 < x < 89 and 0 < y < 89 { u32(y / stripe % parts) } else { none }
  })

  // Seeds that are two and a half ridges apart cover under a fifth of the floor.
  sizes = List.filled_by(parts, part => Chemistry { ..spots, spread: 0.45 + 0.01 * F64(part) })
  amounts = sowing.first_amounts(Floor { plan }, sizes, seed)
  sown = amounts.coral().cells.count(coral => coral > 0.0)
  expect 90 * 90 / 20 < sown < 90 * 90 / 5
}

// In tenths of a cell. The maze's ridges and the spots are both about six cells wide.
type PatchRadius = Int where 80 <= it <= 150

test "a patch of spots isn't left bald, though the maze around it starves its seeds" (
  radius: PatchRadius,
  seed: Int,
) {
  set_time_limit(120s)
  plan: Plan = Grid.filled_by(61, 61, (x, y) => {
    from_middle = F64(x - 30).hypot(F64(y - 30))
    if from_middle < 29.0 { u32(Int(from_middle < F64(radius) / 10.0)) } else { none }
  })

  hungry = Chemistry { ..maze, feed: 0.033, kill: 0.058, spread: 0.64 }
  coral = grow(Floor { plan }, [hungry, Chemistry { ..spots, feed: 0.031, kill: 0.0625 }], seed)
  taken = Grid.filled_by(61, 61, (x, y) => plan.at(x, y) is none or coral.at(x, y) > 0.19)
  expect not coverage.has_clear_circle(taken, 10)
}
