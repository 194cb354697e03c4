// Puts the seeds in a dish, and stocks its walls with food.
import random
import ./amounts { Amounts }
import ./chemistry { Chemistry }
import ./floor { Floor, Plan }

// A seed reaches this many ridge widths from its center, and the next is at least this many away.
pub const seed_radius = 0.57
pub const seed_spacing = 2.5

// Returns the amounts to start from.
pub fn first_amounts(floor: Floor, chemistries: [Chemistry], seed: Int) -> Amounts {
  var rng = random.new(seed), order = List.filled_by(floor.plan.cells.size, i => u32(i))
  rng.shuffle(edit order)

  var amounts = Amounts.unsown(floor.plan.width, floor.plan.height)
  feed_walls(edit amounts, floor.plan, chemistries, order)
  scatter_seeds(edit amounts, floor, chemistries, order, edit rng)
  amounts
}

// A wall between two zones offers the food of whichever cell beside it comes last in `order`.
fn feed_walls(edit amounts: Amounts, plan: Plan, chemistries: [Chemistry], order: [u32]) {
  for cell in order {
    zone = plan.cells[cell] else continue
    plan.each_near(cell, 1.5, near => {
      if plan.cells[near] is none { amounts.set_food(near, F32(chemistries[zone].wall_food)) }
    })
  }
}

// Seeds fall in a random `order` wherever there's room, so they're even but not in rows.
fn scatter_seeds(
  edit amounts: Amounts,
  floor: Floor,
  chemistries: [Chemistry],
  order: [u32],
  edit rng: random.Rng,
) {
  plan = floor.plan
  var is_near_a_seed = List.filled(plan.cells.size, false)

  // No seed falls on a fringe, which would give that part of the piece a second chance of one.
  for stitch in floor.fringe { is_near_a_seed[stitch.cell] = true }

  for center in order {
    if is_near_a_seed[center] { continue }

    own = chemistries[plan.cells[center] else continue]

    // If each zone had seeds of its own, narrow bands would get so many that they'd all starve.
    floor.each_near(center, seed_spacing * own.nominal_width(), cell => {
      if plan.cells[cell] is some(zone) and chemistries[zone].pattern == own.pattern {
        is_near_a_seed[cell] = true
      }
    })

    // A first seed is coral right out to its rim, and uneven.
    radius = seed_radius * own.nominal_width()
    plant(edit amounts, floor, center, radius, radius, () => F32(0.25 + 0.1 * rng.float()))
  }
}

// Plants a seed once the dish has grown. It has less coral than a first one, which can eat a small
// room bare and then starve.
pub fn plant_late(edit amounts: Amounts, floor: Floor, center: Size, radius: F64) {
  plant(edit amounts, floor, center, radius, 0.7 * radius, () => 0.3)
}

// A seed leaves half of the food within `radius`, and has coral within `core_radius`.
fn plant(
  edit amounts: Amounts,
  floor: Floor,
  center: Size,
  radius: F64,
  core_radius: F64,
  coral: fn() -> F32,
) {
  floor.each_near(center, radius, cell => {
    if floor.plan.cells[cell] is not none { amounts.set_food(cell, 0.5) }
  })

  floor.each_near(center, core_radius, cell => {
    if floor.plan.cells[cell] is not none { amounts.set_coral(cell, coral()) }
  })
}
