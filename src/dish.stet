// Grows coral in a dish: sows it, lets it spread, and repairs what didn't take.
import ./amounts { Amounts }
import ./chemistry { Chemistry, are_all_the_same }
import ./develop
import ./flaws
import ./floor { Floor, Plan }
import ./grid { Grid }
import ./reaction { Rates }
import ./rooms
import ./sowing { plant_late, seed_radius, seed_spacing }

// By this time the seeds have met, and the pattern has nearly stopped moving.
const growing_time = 4000.0

// Rooms that are empty then are sown again, and the dish grows on for this long. Spots in other
// small rooms can starve meanwhile, so it may take several rounds.
const regrowing_time = 1000.0
const max_resowings = 8

// A room is empty if none of its cells has more coral than this.
const living_coral: F32 = 0.01

// Returns the amount of coral in each cell, once it has grown. The outermost cells must be walls.
pub fn grow(floor: Floor, chemistries: [Chemistry], seed: Int) -> Grid<F32> {
  require has_outer_wall(floor.plan)

  // At every step, each cell has the rates of its own zone's chemistry, and a wall has none.
  claim before reaction.step(_, rates, _) {
    reaction.follows_plan(rates, floor.plan, chemistries, reaction.longest_step(chemistries))
  }

  rates = Rates.of(floor.plan, chemistries)
  var amounts = sowing.first_amounts(floor, chemistries, seed)
  reaction.advance(edit amounts, rates, floor.fringe, growing_time)

  regrow(edit amounts, rates, floor, (edit resown) => { resow(floor, chemistries, edit resown) })

  // Only different wishes spoil each other's patterns.
  if not are_all_the_same(chemistries) and has_flaws(floor, chemistries, amounts) {
    regrow(edit amounts, rates, floor, (edit resown) => {
      resow(floor, chemistries, edit resown) + mend(floor, chemistries, edit resown)
    })
  }

  amounts.coral()
}

// Grows on for as long as `replant` finds something to do. It returns the cells where it did.
fn regrow(
  edit amounts: Amounts,
  rates: Rates,
  floor: Floor,
  replant: fn(edit Amounts) -> List<Size>,
) {
  var last_seeds = List<Size>()
  for _ in 0..max_resowings {
    var resown = copy amounts
    seeds = replant(edit resown)
    if seeds == last_seeds { break }  // Coral can't live in any places that are left.

    (amounts, last_seeds) = (resown, seeds)
    reaction.advance(edit amounts, rates, floor.fringe, regrowing_time)
  }
}

fn has_outer_wall(plan: Plan) -> Bool {
  for y in 0..plan.height {
    for x in 0..plan.width {
      is_outermost = x == 0 or y == 0 or x == plan.width - 1 or y == plan.height - 1
      if is_outermost and plan.at(x, y) is not none { return false }
    }
  }

  true
}

// Plants a seed in each room that got none, or whose seeds died. Rooms with floor that's a ridge's
// width from the walls go first, and then any that are narrower. Returns the seeds' centers.
fn resow(floor: Floor, chemistries: [Chemistry], edit amounts: Amounts) -> List<Size> {
  var seeds = List<Size>()
  widths = chemistries.map(each => each.nominal_width())
  plan = floor.plan
  for clearance in [1.0, 0.0] {
    middles = rooms.empty_middles(floor, widths.map(width => clearance * width), cell => {
      amounts.coral_at(cell) > living_coral
    })

    for middle in middles {
      width = widths[plan.cells[middle] else panic("a room has no walls in it")]
      plant_late(edit amounts, floor, middle, seed_radius * width)
    }

    seeds.extend(middles)
  }

  seeds
}

fn has_flaws(floor: Floor, chemistries: [Chemistry], amounts: Amounts) -> Bool {
  var mended = copy amounts
  not mend(floor, chemistries, edit mended).is_empty()
}

// Sows each bald patch, and cuts each worm back to a spot. Returns the centers of both.
fn mend(floor: Floor, chemistries: [Chemistry], edit amounts: Amounts) -> List<Size> {
  plan = floor.plan
  ridges = amounts.coral().map(coral => coral > develop.ridge_level)
  var seeds = List<Size>(), is_near_a_seed = List.filled(plan.cells.size, false)
  for center in flaws.bald_cells(floor, chemistries, ridges) {
    if is_near_a_seed[center] { continue }

    // There's room for a large seed, and a small one can fade away before it takes.
    width = chemistry_at(plan, chemistries, center).nominal_width()
    plant_late(edit amounts, floor, center, 1.5 * seed_radius * width)
    seeds.push(center)
    floor.each_near(center, seed_spacing * width, cell => { is_near_a_seed[cell] = true })
  }

  for worm in flaws.worms(floor, chemistries, ridges) {
    seeds.push(cut_back(floor, chemistries, worm, edit amounts))
  }

  seeds
}

// Keeps only the worm's thickest part, and returns the center of that.
fn cut_back(floor: Floor, chemistries: [Chemistry], worm: [Size], edit amounts: Amounts) -> Size {
  plan = floor.plan
  head = worm.max_by(cell => amounts.coral_at(cell)) else panic("a worm has a cell")
  var kept = Set<Size>()
  floor.each_near(head, 0.7 * chemistry_at(plan, chemistries, head).width(), cell => {
    _ = kept.add(cell)
  })

  // The thin coral along its sides goes too, or it would grow back.
  for center in worm {
    floor.each_near(center, 0.3 * chemistry_at(plan, chemistries, center).width(), cell => {
      if not kept.has(cell) { amounts.set_coral(cell, 0.0) }
    })
  }

  head
}

fn chemistry_at(plan: Plan, chemistries: [Chemistry], cell: Size) -> Chemistry {
  chemistries[plan.cells[cell] else panic("nothing grows on a wall")]
}
