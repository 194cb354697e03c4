// Grows coral in a dish: sows it, lets it spread, and repairs what didn't take.
import ./amounts { Amounts }
import ./chemistry { Chemistry, are_all_the_same }
import ./flaws { Flaws }
import ./floor { Floor, Plan }
import ./grid { Grid }
import ./reaction { Rates }
import ./repair
import ./sowing

// By this time the seeds have met, and the pattern has nearly stopped moving.
const growing_time = 4000.0

// After empty rooms are sown again, or flaws are mended, the dish grows on for this long. Meanwhile
// spots in other small rooms can starve, and others can run together, so it may take several
// rounds.
const regrowing_time = 1000.0
const max_repair_rounds = 8

// Returns the amount of coral in each cell, once it has grown. The outermost cells must be walls.
pub fn grow(floor: Floor, chemistries: [Chemistry], seed: Int) -> Grid<F32> {
  require has_outer_wall(floor.plan)

  // At every step, each cell has the rates of its own zone's chemistry, and a wall has none.
  claim before reaction.step(_, rates, _) {
    reaction.follows_plan(rates, floor.plan, chemistries, reaction.longest_step(chemistries))
  }

  rates = Rates.of(floor.plan, chemistries)
  var amounts = sowing.first_amounts(floor, chemistries, seed)
  reaction.advance(edit amounts, rates, floor.fringe, growing_time)

  repair_and_regrow(edit amounts, rates, floor, (edit repaired) => {
    repair.sow_empty_rooms(edit repaired, floor, chemistries)
  })

  // Only different wishes spoil each other's patterns. Rooms can still empty as those are mended.
  if not are_all_the_same(chemistries)
      and not Flaws.find(floor, chemistries, amounts.coral()).is_empty() {
    repair_and_regrow(edit amounts, rates, floor, (edit repaired) => {
      repair.sow_empty_rooms(edit repaired, floor, chemistries)
        + repair.mend_flaws(edit repaired, floor, chemistries)
    })
  }

  amounts.coral()
}

// Grows on for as long as `make_repairs` finds something new to do. It returns the cells where it
// did.
fn repair_and_regrow(
  edit amounts: Amounts,
  rates: Rates,
  floor: Floor,
  make_repairs: fn(edit Amounts) -> List<Size>,
) {
  var last_cells = List<Size>()
  for _ in 0..max_repair_rounds {
    // If the same repairs are needed again, they don't take, so the dish is kept without them.
    var repaired = copy amounts
    cells = make_repairs(edit repaired)
    if cells == last_cells { break }

    (amounts, last_cells) = (repaired, cells)
    reaction.advance(edit amounts, rates, floor.fringe, regrowing_time)
  }
}

fn has_outer_wall(plan: Plan) -> Bool {
  for y in 0..plan.height {
    for x in 0..plan.width {
      is_outermost = x == 0 or y == 0 or x == plan.width - 1 or y == plan.height - 1
      if is_outermost and plan.at(x, y) is not none { return false }
    }
  }

  true
}
