// Two chemicals that spread and react in a dish, by the Gray-Scott model. Food is fed in
// everywhere, and coral eats it to make more coral. Ridges form where the coral is thick.
import random
import ./chemistry { Chemistry, are_all_the_same }
import ./develop
import ./flaws
import ./floor { Floor, Plan, Stitch }
import ./grid { Grid }
import ./rooms

// A seed reaches this many ridge widths from its center, and the next is at least this many away.
const seed_radius = 0.57
const seed_spacing = 2.5

// By this time the seeds have met, and the pattern has nearly stopped moving.
const growing_time = 4000.0

// Rooms that are empty then are sown again, and the dish grows on for this long. Spots in other
// small rooms can starve meanwhile, so it may take several rounds.
const regrowing_time = 1000.0
const max_resowings = 8

// A room is empty if none of its cells has more coral than this.
const living_coral: F32 = 0.01

// Coral below this is gone. Left to fade, it would reach subnormal floats, which are very slow.
const trace_of_coral: F32 = 1e-9

// How many cells one core takes at a time.
const cells_per_band = 16_384

// Each cell's rates for one step. A wall's are all 0, so it never changes.
data Rates { feed: List<F32>, loss: List<F32>, spread: List<F32> }

// Returns the amount of coral in each cell, once it has grown. The outermost cells must be walls.
pub fn grow(floor: Floor, chemistries: [Chemistry], seed: Int) -> Grid<F32> {
  require has_outer_wall(floor.plan)

  // At every step, each cell has the rates of its own zone's chemistry, and a wall has none.
  claim before step(_, rates, _, _, _) {
    follows_plan(rates, floor.plan, chemistries, longest_step(chemistries))
  }

  plan = floor.plan
  step_time = longest_step(chemistries)
  rates = Rates {
    feed: rate_per_cell(plan, chemistries, each => each.feed * step_time),
    loss: rate_per_cell(plan, chemistries, each => (each.feed + each.kill) * step_time),
    spread: rate_per_cell(plan, chemistries, each => each.spread * step_time),
  }

  var amounts = sow(floor, chemistries, seed)
  advance(edit amounts, rates, floor, step_time, growing_time)

  regrow(edit amounts, rates, floor, step_time, (edit resown) => {
    resow(floor, chemistries, edit resown)
  })

  // Only different wishes spoil each other's patterns.
  if not are_all_the_same(chemistries) and has_flaws(floor, chemistries, amounts) {
    regrow(edit amounts, rates, floor, step_time, (edit resown) => {
      resow(floor, chemistries, edit resown) + mend(floor, chemistries, edit resown)
    })
  }

  coral_in(amounts, plan)
}

fn coral_in(amounts: [F32], plan: Plan) -> Grid<F32> {
  Grid.filled_by(plan.width, plan.height, (x, y) => amounts[coral_index(y * plan.width + x, plan)])
}

// Grows on for as long as `replant` finds something to do. It returns the cells where it did.
fn regrow(
  edit amounts: List<F32>,
  rates: Rates,
  floor: Floor,
  step_time: F64,
  replant: fn(edit List<F32>) -> List<Size>,
) {
  var last_seeds = List<Size>()
  for _ in 0..max_resowings {
    var resown = copy amounts
    seeds = replant(edit resown)
    if seeds == last_seeds { break }  // Coral can't live in any places that are left.

    (amounts, last_seeds) = (resown, seeds)
    advance(edit amounts, rates, floor, step_time, regrowing_time)
  }
}

fn advance(edit amounts: List<F32>, rates: Rates, floor: Floor, step_time: F64, time: F64) {
  steps = (time / step_time).to_int() else panic("a spread is a finite number")
  var next = copy amounts
  for _ in 0..steps {
    step(amounts, rates, floor.plan.width, F32(step_time), edit next)
    sew(floor.fringe, floor.plan, edit next)
    swap(edit amounts, edit next)
  }
}

// Gives each cell of the fringe the amounts on the other side of its seam. A blend near the seam
// reads the fringe too, which has taken the step like any other cell, and so isn't a step behind.
fn sew(stitches: [Stitch], plan: Plan, edit amounts: [F32]) {
  blends = stitches.map(stitch => {
    corner = food_index(stitch.corner, plan)
    (blend(stitch, amounts[corner..], plan), blend(stitch, amounts[corner + plan.width..], plan))
  })

  for i, (food, coral) in blends {
    at = food_index(stitches[i].cell, plan)
    amounts[at] = food
    amounts[at + plan.width] = if coral < trace_of_coral { 0.0 } else { coral }
  }
}

// `amounts` starts at the stitch's corner.
fn blend(stitch: Stitch, amounts: [F32], plan: Plan) -> F32 {
  var total: F32 = 0.0
  for y, weight in stitch.down {
    (row, across) = (amounts[2 * y * plan.width..][..4], stitch.across)
    total += weight
      * (across[0] * row[0] + across[1] * row[1] + across[2] * row[2] + across[3] * row[3])
  }

  total
}

// A longer step than this would overshoot, and the amounts would blow up.
fn longest_step(chemistries: [Chemistry]) -> F64 {
  1.0 / max(chemistries.max_by(each => each.spread)?.spread else 1.0, 1.0)
}

spec fn follows_plan(rates: Rates, plan: Plan, chemistries: [Chemistry], step_time: F64) -> Bool {
  every i, cell in plan.cells {
    found = (rates.feed.get(i), rates.loss.get(i), rates.spread.get(i))
    found is (some(feed), some(loss), some(spread)) and match cell {
      none => feed == 0.0 and loss == 0.0 and spread == 0.0
      some(zone) => chemistries.get(zone) is some(own)
        and identical(feed, F32(own.feed * step_time))
        and identical(loss, F32((own.feed + own.kill) * step_time))
        and identical(spread, F32(own.spread * step_time))
    }
  }
}

fn has_outer_wall(plan: Plan) -> Bool {
  for y in 0..plan.height {
    for x in 0..plan.width {
      is_outermost = x == 0 or y == 0 or x == plan.width - 1 or y == plan.height - 1
      if is_outermost and plan.at(x, y) is not none { return false }
    }
  }

  true
}

fn rate_per_cell(plan: Plan, chemistries: [Chemistry], rate: fn(Chemistry) -> F64) -> List<F32> {
  plan.cells.map(cell => if cell is some(zone) { F32(rate(chemistries[zone])) } else { F32(0) })
}

// Returns the amounts to start from. Each row of food is followed by the same row of coral, so that
// a band of rows is one slice.
fn sow(floor: Floor, chemistries: [Chemistry], seed: Int) -> List<F32> {
  plan = floor.plan
  var food = List.filled(plan.cells.size, F32(1)), coral = List.filled(plan.cells.size, F32(0))
  var is_near_a_seed = List.filled(plan.cells.size, false)

  // No seed falls on a fringe, which would give that part of the piece a second chance of one.
  for stitch in floor.fringe { is_near_a_seed[stitch.cell] = true }

  var rng = random.new(seed), order = List.filled_by(plan.cells.size, i => u32(i))
  rng.shuffle(edit order)

  // Seeds fall at random wherever there's room, so they're even but not in rows.
  for center in order {
    zone = plan.cells[center] else continue
    chemistry = chemistries[zone]
    plan.each_near(center, 1.5, i => {
      if plan.cells[i] is none { food[i] = F32(chemistry.wall_food) }
    })

    if is_near_a_seed[center] { continue }

    // If each zone had seeds of its own, narrow bands would get so many that they'd all starve.
    width = chemistry.nominal_width()
    floor.each_near(center, seed_spacing * width, i => {
      if plan.cells[i] is some(other) and chemistries[other].pattern == chemistry.pattern {
        is_near_a_seed[i] = true
      }
    })

    floor.each_near(center, seed_radius * width, i => {
      if plan.cells[i] is not none { (food[i], coral[i]) = (0.5, F32(0.25 + 0.1 * rng.float())) }
    })
  }

  var amounts = List<F32>()
  for y in 0..plan.height {
    amounts.extend(food[y * plan.width..(y + 1) * plan.width])
    amounts.extend(coral[y * plan.width..(y + 1) * plan.width])
  }

  amounts
}

// Plants a seed in each room that got none, or whose seeds died. Rooms with floor that's a ridge's
// width from the walls go first, and then any that are narrower. Returns the seeds' centers.
fn resow(floor: Floor, chemistries: [Chemistry], edit amounts: [F32]) -> List<Size> {
  var seeds = List<Size>()
  widths = chemistries.map(each => each.nominal_width())
  plan = floor.plan
  for clearance in [1.0, 0.0] {
    middles = rooms.empty_middles(floor, widths.map(width => clearance * width), cell => {
      amounts[coral_index(cell, plan)] > living_coral
    })

    // These seeds are smaller than the first ones, which can eat a small room bare and then starve.
    for middle in middles {
      width = widths[plan.cells[middle] else panic("a room has no walls in it")]
      plant(floor, middle, seed_radius * width, edit amounts)
    }

    seeds.extend(middles)
  }

  seeds
}

fn has_flaws(floor: Floor, chemistries: [Chemistry], amounts: [F32]) -> Bool {
  var mended = copy amounts
  not mend(floor, chemistries, edit mended).is_empty()
}

// Sows each bald patch, and cuts each worm back to a spot. Returns the centers of both.
fn mend(floor: Floor, chemistries: [Chemistry], edit amounts: [F32]) -> List<Size> {
  plan = floor.plan
  ridges = coral_in(amounts, plan).map(coral => coral > develop.ridge_level)
  var seeds = List<Size>(), is_near_a_seed = List.filled(plan.cells.size, false)
  for center in flaws.bald_cells(floor, chemistries, ridges) {
    if is_near_a_seed[center] { continue }

    // There's room for a large seed, and a small one can fade away before it takes.
    width = chemistry_at(plan, chemistries, center).nominal_width()
    plant(floor, center, 1.5 * seed_radius * width, edit amounts)
    seeds.push(center)
    floor.each_near(center, seed_spacing * width, cell => { is_near_a_seed[cell] = true })
  }

  for worm in flaws.worms(floor, chemistries, ridges) {
    seeds.push(cut_back(floor, chemistries, worm, edit amounts))
  }

  seeds
}

// Keeps only the worm's thickest part, and returns the center of that.
fn cut_back(floor: Floor, chemistries: [Chemistry], worm: [Size], edit amounts: [F32]) -> Size {
  plan = floor.plan
  head = worm.max_by(cell => amounts[coral_index(cell, plan)]) else panic("a worm has a cell")
  var kept = Set<Size>()
  floor.each_near(head, 0.7 * chemistry_at(plan, chemistries, head).width(), cell => {
    _ = kept.add(cell)
  })

  // The thin coral along its sides goes too, or it would grow back.
  for center in worm {
    floor.each_near(center, 0.3 * chemistry_at(plan, chemistries, center).width(), cell => {
      if not kept.has(cell) { amounts[coral_index(cell, plan)] = 0.0 }
    })
  }

  head
}

fn chemistry_at(plan: Plan, chemistries: [Chemistry], cell: Size) -> Chemistry {
  chemistries[plan.cells[cell] else panic("nothing grows on a wall")]
}

fn plant(floor: Floor, center: Size, radius: F64, edit amounts: [F32]) {
  plan = floor.plan
  floor.each_near(center, radius, cell => {
    if plan.cells[cell] is not none { amounts[food_index(cell, plan)] = 0.5 }
  })

  floor.each_near(center, 0.7 * radius, cell => {
    if plan.cells[cell] is not none { amounts[coral_index(cell, plan)] = 0.3 }
  })
}

fn food_index(cell: Size, plan: Plan) -> Int { cell + cell / plan.width * plan.width }

fn coral_index(cell: Size, plan: Plan) -> Int { food_index(cell, plan) + plan.width }

fn step(amounts: [F32], rates: Rates, width: Size, step_time: F32, edit next: [F32]) {
  stride = 2 * width
  height = amounts.size / stride
  next.parallel_chunks(cells_per_band.ceil_div(width) * stride, (start, edit band) => {
    for at in 0..band.size by stride {
      y = (start + at) / stride
      if y == 0 or y == height - 1 { continue }

      (from, to) = (y * width, (y + 1) * width)
      step_row(
        amounts[(y - 1) * stride..(y + 2) * stride],
        rates.feed[from..to],
        rates.loss[from..to],
        rates.spread[from..to],
        step_time,
        edit band[at..at + stride],
      )
    }
  })
}

// `rows` has the food and the coral of the row above, of this row and of the row below.
simd fn step_row(
  rows: [F32],
  feed: [F32],
  loss: [F32],
  spread: [F32],
  step_time: F32,
  edit next: [F32],
) {
  require loss.size == feed.size, spread.size == feed.size
  require rows.size == 6 * feed.size, next.size == 2 * feed.size

  width = feed.size
  for x in 1..width - 1 {
    (food, coral) = (rows[2 * width + x], rows[3 * width + x])
    food_in = spread[x] * (mean_around(rows, 2 * width + x, 2 * width) - food)
    coral_in = 0.5 * spread[x] * (mean_around(rows, 3 * width + x, 2 * width) - coral)
    eaten = step_time * food * coral * coral
    grown = coral + coral_in + eaten - loss[x] * coral
    next[x] = food + food_in - eaten + feed[x] * (1.0 - food)
    next[width + x] = if grown < trace_of_coral { 0.0 } else { grown }
  }
}

// With these weights for the sides and the corners, ridges don't favor the grid's directions.
inline fn mean_around(rows: [F32], at: Int, stride: Int) -> F32 {
  (above, below) = (at - stride, at + stride)
  0.2 * (rows[above] + rows[below] + rows[at - 1] + rows[at + 1])
    + 0.05 * (rows[above - 1] + rows[above + 1] + rows[below - 1] + rows[below + 1])
}
