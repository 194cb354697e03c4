// Two chemicals that spread and react, by the Gray-Scott model. Food is fed in everywhere, and
// coral eats it to make more coral. Ridges form where the coral is thick.
import ./amounts { Amounts, without_trace }
import ./chemistry { Chemistry }
import ./floor { Plan, Stitch }

// How many cells one core takes at a time.
const cells_per_band = 16_384

// Each cell's rates for one step, which lasts for `step_time`. A wall's are all 0, so it never
// changes.
pub type Rates { step_time: F64, feed: List<F32>, loss: List<F32>, spread: List<F32> }

pub fn Rates.of(plan: Plan, chemistries: [Chemistry]) -> Rates {
  step_time = longest_step(chemistries)
  Rates {
    step_time,
    feed: rate_per_cell(plan, chemistries, each => each.feed * step_time),
    loss: rate_per_cell(plan, chemistries, each => (each.feed + each.kill) * step_time),
    spread: rate_per_cell(plan, chemistries, each => each.spread * step_time),
  }
}

fn rate_per_cell(plan: Plan, chemistries: [Chemistry], rate: fn(Chemistry) -> F64) -> List<F32> {
  plan.cells.map(cell => if cell is some(zone) { F32(rate(chemistries[zone])) } else { F32(0) })
}

// A longer step than this would overshoot, and the amounts would blow up.
pub fn longest_step(chemistries: [Chemistry]) -> F64 {
  1.0 / max(chemistries.max_by(each => each.spread)?.spread else 1.0, 1.0)
}

pub spec fn follows_plan(
  rates: Rates,
  plan: Plan,
  chemistries: [Chemistry],
  step_time: F64,
) -> Bool {
  every i, cell in plan.cells {
    found = (rates.feed.get(i), rates.loss.get(i), rates.spread.get(i))
    found is (some(feed), some(loss), some(spread)) and match cell {
      none => feed == 0.0 and loss == 0.0 and spread == 0.0
      some(zone) => chemistries.get(zone) is some(own)
        and identical(feed, F32(own.feed * step_time))
        and identical(loss, F32((own.feed + own.kill) * step_time))
        and identical(spread, F32(own.spread * step_time))
    }
  }
}

pub fn advance(edit amounts: Amounts, rates: Rates, fringe: [Stitch], time: F64) {
  steps = (time / rates.step_time).to_int() else panic("a spread is a finite number")
  var next = copy amounts
  for _ in 0..steps {
    step(amounts, rates, edit next)
    next.sew(fringe)
    swap(edit amounts, edit next)
  }
}

// The outermost cells are left as they are in `next`.
pub fn step(amounts: Amounts, rates: Rates, edit next: Amounts) {
  (width, height, stride) = (amounts.width, amounts.height(), 2 * amounts.width)
  next.values.parallel_chunks(cells_per_band.ceil_div(width) * stride, (start, edit band) => {
    for at in 0..band.size by stride {
      y = (start + at) / stride
      if y == 0 or y == height - 1 { continue }

      (from, to) = (y * width, (y + 1) * width)
      step_row(
        amounts.values[(y - 1) * stride..(y + 2) * stride],
        rates.feed[from..to],
        rates.loss[from..to],
        rates.spread[from..to],
        F32(rates.step_time),
        edit band[at..at + stride],
      )
    }
  })
}

// `rows` has the food and the coral of the row above, of this row and of the row below.
simd fn step_row(
  rows: [F32],
  feed: [F32],
  loss: [F32],
  spread: [F32],
  step_time: F32,
  edit next: [F32],
) {
  require loss.size == feed.size, spread.size == feed.size
  require rows.size == 6 * feed.size, next.size == 2 * feed.size

  width = feed.size
  for x in 1..width - 1 {
    (food, coral) = (rows[2 * width + x], rows[3 * width + x])
    food_in = spread[x] * (mean_around(rows, 2 * width + x, 2 * width) - food)
    coral_in = 0.5 * spread[x] * (mean_around(rows, 3 * width + x, 2 * width) - coral)
    eaten = step_time * food * coral * coral
    grown = coral + coral_in + eaten - loss[x] * coral
    next[x] = food + food_in - eaten + feed[x] * (1.0 - food)
    next[width + x] = without_trace(grown)
  }
}

// With these weights for the sides and the corners, ridges don't favor the grid's directions.
inline fn mean_around(rows: [F32], at: Int, stride: Int) -> F32 {
  (above, below) = (at - stride, at + stride)
  0.2 * (rows[above] + rows[below] + rows[at - 1] + rows[at + 1])
    + 0.05 * (rows[above - 1] + rows[above + 1] + rows[below - 1] + rows[below + 1])
}
