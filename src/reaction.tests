import random

test "a step over several bands matches the model's equations, at each cell's own rates" {
  size = 150
  var rng = random.new(5)
  amounts = List.filled_by(2 * size * size, _ => F32(rng.float()))
  rates = Rates {
    step_time: 0.5,
    feed: List.filled_by(size * size, _ => F32(0.04 * rng.float())),
    loss: List.filled_by(size * size, _ => F32(0.1 * rng.float())),
    spread: List.filled_by(size * size, _ => F32(rng.float())),
  }

  before = Amounts { width: size, values: amounts }
  var after = copy before
  step(before, rates, edit after)
  next = after.values
  for y in 1..size - 1 {
    for x in 1..size - 1 {
      var flow = [0.0, 0.0]
      for dy in -1..=1 {
        for dx in -1..=1 {
          weight = [-1.0, 0.2, 0.05][dx.abs() + dy.abs()]
          for k in 0..2 {
            flow[k] += weight * amounts[(2 * (y + dy) + k) * size + x + dx]
          }
        }
      }

      (food_at, coral_at) = (2 * y * size + x, (2 * y + 1) * size + x)
      (food, coral) = (F64(amounts[food_at]), F64(amounts[coral_at]))
      at = y * size + x
      (feed, loss, spread) = (F64(rates.feed[at]), F64(rates.loss[at]), F64(rates.spread[at]))
      eaten = 0.5 * food * coral * coral
      expect (food + spread * flow[0] - eaten + feed * (1.0 - food) - next[food_at]).abs() < 1e-5
      expect (coral + spread / 2.0 * flow[1] + eaten - loss * coral - next[coral_at]).abs() < 1e-5
    }
  }
}
