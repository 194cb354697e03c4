// Finds the chemistry for a wish, by growing small patches and measuring them.
import parallel
import ./chemistry { Chemistry, max_spread, spread_for_width }
import ./develop
import ./dish
import ./floor { Floor, Plan }
import ./gauge { Pattern }
import ./grid { Grid }
import ./lengths { Microns, microns }
import ./sheet { Place }

// What an artist asks for, or what a trial grew.
pub data Look { pattern: Pattern, width: Microns }

// `grown` is none if the coral died out.
pub data Trial { chemistry: Chemistry, grown: Look? }

// The trials that were grown for a wish, and the position of the one to use.
pub type Choice {
  pub readonly wish: Look,
  pub readonly trials: List<Trial>,
  pub readonly chosen: Size,
} where chosen < trials.size
  claim every other in @trials { not is_closer(other, @trials[@chosen], @wish) }

pub fn Choice.among(take trials: List<Trial>, wish: Look) -> Choice {
  require trials.size > 0

  Choice { wish, chosen: closest(trials, wish), trials }
}

pub fn Choice.trial(self) -> Trial {
  claim @trials.any(each => identical(each, result))
  claim every other in @trials { not is_closer(other, result, @wish) }

  @trials[@chosen]
}

// Adjusting stops once a trial is within this many percent of the wish, or after the last round.
const close_enough_percent = 1
const max_rounds = 5

// A trial patch is this many ridge widths across. A border of two isn't measured, because a ridge
// along a wall has a width of its own.
const patch_widths = 16.0
const border_share = 2.0 / patch_widths

const pixels_per_cell = 4

// Trials don't use the design's seed, so trying another seed doesn't change the chemistry.
const trial_seed = 1

// Feed and kill rates that are known to grow each pattern. Each has a character of its own.
fn recipes(pattern: Pattern, spread: F64) -> List<Chemistry> {
  rates = match pattern {
    :maze => [(0.033, 0.058), (0.037, 0.06), (0.042, 0.0615)]
    :spots => [(0.028, 0.061), (0.031, 0.0625), (0.034, 0.0635)]
  }

  wall_food = match pattern {
    :maze => 1.0
    :spots => 0.5
  }

  rates.map(((feed, kill)) => Chemistry { pattern, feed, kill, spread, wall_food })
}

// `cell` is the side of one of the dish's cells.
pub fn choose(wish: Look, cell: Microns) -> Choice {
  // The choice is for this wish, and is made among all the trials that were grown.
  claim result.wish == wish and identical(result.trials, run(wish, cell))

  Choice.among(run(wish, cell), wish)
}

// Tries each recipe, and then adjusts each one's spread by how far it missed, until one is close
// enough or none can be adjusted.
fn run(wish: Look, cell: Microns) -> List<Trial> {
  require cell > 0
  claim result.size > 0

  // What's recorded of a trial is what its own chemistry grew.
  claim every trial in result { identical(trial, grow_patch(trial.chemistry, cell)) }

  first_guess = min(spread_for_width(F64(wish.width) / F64(cell)), max_spread)
  var candidates = recipes(wish.pattern, first_guess), trials = List<Trial>()
  for _ in 0..max_rounds {
    round = parallel.map(candidates, chemistry => grow_patch(chemistry, cell))
    trials.extend(round)
    if round.any(trial => is_close_enough(trial, wish)) { break }

    candidates = round.filter_map(trial => adjusted(trial, wish))
  }

  trials
}

// Returns the position of the trial that came closest to the wish.
fn closest(trials: [Trial], wish: Look) -> Size {
  require trials.size > 0
  claim result < trials.size
  claim every other in trials { not is_closer(other, trials[result], wish) }
  claim every earlier in 0..result { is_closer(trials[result], trials[earlier], wish) }

  // If any trial granted the wish exactly, the artist gets one that did.
  claim if trials.any(trial => trial.grown == wish) { trials[result].grown == wish }

  trials.find_min_by(trial => miss(trial, wish)) else panic("there's a trial")
}

// Anything beats nothing, the right pattern beats the wrong one, and then the nearer width wins.
spec fn is_closer(trial: Trial, other: Trial, wish: Look) -> Bool {
  this = trial.grown else return false
  that = other.grown else return true
  if (this.pattern == wish.pattern) != (that.pattern == wish.pattern) {
    return this.pattern == wish.pattern
  }

  (this.width - wish.width).abs() < (that.width - wish.width).abs()
}

// Ranks a trial, first by the kind of its miss and then by the size.
fn miss(trial: Trial, wish: Look) -> (Int, Int) {
  grown = trial.grown else return (2, 0)
  (Int(grown.pattern != wish.pattern), (grown.width - wish.width).abs())
}

fn is_close_enough(trial: Trial, wish: Look) -> Bool {
  (kind, size) = miss(trial, wish)
  kind == 0 and size * 100 <= wish.width * close_enough_percent
}

// Returns none if there's nothing to go by, or if the spread is already as large as it can be.
fn adjusted(trial: Trial, wish: Look) -> Chemistry? {
  grown = try trial.grown
  ratio = F64(wish.width) / F64(grown.width)
  spread = min(trial.chemistry.spread * ratio * ratio, max_spread)
  if spread == trial.chemistry.spread { return none }

  Chemistry { ..trial.chemistry, spread }
}

fn grow_patch(chemistry: Chemistry, cell: Microns) -> Trial {
  side = (patch_widths * chemistry.nominal_width()).to_int() else panic("a spread is finite")
  plan: Plan = Grid.filled_by(side, side, (x, y) => {
    if 0 < x < side - 1 and 0 < y < side - 1 { u32(0) } else { none }
  })

  pixels = side * pixels_per_cell
  coral = dish.grow(Floor { plan }, [chemistry], trial_seed)
  ridges = develop.ridges(coral, none, pixels, pixels, 1.0 / F64(pixels_per_cell))
  border = border_share * F64(pixels)
  places: Grid<Place> = Grid.filled_by(pixels, pixels, (x, y) => {
    if F64(min(x, y)) >= border and F64(pixels - max(x, y)) > border { :zone(0) } else { :bare }
  })

  grown = gauge.widths(ridges, places, 1)[0].map(width => Look {
    pattern: gauge.pattern(ridges, width),
    width: microns(width, F64(cell) / F64(pixels_per_cell)),
  })

  Trial { chemistry, grown }
}
