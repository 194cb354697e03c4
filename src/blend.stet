// Eases one size of spots into the next. Where their settings meet in a step, one side feeds the
// other, and the spots along the border run together into a ridge.
import ./chemistry { Chemistry, has_two_sizes_of_spots }
import ./distances
import ./floor { Floor, Plan }

// The zones' chemistries come first, and then one for each cell that's blended.
pub data Blend { floor: Floor, chemistries: List<Chemistry> }

// A size has a say in the cells that are less than this many of the larger spots from it.
const reach_in_spots = 2.0

// A path this short crosses two seams at most, and has few bends.
const rounds = 3

pub fn across_borders(floor: Floor, chemistries: [Chemistry]) -> Blend {
  // A cell keeps its zone's chemistry, unless it grows spots and is near spots of another size.
  claim result.floor.plan.cells.size == floor.plan.cells.size
  claim identical(result.floor.seams, floor.seams) and identical(result.floor.fringe, floor.fringe)
  claim every number, own in chemistries {
    result.chemistries.get(number) is some(kept) and identical(kept, own)
  }

  claim if every size in sizes_of_spots(chemistries) {
    distances_to(size, floor, chemistries) returns _
  } {
    every cell, zone in floor.plan.cells {
      result.floor.plan.cells[cell] == zone or any other in sizes_of_spots(chemistries) {
        is_near(zone, chemistries, other, distances_to(other, floor, chemistries).get(cell))
      }
    }
  }

  var blend = Blend { floor, chemistries }
  if not has_two_sizes_of_spots(chemistries) { return blend }

  sizes = sizes_of_spots(chemistries)
  var mixes = List<Mix?>.filled(floor.plan.cells.size, none)
  for other in sizes {
    invariant every cell, mix in mixes {
      mix is none or any size in sizes {
        is_near(
          floor.plan.cells[cell],
          chemistries,
          size,
          distances_to(size, floor, chemistries).get(cell),
        )
      }
    }

    mix_in(edit mixes, other, distances_to(other, floor, chemistries), floor.plan, chemistries)
  }

  for cell, mix in mixes {
    if mix is some(found) {
      blend.floor.plan.cells[cell] = u32(blend.chemistries.size)
      blend.chemistries.push(found.mean())
    }
  }

  blend
}

// Gives one size its say in the cells of other sizes that are near it.
fn mix_in(
  edit mixes: [Mix?],
  other: Chemistry,
  distances: [F64],
  plan: Plan,
  chemistries: [Chemistry],
) {
  require other.pattern is :spots, mixes.size == plan.cells.size
  claim every cell, was in old mixes {
    identical(mixes[cell], was)
      or is_near(plan.cells[cell], chemistries, other, distances.get(cell))
  }

  for cell, distance in distances {
    own = chemistries[plan.cells[cell] else continue]
    if own.pattern is :spots and other != own and distance < reach(own, other) {
      // Between two sizes, this makes the other's share fall in a straight line from a half to 0.
      weight = (reach(own, other) - distance) / (reach(own, other) + distance)
      mixes[cell] = (mixes[cell] else Mix.of(own)).plus(other, weight)
    }
  }
}

// Whether a cell grows spots, and `other` is another size that's within two of the larger spots.
spec fn is_near(zone: u32?, chemistries: [Chemistry], other: Chemistry, distance: F64?) -> Bool {
  number = zone else return false
  own = chemistries.get(number) else return false
  own.pattern is :spots
    and other.pattern is :spots
    and other != own
    and distance is some(cells)
    and cells < 2.0 * max(own.width(), other.width())
}

// They're in an order of their own, so that no sum's rounding depends on how the zones are listed.
fn sizes_of_spots(chemistries: [Chemistry]) -> List<Chemistry> {
  var sizes =
    chemistries.filter(each => each.pattern is :spots).sorted_by(each => (each.spread, each.feed))
  sizes.dedup()
  sizes
}

// How far each cell is from one size of spots, by a path that keeps to spots. So a bare line or a
// maze keeps two sizes apart.
fn distances_to(size: Chemistry, floor: Floor, chemistries: [Chemistry]) -> List<F64> {
  distances.spread_out(
    floor,
    rounds,
    cell => if floor.plan.cells[cell] is some(zone) and chemistries[zone] == size {
      0.0
    } else {
      F64.infinity()
    },
    zone => chemistries[zone].pattern is :spots,
  )
}

fn reach(a: Chemistry, b: Chemistry) -> F64 { reach_in_spots * max(a.width(), b.width()) }

// Weighted totals of settings. A spread counts by its square root, as a spot's width does.
data Mix { own: Chemistry, weight: F64, feed: F64, kill: F64, root: F64 }

fn Mix.of(own: Chemistry) -> Mix {
  Mix { own, weight: 1.0, feed: own.feed, kill: own.kill, root: own.spread.sqrt() }
}

fn Mix.plus(self, other: Chemistry, weight: F64) -> Mix {
  Mix {
    own: @own,
    weight: @weight + weight,
    feed: @feed + weight * other.feed,
    kill: @kill + weight * other.kill,
    root: @root + weight * other.spread.sqrt(),
  }
}

fn Mix.mean(self) -> Chemistry {
  Chemistry {
    ..@own,
    feed: @feed / @weight,
    kill: @kill / @weight,
    spread: (@root / @weight).powi(2),
  }
}
