// Repairs a dish that has grown. Each repair returns the cells where it did something, and the dish
// then has to grow on.
import ./amounts { Amounts }
import ./chemistry { Chemistry }
import ./flaws { Flaws }
import ./floor { Floor }
import ./rooms
import ./sowing { plant_late, seed_radius, seed_spacing }

// A room is empty if none of its cells has more coral than this.
const living_coral: F32 = 0.01

// In spot widths from a worm's head. A spot reaches 0.5, so this spares a whole one with some of
// the thin coral around it. It's under the area of two spots, so what's left is no longer a worm.
const spared_radius = 0.7

// In spot widths from a worm. The thin coral along its sides goes too, or it would grow back.
const cleared_radius = 0.3

// Plants a seed in each room that got none, or whose seeds died. Rooms with floor that's a ridge's
// width from the walls go first, and then any that are narrower.
pub fn sow_empty_rooms(
  edit amounts: Amounts,
  floor: Floor,
  chemistries: [Chemistry],
) -> List<Size> {
  var seeds = List<Size>()
  for clearance in [1.0, 0.0] {
    clearances = chemistries.map(each => clearance * each.nominal_width())
    middles = rooms.empty_middles(floor, clearances, cell => amounts.coral_at(cell) > living_coral)
    for middle in middles {
      width = chemistry_at(floor, chemistries, middle).nominal_width()
      plant_late(edit amounts, floor, middle, seed_radius * width)
    }

    seeds.extend(middles)
  }

  seeds
}

// Sows each bald patch, and cuts each worm back to a spot.
pub fn mend_flaws(edit amounts: Amounts, floor: Floor, chemistries: [Chemistry]) -> List<Size> {
  flaws = Flaws.find(floor, chemistries, amounts.coral())
  var centers = sow_bald_patches(edit amounts, floor, chemistries, flaws.bald_cells)
  for worm in flaws.worms {
    centers.push(cut_back(edit amounts, floor, chemistries, worm))
  }

  centers
}

fn sow_bald_patches(
  edit amounts: Amounts,
  floor: Floor,
  chemistries: [Chemistry],
  bald_cells: [Size],
) -> List<Size> {
  var seeds = List<Size>(), is_near_a_seed = List.filled(floor.plan.cells.size, false)
  for center in bald_cells {
    if is_near_a_seed[center] { continue }

    // There's room for a large seed, and a small one can fade away before it takes.
    width = chemistry_at(floor, chemistries, center).nominal_width()
    plant_late(edit amounts, floor, center, 1.5 * seed_radius * width)
    seeds.push(center)
    floor.each_near(center, seed_spacing * width, cell => { is_near_a_seed[cell] = true })
  }

  seeds
}

// Keeps only the worm's head, which is its thickest part, and returns the center of that.
fn cut_back(edit amounts: Amounts, floor: Floor, chemistries: [Chemistry], worm: [Size]) -> Size {
  head = worm.max_by(cell => amounts.coral_at(cell)) else panic("a worm has a cell")
  var spared = Set<Size>()
  floor.each_near(head, spared_radius * chemistry_at(floor, chemistries, head).width(), cell => {
    _ = spared.add(cell)
  })

  for center in worm {
    radius = cleared_radius * chemistry_at(floor, chemistries, center).width()
    floor.each_near(center, radius, cell => {
      if not spared.has(cell) { amounts.set_coral(cell, 0.0) }
    })
  }

  head
}

fn chemistry_at(floor: Floor, chemistries: [Chemistry], cell: Size) -> Chemistry {
  chemistries[floor.plan.cells[cell] else panic("nothing grows on a wall")]
}
