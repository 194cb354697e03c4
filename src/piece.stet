// Takes a design through its trials and its growing, to a stencil that has been measured.
import ./blend
import ./chemistry { Chemistry }
import ./design { Design }
import ./develop
import ./dish
import ./gauge
import ./grid { Grid }
import ./lengths { Microns, microns }
import ./outcomes { Outcome }
import ./padding
import ./patches
import ./sheet { Sheet }
import ./stencil { Stencil }
import ./trials { Choice, Look }

pub data Piece { stencil: Stencil, zones: List<GrownZone> }

// `padded_wish` is the width that it should have on the stencil: its wish plus twice the padding.
pub data GrownZone { line: Int, choice: Choice, padded_wish: Microns, outcome: Outcome }

pub fn make(design: Design, sheet: Sheet, seed: Int) -> Piece {
  // Each wish has one zone, in order, whose trials were grown for that wish at this sheet's scale.
  claim result.zones.size == design.wishes().size
  claim every number, zone in result.zones {
    (line, wish) = design.wishes()[number]
    zone.line == line
      and zone.choice.wish == wish
      and zone.padded_wish == wish.width + 2 * design.pad
      and identical(zone.choice, trials.choose(wish, sheet.cell))
  }

  // The stencil is the one that grows from the trial that each zone names, once sizes of spots are
  // blended. Padding starts from that stencil, and only adds to it. Less than a pixel adds nothing.
  claim if succeeds {
    named = result.zones.map(zone => zone.choice.trials[zone.choice.chosen].chemistry)
    (width, height) = (sheet.places.width, sheet.places.height)
    scale = F64(sheet.pixel) / F64(sheet.cell)
    blended = blend.across_borders(sheet.floor(), named)
    coral = dish.grow(blended.floor, blended.chemistries, seed)
    ridges = develop.ridges(coral, blended.floor.seams, width, height, scale)
    unpadded = stencil.cut(ridges, sheet.places, sheet.smallest_patch, sheet.joined?.bridges)
    identical(result.stencil, pad(unpadded, design.pad, sheet))
      and (design.pad >= sheet.pixel or identical(result.stencil, unpadded))
      and stencil.keeps_ridges(result.stencil.ridges.cells, unpadded.ridges.cells)
  }

  // It lies square on the sheet, keeps to the zones and has no specks.
  claim result.stencil.ridges.width == sheet.places.width
  claim stencil.keeps_to_zones(result.stencil.ridges.cells, sheet.places.cells)
  claim patches.has_no_specks(result.stencil.ridges, sheet.smallest_patch, none)
  claim if result.stencil.ridges.cells.has(true) {
    patches.has_no_specks(result.stencil.ridges, sheet.smallest_patch, sheet.joined?.bridges)
  }

  // Each zone's width is measured on its own part of the finished stencil, hit or miss. If it has
  // none, the reason is true of its own pixels.
  claim every number, zone in result.zones {
    match gauge.width_of_zone(result.stencil.ridges, sheet.places, sheet.joined?.seams, number) {
      some(pixels) => zone.outcome == :measured(microns(pixels, F64(sheet.pixel)))
      none => outcomes.is_true_reason(
        zone.outcome, result.stencil.ridges.cells, sheet, number, zone.padded_wish,
      )
    }
  }

  wishes = design.wishes()
  choices = choose_each(wishes, sheet.cell)

  ridges = grow_ridges(sheet, choices.map(choice => choice.trial().chemistry), seed)
  unpadded = stencil.cut(ridges, sheet.places, sheet.smallest_patch, sheet.joined?.bridges)
  cut = pad(unpadded, design.pad, sheet)

  padded_wishes: List<Microns> = wishes.map(((_, wish)) => wish.width + 2 * design.pad)
  found = outcomes.of_zones(cut.ridges, sheet, padded_wishes)
  zones = List.filled_by(wishes.size, number => GrownZone {
    line: wishes[number].0,
    choice: choices[number],
    padded_wish: padded_wishes[number],
    outcome: found[number],
  })

  // The trials that the zones name are the ones that were grown.
  prove identical(
    zones.map(zone => zone.choice.trials[zone.choice.chosen].chemistry),
    choices.map(choice => choice.trial().chemistry),
  )

  Piece { stencil: cut, zones }
}

fn grow_ridges(sheet: Sheet, chemistries: [Chemistry], seed: Int) -> Grid<Bool> {
  (width, height) = (sheet.places.width, sheet.places.height)
  scale = F64(sheet.pixel) / F64(sheet.cell)
  blended = blend.across_borders(sheet.floor(), chemistries)
  coral = dish.grow(blended.floor, blended.chemistries, seed)
  develop.ridges(coral, blended.floor.seams, width, height, scale)
}

fn pad(take unpadded: Stencil, amount: Microns, sheet: Sheet) -> Stencil {
  // Padding only adds to a stencil that was cut for this sheet.
  claim if stencil.keeps_to_zones(old unpadded.ridges.cells, sheet.places.cells) {
    stencil.keeps_ridges(result.ridges.cells, old unpadded.ridges.cells)
  }

  if amount < sheet.pixel { return unpadded }

  ridges = padding.spread(unpadded.ridges, F64(amount) / F64(sheet.pixel), sheet.joined?.seams)
  unpadded.recut(ridges, sheet.places, sheet.smallest_patch, sheet.joined?.bridges)
}

// Zones with the same wish share their trials.
fn choose_each(wishes: [(Int, Look)], cell: Microns) -> List<Choice> {
  claim result.size == wishes.size
  claim every i, choice in result {
    choice.wish == wishes[i].1 and identical(choice, trials.choose(wishes[i].1, cell))
  }

  var choices = List<Choice>()
  for (_, wish) in wishes {
    choices.push(choices.first_where(choice => choice.wish == wish) else trials.choose(wish, cell))
  }

  choices
}
