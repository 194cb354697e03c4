// Tells the artist what each zone asked for, and what it got.
import ./piece { GrownZone, Piece }
import ./sheet { millimeters }
import ./stencil { Stencil }
import ./trials { Microns, Trial }

// A width that's further than this from the wish is called a miss.
const tolerance_percent = 10

pub fn whole(made: Piece, pixel: Microns, speck: Microns, lists_trials: Bool) -> Text {
  // It starts with every zone, in order.
  claim result.bytes.starts_with(made.zones.flat_map(grown => zone(grown, lists_trials).bytes))

  var text = ""
  for grown in made.zones { text.add(zone(grown, lists_trials)) }
  text + stencil(made.stencil, pixel, speck)
}

fn zone(grown: GrownZone, lists_trials: Bool) -> Text {
  // A width that was measured is told, however far it is from the wish.
  claim if grown.is_visible and grown.measured is some(measured) {
    wish = grown.choice.wish
    result.starts_with(
      "line {grown.line}, {wish.pattern.name}: asked for {length(wish.width)}, measured {length(measured)}"
    )
  }

  choice = grown.choice
  var text = "line {grown.line}, {choice.wish.pattern.name}: "
  text.add("asked for {length(choice.wish.width)}, {outcome(grown)}\n")
  for i, trial in choice.trials {
    if i != choice.chosen and not lists_trials { continue }

    label = if i == choice.chosen { "used" } else { "    " }
    text.add("  {label} trial {i + 1} of {choice.trials.size}: {describe(trial)}\n")
  }

  text
}

fn stencil(cut: Stencil, pixel: Microns, speck: Microns) -> Text {
  (width, height) = (cut.ridges.width, cut.ridges.height)
  "stencil: {length(width * pixel)} by {length(height * pixel)}, or {width} by {height} pixels\n"
    + "  cleaned away {cut.specks.with_noun("speck", "specks")} under {length(speck)}\n"
}

fn length(microns: Microns) -> Text { "{millimeters(microns).to_fixed(2)} mm" }

fn outcome(grown: GrownZone) -> Text {
  if not grown.is_visible {
    return "missed: it's outside the outline or under later zones"
  }

  measured = grown.measured else return "missed: no ridges are left to measure"
  wished = grown.choice.wish.width
  off = (measured - wished).abs()
  if off * 100 <= wished * tolerance_percent { return "measured {length(measured)}" }

  side = if measured < wished { "narrow" } else { "wide" }
  "measured {length(measured)}, missed: {length(off)} too {side}"
}

fn describe(trial: Trial) -> Text {
  chemistry = trial.chemistry
  grew = if trial.grown is some(look) {
    "{length(look.width)} {look.pattern.name}"
  } else {
    "nothing"
  }

  "feed {chemistry.feed}, kill {chemistry.kill}, spread {chemistry.spread.to_fixed(3)} grew {grew}"
}
