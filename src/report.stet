// Tells the artist what each zone asked for, and what it got.
import math { pi }
import ./design { Design }
import ./joint { Joint }
import ./lengths { Microns, millimeters }
import ./piece { GrownZone, Piece }
import ./stencil { Stencil }
import ./trials { Look, Trial }

// A width that's further than this from the wish, with its padding, is called a miss.
const tolerance_percent = 10

pub fn whole(wanted: Design, made: Piece, pixel: Microns, lists_trials: Bool) -> Text {
  // It starts with every zone's entry, in order.
  claim result.bytes.starts_with(
    entries(made, wanted.hidden, lists_trials).flat_map(entry => entry.text.bytes)
  )

  var text = ""
  for entry in entries(made, wanted.hidden, lists_trials) { text.add(entry.text) }
  text.add(stencil(made.stencil, pixel, wanted.speck))
  if wanted.joint is some(joint) { text.add("joined: {joined_piece(joint)}\n") }
  text
}

data Entry { line: Int, text: Text }

fn entries(made: Piece, hidden: [(Int, Look)], lists_trials: Bool) -> List<Entry> {
  // Each zone has one, whether it was grown or is hidden, and they're in the order of their lines.
  claim result.size == made.zones.size + hidden.size
  claim every grown in made.zones {
    result.has(Entry { line: grown.line, text: zone(grown, lists_trials) })
  }

  claim every i in 0..hidden.size {
    (line, wish) = hidden[i]
    result.has(Entry { line, text: hidden_zone(line, wish) })
  }

  claim every i in 1..result.size { result[i - 1].line <= result[i].line }

  shown = made.zones.map(grown => Entry { line: grown.line, text: zone(grown, lists_trials) })
  unseen = hidden.map(((line, wish)) => Entry { line, text: hidden_zone(line, wish) })
  (shown + unseen).sorted_by(entry => entry.line)
}

fn hidden_zone(line: Int, wish: Look) -> Text {
  heading(line, wish) + "missed: it's outside the outline, under later zones or too small to show\n"
}

fn heading(line: Int, wish: Look) -> Text {
  "line {line}, {wish.pattern.name}: asked for {length(wish.width)}, "
}

fn zone(grown: GrownZone, lists_trials: Bool) -> Text {
  // A width that was measured is told, however far it is from the wish.
  claim if grown.outcome is :measured(measured) {
    wish = grown.choice.wish
    padded = if grown.padded_wish == wish.width {
      ""
    } else {
      "padded to {length(grown.padded_wish)}, "
    }

    result.starts_with(
      "line {grown.line}, {wish.pattern.name}: asked for {length(wish.width)}, {padded}measured {length(measured)}"
    )
  }

  choice = grown.choice
  var text = heading(grown.line, choice.wish)
  if grown.padded_wish != choice.wish.width { text.add("padded to {length(grown.padded_wish)}, ") }
  text.add("{outcome(grown)}\n")
  for i, trial in choice.trials {
    if i != choice.chosen and not lists_trials { continue }

    label = if i == choice.chosen { "used" } else { "    " }
    text.add("  {label} trial {i + 1} of {choice.trials.size}: {describe(trial)}\n")
  }

  text
}

fn stencil(cut: Stencil, pixel: Microns, speck: Microns) -> Text {
  (width, height) = (cut.ridges.width, cut.ridges.height)
  "stencil: {length(width * pixel)} by {length(height * pixel)}, or {width} by {height} pixels\n"
    + "  cleaned away {cut.specks.with_noun("speck", "specks")} under {length(speck)}\n"
}

fn joined_piece(joint: Joint) -> Text {
  match joint {
    :cylinder(low, high) =>
      "a cylinder {in_mm((high.x - low.x) / pi)} across, and {in_mm(high.y - low.y)} tall"
    :tile(low, high) =>
      "a tile that repeats every {in_mm(high.x - low.x)} across and {in_mm(high.y - low.y)} down"
    :bowl(fan) => {
      // A full turn may be a little over, by rounding.
      turns = min((fan.to - fan.from) / 360.0, 1.0)
      (rim, foot) = (2.0 * fan.outer * turns, 2.0 * fan.inner * turns)
      height = (fan.outer - fan.inner) * (1.0 - turns * turns).sqrt()
      "a bowl {in_mm(rim)} across at one end, {in_mm(foot)} at the other, and {in_mm(height)} tall"
    }
  }
}

fn length(microns: Microns) -> Text { in_mm(millimeters(microns)) }

fn in_mm(size: F64) -> Text { "{size.to_fixed(2)} mm" }

fn outcome(grown: GrownZone) -> Text {
  match grown.outcome {
    :measured(width) => hit_or_miss(width, grown.padded_wish)
    :solid => "missed: it's solid ridge, with no grooves"
    :too_small => "missed: it's too small to measure"
    :no_ridges => "missed: no ridges are left to measure"
  }
}

fn hit_or_miss(measured: Microns, wished: Microns) -> Text {
  off = (measured - wished).abs()
  if off * 100 <= wished * tolerance_percent { return "measured {length(measured)}" }

  side = if measured < wished { "narrow" } else { "wide" }
  "measured {length(measured)}, missed: {length(off)} too {side}"
}

fn describe(trial: Trial) -> Text {
  chemistry = trial.chemistry
  grew = if trial.grown is some(look) {
    "{length(look.width)} {look.pattern.name}"
  } else {
    "nothing"
  }

  "feed {chemistry.feed}, kill {chemistry.kill}, spread {chemistry.spread.to_fixed(3)} grew {grew}"
}
