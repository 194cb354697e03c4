// Reads a design file. README.md describes the format.
import vectors { vec2 }
import ./gauge { Pattern }
import ./hiding
import ./joint { Joining, Joint }
import ./lengths { Microns, from_millimeters, millimeters }
import ./parts
import ./sheet
import ./shape { Point, Shape }
import ./trials { Look }

// Later zones lie on top of earlier ones. `speck` is the diameter of the smallest allowed dot,
// and `pad` is how far each side of a ridge spreads. A zone that can't be seen counts toward none
// of these. All that's kept of it is its line and its wish, in `hidden`, for the report.
pub data Design {
  outline: Shape,
  joint: Joint?,
  zones: List<Zone>,
  narrowest_ridge: Microns,
  speck: Microns,
  pad: Microns,
  hidden: List<(Int, Look)>,
}

// `wish` is none for bare surface, and `area` is none for the whole outline.
pub data Zone { line: Int, wish: Look?, area: Shape? }

// The line and the wish of each zone that isn't bare. Other modules number zones in this order.
pub fn Design.wishes(self) -> List<(Int, Look)> {
  claim result.size == growing_count(@zones)
  claim every i, zone in @zones {
    if zone.wish is some(wish) { result[growing_count(@zones[..i])] == (zone.line, wish) }
  }

  @zones.filter_map(zone => zone.wish.map(wish => (zone.line, wish)))
}

pub spec fn growing_count(zones: [Zone]) -> Int { zones.count(zone => zone.wish is not none) }

pub spec fn has_bare_zone(zones: [Zone]) -> Bool {
  any zone in zones { zone.wish is none }
}

// `line` is none if the mistake is in the design as a whole.
pub data Mistake { line: Int?, message: Text }

// A mistake whose line isn't known yet.
data BadLine { message: Text }

// No length or coordinate is beyond a hundred meters, and no ridge is finer than a hair.
const max_millimeters = 100_000.0
const min_ridge_millimeters = 0.1

// In degrees, with room for the rounding of two decimals that are exactly 360 apart.
const full_turn = 360.0 + 1e-9

// Joined edges are at least this many of the widest ridges apart, give or take the rounding of
// decimals, in millimeters.
const min_ridges_between_seams = 4
const rounding = 1e-9

// What the lines have said so far. A zone's width waits for the `ridge` line, which may come later.
data Draft {
  outline: Shape? = none,
  join: JoinLine? = none,
  ridge: Microns? = none,
  speck: Microns? = none,
  pad: PadLine? = none,
  marks: List<Mark> = [],
}

data JoinLine { line: Int, joining: Joining }
data PadLine { line: Int, amount: Microns }
data Mark { line: Int, pattern: Pattern?, ridge: Microns?, area: Shape? }

pub fn parse(text: Str) -> Design {
  var draft = Draft {}
  for index, line in text.trim_prefix("\u{feff}").lines() {
    (statement, _) = line.cut('#')
    draft.read(statement.words().list(), index + 1) catch e {
      fail Mistake { line: index + 1, message: e.message }
    }
  }

  outline = draft.outline else fail Mistake { line: none, message: "there's no outline" }
  written = draft.marks.map(mark => finish_zone(mark, draft.ridge))
  var zones = List<Zone>(), hidden = List<(Int, Look)>()
  for i, shows in hiding.which_show(outline, written) {
    zone = written[i]
    if shows { zones.push(zone) } else if zone.wish is some(wish) { hidden.push((zone.line, wish)) }
  }

  widths = zones.filter_map(zone => zone.wish?.width)
  (some(narrowest_ridge), some(widest_ridge)) = (widths.min(), widths.max())
    else fail Mistake { line: none, message: why_nothing_grows(outline, hidden) }
  joint = draft.join.map(join => finish_joint(join, outline, widest_ridge))
  speck = draft.speck else narrowest_ridge / 2
  pad = draft.pad.map(each => finish_pad(each, narrowest_ridge)) else 0
  Design { outline, joint, zones: parts.redrawn(zones), narrowest_ridge, speck, pad, hidden }
}

fn finish_pad(pad: PadLine, narrowest_ridge: Microns) -> Microns {
  if 2 * pad.amount > narrowest_ridge {
    most = millimeters(narrowest_ridge / 2)
    fail Mistake {
      line: pad.line,
      message: "the padding can be at most half of the narrowest ridge, which allows {most} mm",
    }
  }

  pad.amount
}

fn finish_joint(join: JoinLine, outline: Shape, widest_ridge: Microns) -> Joint {
  joint = Joint.of(outline, join.joining) else fail Mistake {
    line: join.line,
    message: "`join sides` needs a rectangle or a fan as its outline, and `join all` a rectangle",
  }

  needed = F64(min_ridges_between_seams) * millimeters(widest_ridge)
  if joint.least_span() < needed - rounding {
    fail Mistake {
      line: join.line,
      message: "the joined edges are too close: they have to be {min_ridges_between_seams} ridge widths apart, which is {needed} mm",
    }
  }

  joint
}

fn why_nothing_grows(outline: Shape, hidden: [(Int, Look)]) -> Text {
  widest = hidden.map(((_, wish)) => wish.width).max()
    else return "nothing grows: add a line such as `maze everywhere`"
  if not hiding.has_room(outline, millimeters(sheet.pixel_for(widest))) { return sheet.no_room }

  "nothing grows: every maze and spots zone is outside the outline, under later zones or too small to show"
}

fn finish_zone(mark: Mark, usual_ridge: Microns?) -> Zone {
  pattern = mark.pattern else return Zone { line: mark.line, wish: none, area: mark.area }
  width = (mark.ridge else usual_ridge)
    else fail Mistake { line: mark.line, message: "no ridge width: add a line such as `ridge 3`" }
  Zone { line: mark.line, wish: Look { pattern, width }, area: mark.area }
}

fn Draft.read(edit self, words: [Str], line: Int) {
  keyword = words.first() else return
  rest = words[1..]
  if keyword == "outline" {
    set_once(edit @outline, read_shape(rest), keyword)
  } else if keyword == "join" {
    set_once(edit @join, JoinLine { line, joining: read_joining(rest) }, keyword)
  } else if keyword == "ridge" {
    set_once(edit @ridge, read_ridge(rest), keyword)
  } else if keyword == "speck" {
    [size] = rest else fail BadLine { message: "expected `speck SIZE`" }
    set_once(edit @speck, from_millimeters(read_length(size, 0.0)), keyword)
  } else if keyword == "pad" {
    set_once(edit @pad, PadLine { line, amount: read_pad(rest) }, keyword)
  } else if keyword == "bare" {
    if rest.has("ridge") { fail BadLine { message: "bare surface has no ridge width" } }
    @marks.push(Mark { line, pattern: none, ridge: none, area: read_area(rest) })
  } else if Pattern.from_name(keyword) is some(pattern) {
    end = rest.find("ridge") else rest.size
    ridge: Microns? = if end < rest.size { read_ridge(rest[end + 1..]) } else { none }
    @marks.push(Mark { line, pattern, ridge, area: read_area(rest[..end]) })
  } else {
    fail BadLine {
      message: "expected outline, join, ridge, speck, pad, maze, spots or bare, not `{keyword}`",
    }
  }
}

fn set_once<T>(edit setting: T?, take value: T, keyword: Str) {
  if setting is not none {
    fail BadLine { message: "there's already a line for `{keyword}`" }
  }

  setting = value
}

fn read_joining(words: [Str]) -> Joining {
  if words is [word] and Joining.from_name(word) is some(joining) { return joining }

  fail BadLine { message: "expected `join sides` or `join all`" }
}

fn read_ridge(words: [Str]) -> Microns {
  [width] = words else fail BadLine { message: "expected `ridge WIDTH`" }
  from_millimeters(read_length(width, min_ridge_millimeters))
}

fn read_pad(words: [Str]) -> Microns {
  if words is [word] and word.to_float() is some(amount) and 0.0 <= amount <= max_millimeters {
    return from_millimeters(amount)
  }

  fail BadLine { message: "expected `pad AMOUNT`, from 0 to half of the narrowest ridge" }
}

fn read_area(words: [Str]) -> Shape? {
  if words is ["everywhere"] { none } else { read_shape(words) }
}

table ShapeKind | usage: Str {
  rectangle     | "rectangle X,Y X,Y"
  circle        | "circle X,Y RADIUS"
  ring          | "ring X,Y INNER OUTER"
  fan           | "fan X,Y INNER OUTER FROM TO"
  polygon       | "polygon X,Y X,Y X,Y ..."
  curve         | "curve X,Y X,Y X,Y ..."
}

fn read_shape(words: [Str]) -> Shape {
  kind = ShapeKind.from_name(words.first() else "") else fail BadLine {
    message: "expected a shape: {ShapeKind.all.map(each => each.name).join(", ")}",
  }

  match (kind, words[1..]) {
    (:rectangle, [a, b]) => shape.rectangle(read_point(a), read_point(b))
    (:circle, [center, radius]) => shape.circle(read_point(center), read_length(radius, 0.0))
    (:ring, [center, inner, outer]) => {
      radii = read_radii(inner, outer)
      shape.ring(read_point(center), radii.0, radii.1)
    }
    (:fan, [center, inner, outer, from, to]) => {
      (radii, angles) = (read_radii(inner, outer), read_angles(from, to))
      shape.fan(read_point(center), radii.0, radii.1, angles.0, angles.1)
    }
    (:polygon, [_, _, _, ..]) => shape.polygon(words[1..].map(read_point))
    (:curve, [_, _, _, ..]) => shape.curve(words[1..].map(read_point))
    else => fail BadLine { message: "expected `{kind.usage}`" }
  }
}

fn read_radii(inner: Str, outer: Str) -> (F64, F64) {
  radii = (read_length(inner, 0.0), read_length(outer, 0.0))
  if radii.0 >= radii.1 {
    fail BadLine { message: "the inner radius has to be the smaller one" }
  }

  radii
}

fn read_angles(from: Str, to: Str) -> (F64, F64) {
  start = read_number(from, -360.0, 360.0)
  if to.to_float() is some(end) and 0.0 <= end - start <= full_turn { return (start, end) }

  fail BadLine { message: "expected an angle of {start}, or up to 360 more, not `{to}`" }
}

fn read_point(word: Str) -> Point {
  (x, some(y)) = word.cut(',')
    else fail BadLine { message: "expected a point such as `10,20`, not `{word}`" }

  vec2(read_length(x, -max_millimeters), read_length(y, -max_millimeters))
}

fn read_length(word: Str, least: F64) -> F64 { read_number(word, least, max_millimeters) }

fn read_number(word: Str, least: F64, most: F64) -> F64 {
  if word.to_float() is some(number) and least <= number <= most { return number }

  fail BadLine { message: "expected a number from {least} to {most}, not `{word}`" }
}
