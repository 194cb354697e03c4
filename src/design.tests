fn mistake_in(text: Str) -> Text {
  _ = parse(text) catch e { return "{e.line else 0}: {e.message}" }
  "none"
}

test "zones keep their order, and take the usual ridge width unless they give their own" {
  design = parse("""
    outline rectangle 0,-5 100,80  # a tile

    maze everywhere
    spots circle 50,40 20 ridge 2.5
    bare polygon 0,0 10,0 0,-10.5
    ridge 4
    """)
  corner = shape.polygon([vec2(0.0, 0.0), vec2(10.0, 0.0), vec2(0.0, -10.5)])
  expect design.outline.bounds() == (vec2(0.0, -5.0), vec2(100.0, 80.0))
  expect design.zones.map(zone => zone.line) == [3, 4, 5]
  expect design.zones.map(zone => zone.wish)
    == [Look { pattern: :maze, width: 4000 }, Look { pattern: :spots, width: 2500 }, none]
  expect design.zones[0].area is none
  expect design.zones[2].area?.bounds() == corner.bounds()
  expect design.narrowest_ridge == 2500
}

test "the speck size is half the narrowest ridge, unless it's given" {
  expect parse("outline circle 0,0 9\nmaze everywhere ridge 3").speck == 1500
  expect parse("outline circle 0,0 9\nmaze everywhere ridge 3\nspeck 0.8").speck == 800
}

test "a file from Windows is read" {
  expect mistake_in("\u{feff}outline ring 0,0 4 9\r\nspots fan 0,0 0 9 -30 30 ridge 3\r\n")
    == "none"
}

test "each mistake is explained" {
  expect mistake_in("") == "0: there's no outline"
  expect mistake_in("outline circle 0,0 9\nbare everywhere").starts_with("0: nothing grows")
  expect mistake_in("outline circle 0,0 9\nmaze everywhere").starts_with("2: no ridge width")
  expect mistake_in("ridge 3\nridge 4") == "2: there's already a line for `ridge`"
  expect mistake_in("ridge 3 mm") == "1: expected `ridge WIDTH`"
  expect mistake_in("mazes everywhere").ends_with("not `mazes`")
  expect mistake_in("maze").starts_with("1: expected a shape: rectangle, circle")
  expect mistake_in("maze curve 0,0 1,1") == "1: expected `curve X,Y X,Y X,Y ...`"
  expect mistake_in("maze circle 5 5") == "1: expected a point such as `10,20`, not `5`"
  expect mistake_in("maze ring 0,0 9 4") == "1: the inner radius has to be the smaller one"
  expect mistake_in("maze fan 0,0 4 9 90 30")
    == "1: expected an angle of 90, or up to 360 more, not `30`"
  expect mistake_in("bare everywhere ridge 2") == "1: bare surface has no ridge width"
}

test "a width that isn't a sensible number is refused" {
  word = each("0", "-3", "nan", "inf", "1e300", "3mm", "2,5")
  expect mistake_in("ridge {word}") == "1: expected a number from 0.1 to 100000, not `{word}`"
}

test "a damaged design is read or refused, and never panics" (position: u8, new_text: Text) {
  text = "outline fan 0,0 4 90 -30 30\nridge 3\nspeck 1\nspots curve 0,0 9,0 5,5 ridge 2"
  at = Int(position) % text.size
  _ = mistake_in("{text[..at]}{new_text}{text[at + 1..]}")
}

test "a fan may go all the way around from an angle with decimals" {
  expect mistake_in("outline fan 0,0 10 30 -127.98 232.02\nmaze everywhere ridge 3") == "none"
}

test "from any start, a fan may sweep from nothing to a full turn, and no further" {
  for start in -36_000..=36_000 by 7 {
    for sweep in [-1, 0, 36_000, 36_001] {
      (from, to) = ((F64(start) / 100.0).to_fixed(2), (F64(start + sweep) / 100.0).to_fixed(2))
      var is_accepted = true
      _ = read_angles(from, to) catch _ { is_accepted = false }
      expect (from, to, is_accepted) == (from, to, 0 <= sweep <= 36_000)
    }
  }
}

test "a `join` line may be anywhere, but only once, and with no other words" {
  tile = "outline rectangle 30,20 0,0\nmaze everywhere ridge 3\n"
  (low, high) = (vec2(0.0, 0.0), vec2(30.0, 20.0))
  expect parse(tile).joint is none
  expect parse("join all\n{tile}").joint == :tile(low, high)
  expect parse("{tile}join sides  # a mug").joint == :cylinder(low, high)
  expect mistake_in("join sides\n{tile}join {each("sides", "all")}")
    == "4: there's already a line for `join`"
  expect mistake_in("{tile}join {each("", "top", "sides all", "all 2")}")
    == "3: expected `join sides` or `join all`"
}

test "only a rectangle or a fan's sides can be joined" {
  (outline, joining) = each(
    ("fan 0,0 70 170 -60 60", "all"),
    ("polygon 0,0 60,0 60,60 0,60", "sides"),
    ("ring 0,0 70 170", "sides"),
    ("circle 0,0 70", "all"),
    ("curve 0,0 60,0 60,60", "sides"),
  )
  expect mistake_in("outline {outline}\njoin {joining}\nridge 3\nmaze everywhere")
    == "2: `join sides` needs a rectangle or a fan as its outline, and `join all` a rectangle"
}

test "joined edges are four of the widest ridges that show apart, or more" {
  zones = "maze everywhere ridge 3\nspots circle 9,9 90 ridge 9\nmaze circle 9,9 99 ridge 5"
  too_close =
    "2: the joined edges are too close: they have to be 4 ridge widths apart, which is 20 mm"
  for (outline, joining, expected) in [
    ("rectangle 0,0 100,19.9", "all", too_close),
    ("rectangle 0,0 19.9999,100", "all", too_close),
    ("rectangle 0,0 19.9,100", "sides", too_close),
    ("rectangle 0,0 100,19.9", "sides", "none"),
    ("rectangle 12.3,12.3 32.3,32.3", "all", "none"),
    ("fan 0,0 19.09 100 -30 30", "sides", too_close),
    ("fan 0,0 19.1 100 -30 30", "sides", "none"),
    ("fan 0,0 0 100 0 360", "sides", too_close),
  ] {
    expect (outline, mistake_in("outline {outline}\njoin {joining}\n{zones}"))
      == (outline, expected)
  }
}

test "a `pad` line may be anywhere, but only once, and is read to the nearest thousandth" {
  coaster = "outline circle 0,0 9\nmaze everywhere ridge 3\n"
  expect parse(coaster).pad == 0
  expect parse("pad 0.3\n{coaster}").pad == 300
  expect ["0", "0.0004", "0.0006", "1.001"].map(amount => parse("{coaster}pad {amount}").pad)
    == [0, 0, 1, 1001]
  expect mistake_in("pad 0\n{coaster}pad {each("0", "0.3")}")
    == "4: there's already a line for `pad`"
}

test "a `pad` takes one number that's zero or more" {
  rest = each("", "-0.2", "-0.0001", "nan", "inf", "1e300", "0.3mm", "0.3 mm", "0.1 0.2", "0,3")
  expect mistake_in("ridge 3\npad {rest}")
    == "2: expected `pad AMOUNT`, from 0 to half of the narrowest ridge"
}

test "padding is at most half of the narrowest ridge that shows" {
  zones = "outline circle 0,0 30\nmaze everywhere ridge 9\nmaze circle 99,0 5 ridge 0.2"
  for (ridge, most, too_much) in [
    ("2", "1", "1.001"),
    ("2.001", "1", "1.0006"),
    ("0.7", "0.35", "0.351"),
    ("20", "4.5", "100000"),
  ] {
    text = "{zones}\nspots circle 0,0 9 ridge {ridge}\npad"
    expect mistake_in("{text} {most}") == "none"
    expect mistake_in("{text} {too_much}")
      == "5: the padding can be at most half of the narrowest ridge, which allows {most} mm"
  }

  expect parse("{zones}\npad 4.5004").pad == 4500
}
