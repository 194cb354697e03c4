fn sheet_of(text: Str) -> Sheet { lay_out(design.parse(text)) }

test "later zones lie on top, unmarked surface is bare, and no zone leaves the outline" {
  sheet = sheet_of("""
    outline rectangle 0,0 40,20
    ridge 2
    maze rectangle -99,-99 30,99
    bare circle 10,10 5
    spots circle 10,10 2
    """)
  expect (sheet.pixel, sheet.places.width, sheet.places.height) == (100, 440, 240)
  along_the_middle = [-1, 2, 6, 10, 20, 35, 41].map(x => sheet.places.at((x + 2) * 10, 120))
  expect along_the_middle == [:outside, :zone(0), :bare, :zone(1), :zone(0), :bare, :outside]
  expect [-1, 2, 6, 10, 35].map(x => sheet.plan.at((x + 2) * 3, 36)) == [none, 0, none, 1, none]
}

test "a slit in the outline that's thinner than a pixel is still outside" {
  sheet = sheet_of("""
    outline polygon 0,0 5,0 5,8 5.01,8 5.01,0 10,0 10,10 0,10
    maze everywhere ridge 2
    """)
  expect sheet.places.at(70, 60) == :outside and sheet.places.at(70, 110) == :zone(0)
}

test "a speck is sized by the area of a dot" {
  // A dot that's 15 pixels across has an area of 176.7.
  expect sheet_of("outline circle 0,0 9\nmaze everywhere ridge 2\nspeck 1.5").smallest_patch == 178
}

test "a design that can't be drawn is refused" {
  text = each(
    "outline circle 0,0 100000\nmaze everywhere ridge 0.1",
    "outline circle 0,0 9\nmaze everywhere ridge 100000",
    "outline circle 0,0 9\nmaze everywhere ridge 2\nspeck 100000",
    "outline circle 0,0 0\nmaze everywhere ridge 2",
    "outline polygon 0,0 5,5 9,9\nmaze everywhere ridge 2",
  )
  expect sheet_of(text) fails Mistake { line: none, .. }
}
