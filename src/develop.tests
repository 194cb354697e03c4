import ./dish
import ./joined { awkward }
import ./samples { joined_maze, maze }

test "coral crosses a seam, and is the same on both sides of it" {
  set_time_limit(120s)
  outline = awkward[each(0..awkward.size)]
  laid_out = joined_maze(outline)
  floor = laid_out.floor()
  seams = floor.seams else panic("it grows at the seam")
  coral = dish.grow(floor, [maze], 1)
  var on_ridges = 0
  for step in 0..100 {
    [first, last] = [1e-6, 1.0 - 1e-6].map(around => {
      point = outline.point_at(around, (F64(step) + 0.5) / 100.0) - laid_out.origin
      at = seams.locate(point.map(each => each / 0.666 - 0.5))
      joined_amount(coral, seams, at)
    }) else panic("there are two")

    expect (first - last).abs() < 0.001
    on_ridges += Int(first > ridge_level)
  }

  expect on_ridges > 10
}
