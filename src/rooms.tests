import ./drawing { picture }
import ./samples { sheet_of }

test "a door joins two rooms, unless it's within the clearance" {
  drawn = picture("......... .###.###. .#######. .###.###. .........")
  floor = Floor { plan: drawn.map(is_open => if is_open { some(u32(0)) } else { none }) }
  (left, right) = (2 * 9 + 2, 2 * 9 + 6)
  expect empty_middles(floor, [1.0], _ => false) == [left, right]
  expect empty_middles(floor, [1.0], cell => cell == left) == [right]
  expect empty_middles(floor, [0.0], cell => cell == left).is_empty()
}

test "a room that lies across a seam is one room, and the seam isn't a wall" {
  // Each is a disc with a radius of eight cells, which the seams cut into halves or quarters.
  text = each(
    "outline rectangle 0,0 30.25,30\njoin sides\nmaze circle 0,15 4\nmaze circle 30.25,15 4",
    "outline fan 0,0 20 40 10 300\njoin sides\nmaze circle 5.21,-29.54 4\nmaze circle -25.98,-15 4",
    "outline rectangle 0,0 30.2,20.1\njoin all\nmaze circle 0,0 4\nmaze circle 30.2,0 4\n"
      + "maze circle 0,20.1 4\nmaze circle 30.2,20.1 4",
  )
  floor = sheet_of("{text}\nridge 3").floor()
  clearances = List.filled(4, each(0.0, 6.5))
  expect empty_middles(floor, clearances, _ => false).size == 1
}
