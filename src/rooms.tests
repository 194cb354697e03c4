import ./drawing { picture }

test "a door joins two rooms, unless it's within the clearance" {
  floor = picture("......... .###.###. .#######. .###.###. .........")
  plan: Plan = floor.map(is_floor => if is_floor { some(u32(0)) } else { none })
  (left, right) = (2 * 9 + 2, 2 * 9 + 6)
  expect empty_middles(plan, [1.0], _ => false) == [left, right]
  expect empty_middles(plan, [1.0], cell => cell == left) == [right]
  expect empty_middles(plan, [0.0], cell => cell == left).is_empty()
}
