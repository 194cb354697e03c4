import ./drawing { picture }

fn patch_sizes(rows: Str) -> List<Size> {
  var sizes = List<Size>()
  each_patch(picture(rows), none, patch => sizes.push(patch.size))
  sizes
}

expect patch_sizes("### #.# ###") == [8, 1]

test "corners don't join" { expect patch_sizes("#. .#") == [1, 1, 1, 1] }

test "the end of a row doesn't join the start of the next" {
  expect patch_sizes("..# #..") == [4, 1, 1]
}

test "the check for specks sees both colors" {
  expect are_all_at_least(picture("##. ##."), 2)
  expect not are_all_at_least(picture("##. ##."), 3)
  expect not are_all_at_least(picture("..# ..#"), 3)
}
