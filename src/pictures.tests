import file_details
import sim
import system { FakeDisk }
import tasks

with Fs, Disk, FileInfo, FileControl = FakeDisk.new()

// Each of the piece's pictures is just its name.
fn save_piece(name: Str) { save("made", name, name, name) }

fn saved_pictures() -> List<List<u8>> { names.filter_map(name => copy Fs.files.get("made/{name}")) }

fn shows_one_piece() -> Bool { Set.of(saved_pictures()).size <= 1 }

test "whatever fails, the folder never has pictures of two pieces" {
  io.make_folders("made")
  save_piece("old")
  always(shows_one_piece, () => {
    simulate(() => sim.with_crashes(() => {
      save_piece("new") catch _ {}
    }))

    Disk.restart(Sim.below(9))
  })

  // Nothing that a failure left behind gets in the next run's way, or stays after it.
  save_piece("next")
  expect io.list_names("made") == ["preview.ppm", "stencil.ppm", "stencil.svg"]
  expect saved_pictures().all(picture => picture == "next".bytes)
}

test "two runs that save at once leave all of one piece" {
  io.make_folders("made")
  always(shows_one_piece, () => {
    _ = simulate(only: [], () => tasks.all(() => save_piece("one"), () => save_piece("two")))
  })

  expect saved_pictures().size == 3
}

test "a picture that can't be written stops the save, and the folder stays as it was" {
  io.make_folders("made")
  save_piece("old")
  path: Path = "made/{names[each(0..3)]}"
  if each(true, false) {
    file_details.set_metadata(io.open_to_write(path), mode: 0o444)
  } else {
    io.remove(path)
    io.make_folders(path)
  }

  before = saved_pictures()
  expect save_piece("new") fails io.Error { .. }
  expect saved_pictures() == before and io.list_names("made").size == 3
}

test "a disk that has no locks can still be saved to" {
  Fs.has_flock = false
  io.make_folders("made")
  save_piece("new")
  expect saved_pictures().size == 3
}
