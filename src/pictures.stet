// Saves the three pictures of a piece in a folder, and never beside those of another piece.
import io

pub const names = ["stencil.ppm", "stencil.svg", "preview.ppm"]

// What a picture is called until all three have been written.
fn draft_name(name: Str) -> Text { ".{name}.new" }

// Every file that saving may replace.
pub fn replaced_names() -> List<Text> { names.flat_map(name => ["{name}", draft_name(name)]) }

// The three pictures and their drafts, spelled out so that a change to `names` doesn't add to them.
pub spec fn may_change(path: Path, folder: Path) -> Bool {
  identical(path, in_folder(folder, "stencil.ppm"))
    or identical(path, in_folder(folder, "stencil.svg"))
    or identical(path, in_folder(folder, "preview.ppm"))
    or identical(path, in_folder(folder, ".stencil.ppm.new"))
    or identical(path, in_folder(folder, ".stencil.svg.new"))
    or identical(path, in_folder(folder, ".preview.ppm.new"))
}

fn in_folder(folder: Path, name: Str) -> Path { "{folder}/{name}" }

fn as_folder(folder: Path) -> Path { "{folder}/" }

pub fn save(folder: Path, stencil_ppm: [u8], stencil_svg: [u8], preview_ppm: [u8]) {
  // No picture is put in place until all three have been written.
  claim before io.rename(_, _, _) { io.stage.calls.size == 3 and io.stage never failed }

  // They're written in the order that they're given.
  claim before io.stage(_, bytes, _, _) {
    done = io.stage.calls.size
    bytes == if done == 0 { stencil_ppm } else if done == 1 { stencil_svg } else { preview_ppm }
  }

  // No other file is removed, renamed, written or made.
  claim before io.remove(path, _) { may_change(path, folder) }
  claim before io.rename(from, to, _) { may_change(from, folder) and may_change(to, folder) }
  claim before io.open_to_write(path, _, _) { may_change(path, folder) }
  claim before io.stage(_, _, at, _) { may_change(at, folder) }

  // A lock makes a file, unless its path ends in a slash.
  claim before io.lock(path, _, _) { identical(path, as_folder(folder)) }

  // Runs take turns, on any disk that has locks.
  _lock: io.Lock? = some(io.lock("{folder}/")) catch io.Error { reason: :unsupported, .. } { none }
  remove_drafts(folder)
  {
    write_draft(folder, "stencil.ppm", stencil_ppm)
    write_draft(folder, "stencil.svg", stencil_svg)
    write_draft(folder, "preview.ppm", preview_ppm)
  } catch e {
    remove_drafts(folder)
    fail e
  }

  // All of the old pictures go before any new one comes.
  for name in names { io.remove("{folder}/{name}") }
  for name in names { io.rename("{folder}/{draft_name(name)}", "{folder}/{name}") }
}

fn write_draft(folder: Path, name: Str, bytes: [u8]) {
  // A picture that's write-protected, or is really a folder, stops the save while nothing is lost.
  picture: Path = "{folder}/{name}"
  if io.exists(picture) { _ = io.open_to_write(picture, create: false) }
  io.stage(picture, bytes, at: "{folder}/{draft_name(name)}")
}

fn remove_drafts(folder: Path) {
  for name in names { io.remove("{folder}/{draft_name(name)}") }
}
