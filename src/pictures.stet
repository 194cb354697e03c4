// Saves the three pictures of a piece in a folder, and never beside those of another piece.
import io

pub const names = ["stencil.ppm", "stencil.svg", "preview.ppm"]

// What a picture is called until all three have been written.
fn draft_name(name: Str) -> Text { ".{name}.new" }

// Every file that saving may replace.
pub fn replaced_names() -> List<Text> { names.flat_map(name => ["{name}", draft_name(name)]) }

pub fn save(folder: Path, stencil_ppm: [u8], stencil_svg: [u8], preview_ppm: [u8]) {
  // No picture is put in place until all three have been written.
  claim before io.rename(_, _, _) { io.stage.calls.size == 3 and io.stage never failed }

  // Runs take turns, on any disk that has locks.
  _lock: io.Lock? = some(io.lock("{folder}/")) catch io.Error { reason: :unsupported, .. } { none }
  remove_drafts(folder)
  {
    write_draft(folder, "stencil.ppm", stencil_ppm)
    write_draft(folder, "stencil.svg", stencil_svg)
    write_draft(folder, "preview.ppm", preview_ppm)
  } catch e {
    remove_drafts(folder)
    fail e
  }

  // All of the old pictures go before any new one comes.
  for name in names { io.remove("{folder}/{name}") }
  for name in names { io.rename("{folder}/{draft_name(name)}", "{folder}/{name}") }
}

fn write_draft(folder: Path, name: Str, bytes: [u8]) {
  // A picture that's write-protected, or is really a folder, stops the save while nothing is lost.
  picture: Path = "{folder}/{name}"
  if io.exists(picture) { _ = io.open_to_write(picture, create: false) }
  io.stage(picture, bytes, at: "{folder}/{draft_name(name)}")
}

fn remove_drafts(folder: Path) {
  for name in names { io.remove("{folder}/{draft_name(name)}") }
}
