// coral DESIGN --out FOLDER
//
// Reads a design, grows it, saves the pictures and prints a report. Only this module uses files.
import cli
import io
import system
import ./design { Mistake }
import ./piece
import ./ppm
import ./preview
import ./report
import ./sheet
import ./svg

// Grows coral mazes and spots inside an outline, with ridges of the width that you ask for.
data Options {
  design: cli.File,  // the file with the outline and its zones
  out: cli.File,     // the folder to save the pictures in
  seed: Int = 1,     // each number grows a different pattern
  trials: Bool,      // list every trial, and not just those that were used
}

Options is cli.Cli { design as "DESIGN", out as "-o --out FOLDER" }

data Failure { exit_code: u8, message: Text }

const picture_names = ["stencil.ppm", "stencil.svg", "preview.ppm"]

fn run(options: Options) {
  (source, folder) = (options.design.path(), options.out.path())
  text = io.read_text(source) catch e { fail Failure { exit_code: 2, message: "{e}" } }
  wanted = design.parse(text)
  laid_out = sheet.lay_out(wanted)

  // Growing takes a while, so find out first if there's nowhere to save.
  io.make_folders(folder)
  for name in picture_names {
    if io.is_same_file(source, "{folder}/{name}") {
      fail Failure { exit_code: 2, message: "{name} would replace the design" }
    }
  }

  made = piece.make(wanted, laid_out, options.seed)
  ridges = made.stencil.ridges
  has_two_colors = ridges.cells.has(true) and ridges.cells.has(false)
  if has_two_colors {
    io.save("{folder}/stencil.ppm", ppm.black_and_white(ridges))
    io.save("{folder}/stencil.svg", svg.stencil(ridges, laid_out.pixel))
    ridge_pixels = wanted.narrowest_ridge / laid_out.pixel
    io.save("{folder}/preview.ppm", preview.draw(ridges, laid_out.places, ridge_pixels))
  }

  for zone in made.zones { io.write_stdout(report.zone(zone, options.trials)) }
  io.write_stdout(report.stencil(made.stencil, laid_out.pixel, wanted.speck))
  if not has_two_colors {
    message =
      "the stencil would be blank, so nothing was saved: try larger zones or a smaller speck"
    fail Mistake { line: none, message }
  }
}

fn report_error(exit_code: u8, message: Str) -> u8 {
  io.report(exit_code, "coral: {system.unquoted_line(message)}")
}

fn main() -> u8 {
  options = cli.read<Options>("coral") catch e { return cli.report(e) }
  run(options) catch e {
    return match e {
      Mistake { line: some(line), message } => report_error(1, "line {line}: {message}")
      Mistake { line: none, message } => report_error(1, message)
      Failure { exit_code, message } => report_error(exit_code, message)
      io.Error(error) => report_error(3, "{error}")
    }
  }

  0
}
