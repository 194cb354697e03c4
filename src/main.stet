// coral DESIGN --out FOLDER
//
// Reads a design, grows it, saves the pictures and prints a report.
import cli
import io
import system
import ./design { Mistake }
import ./patches
import ./pictures
import ./piece
import ./ppm
import ./preview
import ./report
import ./sheet
import ./stencil
import ./svg

// Grows coral mazes and spots inside an outline, with ridges of the width that you ask for.
data Options {
  design: cli.File,  // the file with the outline and its zones
  out: cli.File,     // the folder to save the pictures in
  seed: Int = 1,     // each number grows a different pattern
  trials: Bool,      // list every trial, and not just those that were used
}

Options is cli.Cli { design as "DESIGN", out as "-o --out FOLDER" }

data Failure { exit_code: u8, message: Text }

// There's no other way to save than the one that the claims below are about.
claim never uses files except [
  files.read,
  io.make_folders,
  io.is_same_file,
  io.lock,
  io.exists,
  io.open_to_write,
  io.stage,
  io.remove,
  io.rename,
]

// Only `pictures.save` changes a file, and its own claims say which. It's given the user's folder,
// and no other folder is made.
claim never uses files except [files.read, io.make_folders, pictures.save]

claim before pictures.save(folder, _, _, _) {
  any cli.read<Options>(_, _, _, _, _) returned options { identical(folder, options.out.path()) }
}

claim before io.make_folders(folder, _) {
  any cli.read<Options>(_, _, _, _, _) returned options { identical(folder, options.out.path()) }
}

// One piece is made, from nothing but the design's text and the seed.
claim before piece.make(wanted, laid_out, seed) {
  piece.make never called
    and (any io.read_text(_, _) returned text { identical(wanted, design.parse(text)) })
    and identical(laid_out, sheet.lay_out(wanted))
    and (any cli.read<Options>(_, _, _, _, _) returned options { seed == options.seed })
}

// Nothing is saved unless that piece's stencil has both colors, keeps to its zones and has no
// specks, flat or joined.
claim before io.stage(_, _, _, _) {
  any piece.make(_, laid_out, _) returned made {
    ridges = made.stencil.ridges
    ridges.cells.has(true)
      and ridges.cells.has(false)
      and ridges.width == laid_out.places.width
      and stencil.keeps_to_zones(ridges.cells, laid_out.places.cells)
      and patches.has_no_specks(ridges, laid_out.smallest_patch, none)
      and patches.has_no_specks(ridges, laid_out.smallest_patch, laid_out.joined?.bridges)
  }
}

// The three files are drawn from that same stencil, one by each writer. Their names are only
// tested.
claim before io.stage(_, bytes, _, _) {
  any piece.make(wanted, laid_out, _) returned made {
    (ridges, pixel) = (made.stencil.ridges, laid_out.pixel)
    if io.stage.calls.size == 0 {
      ridges.cells.has(true) and ridges.cells.has(false) and bytes == ppm.black_and_white(ridges)
    } else if io.stage.calls.size == 1 {
      bytes == svg.stencil(ridges, pixel).bytes
    } else {
      pixel > 0 and bytes == preview.draw(ridges, laid_out.places, wanted.narrowest_ridge / pixel)
    }
  }
}

fn run(options: Options) {
  // A run that succeeds has saved three files, and printed the report on that piece and no more.
  claim if succeeds { io.stage.calls.size == 3 and io.stage never failed }
  claim if succeeds { io.rename.calls.size == 3 and io.rename never failed }
  claim if succeeds {
    any piece.make(wanted, laid_out, _) returned made {
      io.printed() == report.whole(wanted, made, laid_out.pixel, options.trials).bytes
    }
  }

  (source, folder) = (options.design.path(), options.out.path())
  text = io.read_text(source) catch e { fail Failure { exit_code: 2, message: "{e}" } }
  wanted = design.parse(text)
  laid_out = sheet.lay_out(wanted)

  // Growing takes a while, so find out first if there's nowhere to save.
  io.make_folders(folder)
  for name in pictures.replaced_names() {
    if io.is_same_file(source, "{folder}/{name}") {
      fail Failure { exit_code: 2, message: "{name} would replace the design" }
    }
  }

  made = piece.make(wanted, laid_out, options.seed)
  ridges = made.stencil.ridges
  has_two_colors = ridges.cells.has(true) and ridges.cells.has(false)
  if has_two_colors {
    // The preview takes the most memory to draw, so it goes first.
    shaded = preview.draw(ridges, laid_out.places, wanted.narrowest_ridge / laid_out.pixel)
    pictures.save(folder, ppm.black_and_white(ridges), svg.stencil(ridges, laid_out.pixel), shaded)
  }

  io.write_stdout(report.whole(wanted, made, laid_out.pixel, options.trials))
  if not has_two_colors {
    message =
      "the stencil would be blank, so nothing was saved: try larger zones or a smaller speck"
    fail Mistake { line: none, message }
  }
}

fn report_error(exit_code: u8, message: Str) -> u8 {
  io.report(exit_code, "coral: {system.unquoted_line(message)}")
}

fn main() -> u8 {
  options = cli.read<Options>("coral") catch e { return cli.report(e) }
  run(options) catch e {
    return match e {
      Mistake { line: some(line), message } => report_error(1, "line {line}: {message}")
      Mistake { line: none, message } => report_error(1, message)
      Failure { exit_code, message } => report_error(exit_code, message)
      io.Error(error) => report_error(3, "{error}")
    }
  }

  0
}
