// These tests run the real main on a simulated machine.
import server/scenarios {
  CommandResult, main_host, read_file, read_file_bytes, run_command, write_file,
}

const coaster = "outline circle 0,0 15\nmaze everywhere ridge 3\n"

fn with_tool(scene: fn()) {
  scenarios.run(main, autostart: false, files: [("coaster", coaster)], scene)
}

test "it saves the pictures and reports the width" with scenarios {
  set_time_limit(120s)
  with_tool(() => {
    result = run_command("coaster --out made")
    expect result.exit_code == 0 and result.stderr == ""
    expect result.stdout.starts_with("line 2, maze: asked for 3.00 mm, measured ")
    expect result.stdout.contains("stencil: 36.00 mm by 36.00 mm, or 240 by 240 pixels\n")
    for name in pictures.names { expect read_file_bytes("made/{name}") is not none }
  })
}

test "a mistake in the design exits with 1, and saves nothing" with scenarios {
  with_tool(() => {
    write_file("bad", coaster + "speck big\n")
    stderr = "coral: line 3: expected a number from 0 to 100000, not `big`\n"
    expect run_command("bad --out made") == CommandResult { exit_code: 1, stderr }
    expect read_file_bytes("made/stencil.ppm") is none
  })
}

test "a stencil with only one color isn't saved, but its zones are still reported" with scenarios {
  set_time_limit(120s)
  with_tool(() => {
    write_file("tiny", "outline circle 0,0 15\nmaze circle 0,0 1 ridge 3\nspeck 4")
    result = run_command("tiny --out made")
    expect result.exit_code == 1 and result.stderr.contains("the stencil would be blank")
    expect result.stdout == """
      line 2, maze: asked for 3.00 mm, missed: no ridges are left to measure
        used trial 3 of 3: feed 0.042, kill 0.0615, spread 0.640 grew 2.98 mm maze
      stencil: 36.00 mm by 36.00 mm, or 240 by 240 pixels
        cleaned away 1 speck under 4.00 mm

      """
    for name in pictures.names { expect read_file_bytes("made/{name}") is none }
  })
}

test "a wrong command line or a missing design exits with 2" with scenarios {
  with_tool(() => {
    expect run_command("coaster").exit_code == 2
    expect run_command("x --out made")
      == CommandResult { exit_code: 2, stderr: "coral: \"x\": no such file or folder\n" }
  })
}

test "a picture never replaces the design" with scenarios {
  with_tool(() => {
    picture = each("stencil.ppm", "stencil.svg", "preview.ppm")
    name = each("{picture}", ".{picture}.new")
    write_file(name, coaster)
    expect run_command("{name} --out .")
      == CommandResult { exit_code: 2, stderr: "coral: {name} would replace the design\n" }
    expect read_file(name) == coaster
    expect pictures.names.all(other => other == name or read_file_bytes(other) is none)
  })
}

test "a folder that can't be made exits with 3" with scenarios {
  with_tool(() => { expect run_command("coaster --out coaster").exit_code == 3 })
}

test "a disk with no room for the preview keeps all three old pictures" with scenarios {
  set_time_limit(120s)
  with_tool(() => {
    for name in pictures.names { write_file("made/{name}", "old") }
    main_host().edit_disk((edit disk) => { disk.free_bytes = 250_000 })
    expect run_command("coaster --out made").exit_code == 3
    for name in pictures.names { expect read_file_bytes("made/{name}")?.size == 3 }
  })
}

test "a zone that lies wholly on a ridge is too small to measure" with scenarios {
  set_time_limit(120s)
  with_tool(() => {
    write_file(
      "tile",
      "outline rectangle 0,0 60,60\nridge 4\nmaze everywhere\nspots circle 30,1.5 0.5\n",
    )
    stdout = """
      line 3, maze: asked for 4.00 mm, measured 3.73 mm
        used trial 3 of 3: feed 0.042, kill 0.0615, spread 0.641 grew 3.98 mm maze
      line 4, spots: asked for 4.00 mm, missed: it's too small to measure
        used trial 6 of 6: feed 0.034, kill 0.0635, spread 0.444 grew 3.96 mm spots
      stencil: 68.00 mm by 68.00 mm, or 340 by 340 pixels
        cleaned away 0 specks under 2.00 mm

      """
    expect run_command("tile --out made") == CommandResult { exit_code: 0, stdout }
  })
}

test "a run leaves every other file as it was, even a design beside its pictures" with scenarios {
  set_time_limit(120s)
  with_tool(() => {
    write_file("out/tile.coral", "outline rectangle 0,0 60,60\nridge 4\nmaze everywhere\n")
    for path in [
      "stencil.ppm", "out/notes", "out/.notes.new", "out/old/stencil.ppm", "out/stencil.ppm.bak",
    ] {
      write_file(path, path)
    }

    stdout = """
      line 3, maze: asked for 4.00 mm, measured 3.71 mm
        used trial 3 of 3: feed 0.042, kill 0.0615, spread 0.641 grew 3.98 mm maze
      stencil: 68.00 mm by 68.00 mm, or 340 by 340 pixels
        cleaned away 0 specks under 2.00 mm

      """
    before = other_files()
    for options in ["", " --seed 2"] {
      expect run_command("out/tile.coral --out out{options}")
        == CommandResult { exit_code: 0, stdout }
      expect other_files() == before
    }
  })
}

fn other_files() -> Map<Text, List<u8>> {
  var files = main_host().edit_disk((edit disk) => copy disk.files)
  files.retain((path, _) => path is not "out/stencil.ppm" | "out/stencil.svg" | "out/preview.ppm")
  files
}

fn run_design(text: Str, seed: Int? = none) -> CommandResult {
  write_file("design.coral", text)
  options = if seed is some(number) { " --seed {number}" } else { "" }
  run_command("design.coral --out out{options}")
}

// No zone comes near the seam, so the pictures have to be as they are without the `join` line.
fn expect_only_a_last_line(text: Str, stdout: Text) {
  expect run_design(text) == CommandResult { exit_code: 0, stdout }
  joined = pictures.names.map(name => read_file_bytes("out/{name}"))
  expect run_design(text.replace("join", "#")).exit_code == 0
  expect pictures.names.map(name => read_file_bytes("out/{name}")) == joined
}

test "a joined fan is reported as a bowl" with scenarios {
  set_time_limit(120s)
  with_tool(() => {
    text = "outline fan 0,0 70 170 -60 60\njoin sides\nridge 3\nmaze circle 0,-120 40\n"
    stdout = """
      line 4, maze: asked for 3.00 mm, measured 2.90 mm
        used trial 3 of 3: feed 0.042, kill 0.0615, spread 0.640 grew 2.98 mm maze
      stencil: 300.45 mm by 141.00 mm, or 2003 by 940 pixels
        cleaned away 0 specks under 1.50 mm
      joined: a bowl 113.33 mm across at one end, 46.67 mm at the other, and 94.28 mm tall

      """
    expect_only_a_last_line(text, stdout)
  })
}

test "a rectangle with joined sides is reported as a cylinder, whatever a hidden zone asks for"
    with scenarios {
  set_time_limit(120s)
  with_tool(() => {
    text = "outline rectangle 0,0 240,90\njoin sides\nridge 4\nspots rectangle 20,0 220,90\nmaze circle 400,45 10 ridge 70\n"
    stdout = """
      line 4, spots: asked for 4.00 mm, measured 3.98 mm
        used trial 6 of 6: feed 0.034, kill 0.0635, spread 0.444 grew 3.96 mm spots
      line 5, maze: asked for 70.00 mm, missed: it's outside the outline, under later zones or too small to show
      stencil: 248.00 mm by 98.00 mm, or 1240 by 490 pixels
        cleaned away 0 specks under 2.00 mm
      joined: a cylinder 76.39 mm across, and 90.00 mm tall

      """
    expect_only_a_last_line(text, stdout)
  })
}

test "a rectangle with all its edges joined is reported as a tile" with scenarios {
  set_time_limit(120s)
  with_tool(() => {
    text = "join all\noutline rectangle 110,90 10,10\nridge 3\nmaze circle 60,50 32\n"
    stdout = """
      line 4, maze: asked for 3.00 mm, measured 2.88 mm
        used trial 3 of 3: feed 0.042, kill 0.0615, spread 0.640 grew 2.98 mm maze
      stencil: 106.05 mm by 86.10 mm, or 707 by 574 pixels
        cleaned away 0 specks under 1.50 mm
      joined: a tile that repeats every 100.00 mm across and 80.00 mm down

      """
    expect_only_a_last_line(text, stdout)
  })
}

test "edges that are just four ridges apart are joined" with scenarios {
  set_time_limit(120s)
  with_tool(() => {
    text = "outline rectangle 0,0 16,60\njoin sides\nridge 4\nmaze rectangle 4.5,0 11.5,60\n"
    stdout = """
      line 4, maze: asked for 4.00 mm, measured 7.00 mm, missed: 3.00 mm too wide
        used trial 3 of 3: feed 0.042, kill 0.0615, spread 0.641 grew 3.98 mm maze
      stencil: 24.00 mm by 68.00 mm, or 120 by 340 pixels
        cleaned away 0 specks under 2.00 mm
      joined: a cylinder 5.09 mm across, and 60.00 mm tall

      """
    expect_only_a_last_line(text, stdout)
  })
}

test "a `join` that can't be made exits with 1, names its line and saves nothing" with scenarios {
  with_tool(() => {
    (text, reason) = each(
      (
        "outline rectangle 0,0 100,19.9\njoin all\nmaze everywhere ridge 3\nspots circle 50,10 8 ridge 5\n",
        "too close",
      ),
      ("outline fan 0,0 11 100 -30 30\njoin sides\nridge 3\nmaze everywhere\n", "too close"),
      ("outline fan 0,0 70 170 -60 60\njoin all\nridge 3\nmaze everywhere\n", "rectangle"),
      ("outline polygon 0,0 60,0 60,60 0,60\njoin sides\nridge 3\nmaze everywhere\n", "rectangle"),
    )
    result = run_design(text)
    expect result.exit_code == 1 and result.stdout == ""
    expect result.stderr.starts_with("coral: line 2: ") and result.stderr.contains(reason)
    for name in pictures.names { expect read_file_bytes("out/{name}") is none }
  })
}

test "a `pad` that can't be used exits with 1, names its line and saves nothing" with scenarios {
  with_tool(() => {
    (text, line, reason) = each(
      (
        "outline rectangle 0,0 80,60\npad 1.01\nmaze everywhere ridge 4\nspots circle 40,30 15 ridge 2\n",
        2,
        "half",
      ),
      ("outline rectangle 0,0 80,60\nridge 3\npad -0.2\nspots everywhere\n", 3, "expected"),
      ("outline rectangle 0,0 80,60\nridge 3\npad 0.3\nspots everywhere\npad 0.3\n", 5, "already"),
    )
    result = run_design(text)
    expect result.exit_code == 1 and result.stdout == ""
    expect result.stderr.starts_with("coral: line {line}: ") and result.stderr.contains(reason)
    for name in pictures.names { expect read_file_bytes("out/{name}") is none }
  })
}

test "padded spots are measured on the padded stencil" with scenarios {
  set_time_limit(120s)
  with_tool(() => {
    text = "outline rectangle 0,0 80,60\nridge 3\npad 0.3\nspots everywhere\n"
    stdout = """
      line 4, spots: asked for 3.00 mm, padded to 3.60 mm, measured 3.54 mm
        used trial 5 of 6: feed 0.031, kill 0.0625, spread 0.455 grew 3.01 mm spots
      stencil: 86.10 mm by 66.00 mm, or 574 by 440 pixels
        cleaned away 0 specks under 1.50 mm

      """
    expect run_design(text) == CommandResult { exit_code: 0, stdout }
  })
}

test "`pad` may come first, and a zone may have its own ridge" with scenarios {
  set_time_limit(120s)
  with_tool(() => {
    text = "pad 0.5\noutline circle 0,0 40\nspots everywhere ridge 4\n"
    stdout = """
      line 3, spots: asked for 4.00 mm, padded to 5.00 mm, measured 4.82 mm
        used trial 6 of 6: feed 0.034, kill 0.0635, spread 0.444 grew 3.96 mm spots
      stencil: 88.00 mm by 88.00 mm, or 440 by 440 pixels
        cleaned away 0 specks under 2.00 mm

      """
    expect run_design(text) == CommandResult { exit_code: 0, stdout }
  })
}

test "a hidden zone isn't padded, and doesn't limit the padding" with scenarios {
  set_time_limit(120s)
  with_tool(() => {
    text = "outline rectangle 0,0 120,70\nridge 3\nspots everywhere\nmaze circle 60,35 22\nmaze circle 200,35 10 ridge 0.5\npad 0.45\n"
    stdout = """
      line 3, spots: asked for 3.00 mm, padded to 3.90 mm, measured 3.87 mm
        used trial 5 of 6: feed 0.031, kill 0.0625, spread 0.455 grew 3.01 mm spots
      line 4, maze: asked for 3.00 mm, padded to 3.90 mm, measured 3.82 mm
        used trial 3 of 3: feed 0.042, kill 0.0615, spread 0.640 grew 2.98 mm maze
      line 5, maze: asked for 0.50 mm, missed: it's outside the outline, under later zones or too small to show
      stencil: 126.00 mm by 76.05 mm, or 840 by 507 pixels
        cleaned away 0 specks under 1.50 mm

      """
    expect run_design(text) == CommandResult { exit_code: 0, stdout }
  })
}

test "a padded zone's miss goes by its padded width" with scenarios {
  set_time_limit(120s)
  with_tool(() => {
    text = "outline rectangle 0,0 60,60\nridge 2\npad 0.2\nspots everywhere\nmaze circle 30,30 4 ridge 4\n"
    stdout = """
      line 4, spots: asked for 2.00 mm, padded to 2.40 mm, measured 2.33 mm
        used trial 6 of 6: feed 0.034, kill 0.0635, spread 0.444 grew 1.98 mm spots
      line 5, maze: asked for 4.00 mm, padded to 4.40 mm, measured 6.05 mm, missed: 1.65 mm too wide
        used trial 3 of 3: feed 0.042, kill 0.0615, spread 2.565 grew 4.01 mm maze
      stencil: 64.00 mm by 64.00 mm, or 640 by 640 pixels
        cleaned away 0 specks under 1.00 mm

      """
    expect run_design(text) == CommandResult { exit_code: 0, stdout }
  })
}

test "`pad 0` changes no picture, and nothing in the report" with scenarios {
  set_time_limit(120s)
  with_tool(() => {
    text = "outline rectangle 0,0 60,60\nridge 3\npad 0\nmaze everywhere\n"
    stdout = """
      line 4, maze: asked for 3.00 mm, measured 2.84 mm
        used trial 3 of 3: feed 0.042, kill 0.0615, spread 0.640 grew 2.98 mm maze
      stencil: 66.00 mm by 66.00 mm, or 440 by 440 pixels
        cleaned away 0 specks under 1.50 mm

      """
    expect run_design(text) == CommandResult { exit_code: 0, stdout }
    padded = pictures.names.map(name => read_file_bytes("out/{name}"))
    expect run_design(text.replace("pad", "#")) == CommandResult { exit_code: 0, stdout }
    expect pictures.names.map(name => read_file_bytes("out/{name}")) == padded
  })
}

test "a large zone whose grooves have all closed is called solid ridge" with scenarios {
  set_time_limit(120s)
  with_tool(() => {
    text = "outline rectangle 0,0 70,70\nridge 3\npad 1.5\nspeck 6\nmaze everywhere\nmaze circle 35,35 20\n"
      + "maze rectangle 6,6 11.5,11.5\nmaze rectangle 57,57 63.5,63.5\n"
    stdout = """
      line 5, maze: asked for 3.00 mm, padded to 6.00 mm, measured 69.75 mm, missed: 63.75 mm too wide
        used trial 3 of 3: feed 0.042, kill 0.0615, spread 0.640 grew 2.98 mm maze
      line 6, maze: asked for 3.00 mm, padded to 6.00 mm, missed: it's solid ridge, with no grooves
        used trial 3 of 3: feed 0.042, kill 0.0615, spread 0.640 grew 2.98 mm maze
      line 7, maze: asked for 3.00 mm, padded to 6.00 mm, missed: it's too small to measure
        used trial 3 of 3: feed 0.042, kill 0.0615, spread 0.640 grew 2.98 mm maze
      line 8, maze: asked for 3.00 mm, padded to 6.00 mm, missed: it's solid ridge, with no grooves
        used trial 3 of 3: feed 0.042, kill 0.0615, spread 0.640 grew 2.98 mm maze
      stencil: 76.05 mm by 76.05 mm, or 507 by 507 pixels
        cleaned away 123 specks under 6.00 mm

      """
    expect run_design(text) == CommandResult { exit_code: 0, stdout }
  })
}

test "a curved outline grows around its bare eye" with scenarios {
  set_time_limit(120s)
  with_tool(() => {
    text = """
      outline curve 0,40 25,12 65,3 100,20 125,8 120,40 125,72 100,60 65,77 25,68
      ridge 3
      maze everywhere
      spots circle 0,40 45 ridge 2.5
      bare circle 22,33 5
      """
    stdout = """
      line 3, maze: asked for 3.00 mm, measured 2.86 mm
        used trial 3 of 3: feed 0.042, kill 0.0615, spread 0.925 grew 2.99 mm maze
      line 4, spots: asked for 2.50 mm, measured 2.46 mm
        used trial 6 of 6: feed 0.034, kill 0.0635, spread 0.445 grew 2.50 mm spots
      stencil: 130.88 mm by 79.50 mm, or 1047 by 636 pixels
        cleaned away 0 specks under 1.25 mm

      """
    expect run_design(text) == CommandResult { exit_code: 0, stdout }
  })
}

test "two sizes of spots blend, and each keeps its width" with scenarios {
  set_time_limit(120s)
  with_tool(() => {
    text = """
      outline circle 0,0 50
      spots everywhere ridge 4
      spots circle 0,0 28 ridge 2.5
      """
    stdout = """
      line 2, spots: asked for 4.00 mm, measured 3.97 mm
        used trial 6 of 6: feed 0.034, kill 0.0635, spread 1.099 grew 4.01 mm spots
      line 3, spots: asked for 2.50 mm, measured 2.60 mm
        used trial 6 of 6: feed 0.034, kill 0.0635, spread 0.445 grew 2.50 mm spots
      stencil: 105.00 mm by 105.00 mm, or 840 by 840 pixels
        cleaned away 0 specks under 1.25 mm

      """
    expect run_design(text) == CommandResult { exit_code: 0, stdout }
  })
}

test "a coaster's spots fade toward its middle" with scenarios {
  set_time_limit(120s)
  with_tool(() => {
    text = """
      outline circle 0,0 32
      spots circle 0,0 32 ridge 5
      spots circle 0,0 28 ridge 4.75
      spots circle 0,0 24 ridge 4.5
      spots circle 0,0 20 ridge 4.25
      spots circle 0,0 16 ridge 4
      spots circle 0,0 12 ridge 3.75
      spots circle 0,0 8 ridge 3.5
      spots circle 0,0 4 ridge 3.25
      """
    stdout = """
      line 2, spots: asked for 5.00 mm, missed: no ridges are left to measure
        used trial 6 of 6: feed 0.034, kill 0.0635, spread 0.986 grew 4.96 mm spots
      line 3, spots: asked for 4.75 mm, measured 4.69 mm
        used trial 5 of 6: feed 0.031, kill 0.0625, spread 0.905 grew 4.73 mm spots
      line 4, spots: asked for 4.50 mm, measured 4.58 mm
        used trial 5 of 6: feed 0.031, kill 0.0625, spread 0.831 grew 4.49 mm spots
      line 5, spots: asked for 4.25 mm, measured 4.29 mm
        used trial 6 of 6: feed 0.034, kill 0.0635, spread 0.741 grew 4.25 mm spots
      line 6, spots: asked for 4.00 mm, measured 4.08 mm
        used trial 6 of 6: feed 0.034, kill 0.0635, spread 0.658 grew 4.00 mm spots
      line 7, spots: asked for 3.75 mm, measured 3.90 mm
        used trial 4 of 6: feed 0.028, kill 0.061, spread 0.584 grew 3.75 mm spots
      line 8, spots: asked for 3.50 mm, measured 3.73 mm
        used trial 6 of 6: feed 0.034, kill 0.0635, spread 0.519 grew 3.48 mm spots
      line 9, spots: asked for 3.25 mm, measured 3.36 mm
        used trial 6 of 6: feed 0.034, kill 0.0635, spread 0.444 grew 3.22 mm spots
      stencil: 70.63 mm by 70.63 mm, or 436 by 436 pixels
        cleaned away 0 specks under 1.63 mm

      """
    expect run_design(text, seed: 28) == CommandResult { exit_code: 0, stdout }
  })
}

test "rings of maze and spots in turn all grow" with scenarios {
  set_time_limit(120s)
  with_tool(() => {
    text = """
      outline circle 0,0 32
      maze circle 0,0 32 ridge 4
      spots circle 0,0 27 ridge 3.5
      maze circle 0,0 22 ridge 4
      spots circle 0,0 17 ridge 3.5
      maze circle 0,0 12 ridge 4
      spots circle 0,0 7 ridge 3.5
      maze circle 0,0 2 ridge 4
      """
    stdout = """
      line 2, maze: asked for 4.00 mm, measured 3.91 mm
        used trial 2 of 3: feed 0.037, kill 0.06, spread 0.837 grew 3.97 mm maze
      line 3, spots: asked for 3.50 mm, measured 5.38 mm, missed: 1.88 mm too wide
        used trial 6 of 6: feed 0.034, kill 0.0635, spread 0.444 grew 3.47 mm spots
      line 4, maze: asked for 4.00 mm, measured 4.39 mm
        used trial 2 of 3: feed 0.037, kill 0.06, spread 0.837 grew 3.97 mm maze
      line 5, spots: asked for 3.50 mm, measured 5.25 mm, missed: 1.75 mm too wide
        used trial 6 of 6: feed 0.034, kill 0.0635, spread 0.444 grew 3.47 mm spots
      line 6, maze: asked for 4.00 mm, measured 4.27 mm
        used trial 2 of 3: feed 0.037, kill 0.06, spread 0.837 grew 3.97 mm maze
      line 7, spots: asked for 3.50 mm, measured 5.58 mm, missed: 2.08 mm too wide
        used trial 6 of 6: feed 0.034, kill 0.0635, spread 0.444 grew 3.47 mm spots
      line 8, maze: asked for 4.00 mm, missed: it's too small to measure
        used trial 2 of 3: feed 0.037, kill 0.06, spread 0.837 grew 3.97 mm maze
      stencil: 71.05 mm by 71.05 mm, or 406 by 406 pixels
        cleaned away 0 specks under 1.75 mm

      """
    expect run_design(text, seed: 378) == CommandResult { exit_code: 0, stdout }
  })
}

test "a padded bowl grows across its seam" with scenarios {
  set_time_limit(120s)
  with_tool(() => {
    text = """
      outline fan 0,0 25 85 -110 110
      join sides
      pad 0.4
      maze everywhere ridge 4
      spots circle 0,0 62 ridge 4.5
      spots circle 0,0 42 ridge 3
      """
    stdout = """
      line 4, maze: asked for 4.00 mm, padded to 4.80 mm, measured 4.62 mm
        used trial 2 of 3: feed 0.037, kill 0.06, spread 1.138 grew 3.98 mm maze
      line 5, spots: asked for 4.50 mm, padded to 5.30 mm, measured 5.02 mm
        used trial 6 of 6: feed 0.034, kill 0.0635, spread 0.951 grew 4.50 mm spots
      line 6, spots: asked for 3.00 mm, padded to 3.80 mm, measured 3.82 mm
        used trial 5 of 6: feed 0.031, kill 0.0625, spread 0.455 grew 3.01 mm spots
      stencil: 176.10 mm by 120.15 mm, or 1174 by 801 pixels
        cleaned away 3 specks under 1.50 mm
      joined: a bowl 103.89 mm across at one end, 30.56 mm at the other, and 47.49 mm tall

      """
    expect run_design(text, seed: 2) == CommandResult { exit_code: 0, stdout }
  })
}

test "a padded tile grows across its seams, and around thin bare zones" with scenarios {
  set_time_limit(120s)
  with_tool(() => {
    text = """
      outline rectangle 0,0 70,60
      join all
      ridge 3
      speck 2.5
      pad 0.9
      maze everywhere
      bare circle 0,30 0.3
      bare rectangle 34.9,0 35.1,30
      """
    stdout = """
      line 6, maze: asked for 3.00 mm, padded to 4.80 mm, measured 4.74 mm
        used trial 3 of 3: feed 0.042, kill 0.0615, spread 0.640 grew 2.98 mm maze
      stencil: 76.05 mm by 66.00 mm, or 507 by 440 pixels
        cleaned away 8 specks under 2.50 mm
      joined: a tile that repeats every 70.00 mm across and 60.00 mm down

      """
    expect run_design(text, seed: 3) == CommandResult { exit_code: 0, stdout }
  })
}
