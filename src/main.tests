// These tests run the real main on a simulated machine, and check its exit codes and its files.
// Those in command/ check what it reports and draws.
import server/scenarios {
  CommandResult, check_all_or_nothing, read_file, read_file_bytes, run_command, write_file,
}
import ./png_reader { Image, read_png }
import ./printout { Printout }

// Runs a test's commands on a machine where the file `in` holds this survey.
pub fn with_survey(text: Str, scene: fn()) {
  scenarios.run(main, autostart: false, files: [("in", text)], scene)
}

pub fn saved_image(path: Str) -> Image {
  read_png(read_file_bytes(path) else panic("it wasn't saved"))
}

// Runs the command with `-o out.png`, checks its whole report, and returns the picture.
pub fn printed(arguments: Str, stdout: Str) -> Printout {
  expect run_command("{arguments} -o out.png") == CommandResult { stdout: "{stdout}\n" }
  Printout.of(saved_image("out.png"), stdout)
}

pub const ladder = """
  width 10
  line 0,0 90,0
  line 20,-30 20,30
  line 45,-30 45,30
  line 70,-30 70,30
  over 20,0 toward 0,0
  """

test "a bad survey exits with 1, and a missing one with 2" with scenarios {
  with_survey("width 9\nline 0,0", () => {
    expect run_command("in")
      == CommandResult { exit_code: 1, stderr: "straps: line 2: expected line X,Y X,Y ...\n" }
    expect run_command("x")
      == CommandResult { exit_code: 2, stderr: "straps: \"x\": no such file or folder\n" }
  })
}

test "the survey is never overwritten, and a failed save exits with 3" with scenarios {
  with_survey(ladder, () => {
    expect run_command("in -o ./in")
      == CommandResult { exit_code: 2, stderr: "straps: --out would overwrite the survey\n" }
    expect read_file("in") == ladder
    expect run_command("in -o missing/out.png --dpi 5").exit_code == 3
  })
}

test "a strip never replaces the survey, and that refusal changes no file" with scenarios {
  with_survey(ladder, () => {
    write_file("roll/strip-1-of-2.png", "old")
    write_file("roll/strip-2-of-2.png", ladder)
    expect run_command("roll/strip-2-of-2.png -o roll --dpi 5 --strips 50")
      == CommandResult { exit_code: 2, stderr: "straps: --out would overwrite the survey\n" }
    expect read_file("roll/strip-1-of-2.png") == "old"
    expect read_file("roll/strip-2-of-2.png") == ladder

    // Under any other name, it can share their folder.
    expect run_command("in -o . --dpi 5 --strips 50").exit_code == 0
  })
}

test "a picture that a PNG can't hold is refused" with scenarios {
  with_survey("width 500000\nline -500000,0 500000,0 -500000,9000", () => {
    expect run_command("in -o out.png --dpi 25400")
      == CommandResult { exit_code: 2, stderr: "straps: that's too large for a PNG. Lower --dpi\n" }
  })
}

test "whatever fails, no half of a picture is left" with scenarios {
  with_survey(ladder, () => check_all_or_nothing("in -o out.png --dpi 5"))
}

test "the strips, edge to edge, are the whole picture" with scenarios {
  with_survey("{ladder}\nline 0,-25 90,21", () => {
    expect run_command("in -o whole.png --dpi 25").exit_code == 0
    placements = """
      strip-1-of-3.png: 113 x 29 pixels, 114.837 x 29.472 mm, top left at -12,40
      strip-2-of-3.png: 113 x 29 pixels, 114.837 x 29.472 mm, top left at -12,10.528
      strip-3-of-3.png: 113 x 21 pixels, 114.837 x 21.341 mm, top left at -12,-18.943
      """
    expect run_command("in -o roll --dpi 25 --strips 30").stdout.ends_with("{placements}\n")
    joined = List.filled_by(3, index => saved_image("roll/strip-{index + 1}-of-3.png").rows)
    expect joined.flatten() == saved_image("whole.png").rows
  })
}

test "a run that fails leaves no mix of old and new strips" with scenarios {
  with_survey(ladder, () => {
    write_file("roll/strip-1-of-2.png", "old")
    write_file("roll/strip-2-of-2.png/in-the-way", "")
    expect run_command("in -o roll --dpi 5 --strips 50").exit_code == 3
    expect read_file_bytes("roll/strip-1-of-2.png") is none
  })
}

test "strips need a folder, and at least a row each" with scenarios {
  with_survey(ladder, () => {
    expect run_command("in --strips 50").stderr.contains("--strips needs --out")
    expect run_command("in -o roll --strips 0").exit_code == 2
    expect run_command("in -o roll --dpi 5 --strips 5")
      == CommandResult { exit_code: 2, stderr: "straps: --strips is less than one row of pixels\n" }
  })
}

test "the last strip has the rows that are left over" with scenarios {
  lines = """
    width 10
    line 0,0 100,0
    line 50,-40 50,40
    over 50,0 toward 100,0
    """
  with_survey(lines, () => {
    stdout = """
      2 straps: 0 closed, 2 with ends
      1 crossing: 1 surveyed, 0 inferred, 0 guessed
      0 conflicts
      strip-1-of-3.png: 1200 x 400 pixels, 120 x 40 mm, top left at -10,50
      strip-2-of-3.png: 1200 x 400 pixels, 120 x 40 mm, top left at -10,10
      strip-3-of-3.png: 1200 x 200 pixels, 120 x 20 mm, top left at -10,-30
      """
    expect run_command("in -o roll --dpi 254 --strips 40") == CommandResult { stdout: "{stdout}\n" }

    expect run_command("in -o whole.png --dpi 254").exit_code == 0
    joined = List.filled_by(3, index => saved_image("roll/strip-{index + 1}-of-3.png").rows)
    expect joined.flatten() == saved_image("whole.png").rows
  })
}
