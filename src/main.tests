// These tests run the real main on a simulated machine.
import server/scenarios {
  CommandResult, check_all_or_nothing, read_file, read_file_bytes, run_command, write_file,
}
import ./png_reader { Image, read_png }

// Runs a test's commands on a machine where the file `in` holds this survey.
fn with_survey(text: Str, scene: fn()) {
  scenarios.run(main, autostart: false, files: [("in", text)], scene)
}

const ladder = """
  width 10
  line 0,0 90,0
  line 20,-30 20,30
  line 45,-30 45,30
  line 70,-30 70,30
  over 20,0 toward 0,0
  """

test "the listing has every strap and crossing" with scenarios {
  with_survey(ladder, () => {
    stdout = """
      4 straps: 0 closed, 4 with ends
      3 crossings: 1 surveyed, 2 inferred, 0 guessed
      0 conflicts
      strap 1: 90 mm, from 0,0 to 90,0
      strap 2: 60 mm, from 20,-30 to 20,30
      strap 3: 60 mm, from 45,-30 to 45,30
      strap 4: 60 mm, from 70,-30 to 70,30
      over 20,0 toward 30,0  # surveyed: strap 1 over 2
      over 45,0 toward 45,10  # inferred: strap 3 over 1
      over 70,0 toward 80,0  # inferred: strap 1 over 4
      """
    expect run_command("in --list") == CommandResult { stdout: "{stdout}\n" }
  })
}

test "evidence that doesn't alternate is kept, and listed" with scenarios {
  with_survey("{ladder}\nover 45,0 toward 0,0", () => {
    stdout = """
      4 straps: 0 closed, 4 with ends
      3 crossings: 2 surveyed, 1 inferred, 0 guessed
      1 conflict
        strap 1 is over at both 20,0 (surveyed) and 45,0 (surveyed)
      """
    expect run_command("in") == CommandResult { stdout: "{stdout}\n" }
  })
}

test "a loop with one crossing can't alternate" with scenarios {
  with_survey("width 10\nloop 0,0 90,0 0,90\nline 40,-20 40,20", () => {
    expect run_command("in").stdout
      .ends_with("1 conflict\n  strap 2 is closed, and its only crossing is 40,0 (guessed)\n")
  })
}

test "a bad survey exits with 1, and a missing one with 2" with scenarios {
  with_survey("width 9\nline 0,0", () => {
    expect run_command("in")
      == CommandResult { exit_code: 1, stderr: "straps: line 2: expected line X,Y X,Y ...\n" }
    expect run_command("x")
      == CommandResult { exit_code: 2, stderr: "straps: \"x\": no such file or folder\n" }
  })
}

fn saved_image(path: Str) -> Image {
  read_png(read_file_bytes(path) else panic("it wasn't saved"))
}

test "the picture is saved, and the report says where it goes" with scenarios {
  with_survey(ladder, () => {
    expect run_command("in -o out.png --dpi 25").stdout
      .ends_with("picture: 109 x 79 pixels, 110.772 x 80.285 mm, top left at -10,40\n")

    // The crossings are 40 mm from the top. The middle one wasn't seen, and the first was.
    row = saved_image("out.png").rows[39]
    expect row[29] == row[40] and row[54] != row[40]
  })
}

test "bands that overlap without crossing are pointed out" with scenarios {
  with_survey("width 10\nline -50,0 50,0\nline 0,2 0,50", () => {
    expect run_command("in").stdout
      .ends_with("1 overlap without a crossing\n  strap 1 is drawn over strap 2 near 0,4\n")
  })
}

test "the survey is never overwritten, and a failed save exits with 3" with scenarios {
  with_survey(ladder, () => {
    expect run_command("in -o ./in")
      == CommandResult { exit_code: 2, stderr: "straps: --out would overwrite the survey\n" }
    expect read_file("in") == ladder
    expect run_command("in -o missing/out.png --dpi 5").exit_code == 3
  })
}

test "a picture that a PNG can't hold is refused" with scenarios {
  with_survey("width 500000\nline -500000,0 500000,0 -500000,9000", () => {
    expect run_command("in -o out.png --dpi 25400")
      == CommandResult { exit_code: 2, stderr: "straps: that's too large for a PNG. Lower --dpi\n" }
  })
}

test "whatever fails, no half of a picture is left" with scenarios {
  with_survey(ladder, () => check_all_or_nothing("in -o out.png --dpi 5"))
}

test "the strips, edge to edge, are the whole picture" with scenarios {
  with_survey("{ladder}\nline 0,-25 90,21", () => {
    expect run_command("in -o whole.png --dpi 25").exit_code == 0
    placements = """
      strip-1-of-3.png: 113 x 29 pixels, 114.837 x 29.472 mm, top left at -12,40
      strip-2-of-3.png: 113 x 29 pixels, 114.837 x 29.472 mm, top left at -12,10.528
      strip-3-of-3.png: 113 x 21 pixels, 114.837 x 21.341 mm, top left at -12,-18.943
      """
    expect run_command("in -o roll --dpi 25 --strips 30").stdout.ends_with("{placements}\n")
    joined = List.filled_by(3, index => saved_image("roll/strip-{index + 1}-of-3.png").rows)
    expect joined.flatten() == saved_image("whole.png").rows
  })
}

test "a run that fails leaves no mix of old and new strips" with scenarios {
  with_survey(ladder, () => {
    write_file("roll/strip-1-of-2.png", "old")
    write_file("roll/strip-2-of-2.png/in-the-way", "")
    expect run_command("in -o roll --dpi 5 --strips 50").exit_code == 3
    expect read_file_bytes("roll/strip-1-of-2.png") is none
  })
}

test "strips need a folder, and at least a row each" with scenarios {
  with_survey(ladder, () => {
    expect run_command("in --strips 50").stderr.contains("--strips needs --out")
    expect run_command("in -o roll --strips 0").exit_code == 2
    expect run_command("in -o roll --dpi 5 --strips 5")
      == CommandResult { exit_code: 2, stderr: "straps: --strips is less than one row of pixels\n" }
  })
}
