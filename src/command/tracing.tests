// How the command joins lines into straps, and which lines it refuses.
import server/scenarios { CommandResult, run_command, write_file }
import /src/main { printed, saved_image, with_survey }

test "lines that touch, and stay close until they cross, are refused" with scenarios {
  with_survey("width 10\nline -50,0 80,0\nline -50,-10 0,0 20,-0.9 40,0.9 80,10\n", () => {
    stderr = "straps: line 3: this center line runs along line 2 near 10,-0.45\n"
    expect run_command("in") == CommandResult { exit_code: 1, stderr }
  })
}

test "a piece that a crossing swallows is let go, and its strap goes through or ends"
    with scenarios {
  lines = """
    width 10
    line -50,0 0,0
    line 0,0 1,0
    line 1,0 50,0
    line -47,-17 47,17
    line -50,100 0,100
    line 0,100 1,100
    line -47,83 47,117
    over 0,0 toward 50,0
    over 0,100 toward -50,100
    """
  with_survey(lines, () => {
    stdout = """
      4 straps: 0 closed, 4 with ends
      2 crossings: 2 surveyed, 0 inferred, 0 guessed
      0 conflicts
      strap 1: 100 mm, from -50,0 to 50,0
      strap 2: 99.96 mm, from -47,-17 to 47,17
      strap 3: 50 mm, from -50,100 to 0,100
      strap 4: 99.96 mm, from -47,83 to 47,117
      over 0,100 toward 10,100  # surveyed: strap 3 over 4
      over 0,0 toward 10,0  # surveyed: strap 1 over 2
      """
    expect run_command("in --list") == CommandResult { stdout: "{stdout}\n" }
  })
}

// Fifteen level lines of 0.8 mm, end to end. Each end meets one of the other strap's.
fn short_pieces(start: F64) -> Text {
  ends = List.filled_by(16, index => "{(start + 0.8 * F64(index)).to_fixed(1)},0")
  List.filled_by(15, index => "line {ends[index]} {ends[index + 1]}\n").join("")
}

test "pieces that would vanish over more than ten times snap are refused" with scenarios {
  level = "line -30,0 0,0\n{short_pieces(0.0)}line 12,0 40,0\n"
  rising = "line -30,-20 0.4,0\n{short_pieces(0.4)}line 12.4,0 40,20\n"
  with_survey("width 10\n{level}{rising}", () => {
    stderr =
      "straps: line 3: this line is too short to tell from a point. Remove it, or lower snap\n"
    expect run_command("in") == CommandResult { exit_code: 1, stderr }
  })
}

test "a U-shaped strap isn't turned down its stem" with scenarios {
  lines = "width 4\nline -6,40 -6,0 0,0 6,0 6,40\nline 0,0 0,-40\nover 0,0 toward 6,0\n"
  with_survey(lines, () => {
    stdout = """
      2 straps: 0 closed, 2 with ends
      1 crossing: 1 surveyed, 0 inferred, 0 guessed
      0 conflicts
      strap 1: 92 mm, from -6,40 to 6,40
      strap 2: 40 mm, from 0,0 to 0,-40
      over 0,0 toward 4,0  # surveyed: strap 1 over 2
      """
    expect run_command("in --list") == CommandResult { stdout: "{stdout}\n" }
  })
}

test "a star's point keeps its miter, though it's measured closely" with scenarios {
  with_survey("width 12\nline -10,-50 -0.4,-2 -0.2,-1 0,0 0.2,-1 0.4,-2 10,-50\n", () => {
    stdout = """
      1 strap: 0 closed, 1 with ends
      0 crossings: 0 surveyed, 0 inferred, 0 guessed
      0 conflicts
      strap 1: 101.98 mm, from -10,-50 to 10,-50
      picture: 520 x 1020 pixels, 52 x 102 mm, top left at -26,41
      """
    picture = printed("in --list --dpi 254", stdout)
    expect [20.0, 28.0].map(y => picture.ink_at(0.0, y)) == [:plain, :dark]

    write_file("in", "width 12\nline -10,-50 0,0 10,-50\n")
    expect run_command("in -o plain.png --dpi 254").exit_code == 0
    expect saved_image("plain.png").rows == picture.image.rows
  })
}

test "two loops that touch within snap are one strap that crosses itself" with scenarios {
  lines = """
    snap 2
    width 8
    loop 0,0 80,60 80,-60
    loop -1,1 -80,60 -80,-60
    over 0,0 toward 80,60
    """
  with_survey(lines, () => {
    stdout = """
      1 strap: 1 closed, 0 with ends
      1 crossing: 1 surveyed, 0 inferred, 0 guessed
      0 conflicts
      strap 1: 640 mm, closed, through 0,0
      over 0,0 toward 6.4,4.8  # surveyed: strap 1 over 1
      """
    expect run_command("in --list") == CommandResult { stdout: "{stdout}\n" }
  })
}

test "a star's point is kept when its pieces are lines in any order" with scenarios {
  lines = """
    width 12
    line 0.2,-1 0,0
    line -10,-50 -0.2,-1
    line 0.2,-1 10,-50
    line -0.2,-1 0,0
    """
  with_survey(lines, () => {
    stdout = """
      1 strap: 0 closed, 1 with ends
      0 crossings: 0 surveyed, 0 inferred, 0 guessed
      0 conflicts
      strap 1: 101.98 mm, from -10,-50 to 10,-50
      """
    expect run_command("in --list") == CommandResult { stdout: "{stdout}\n" }
  })
}
