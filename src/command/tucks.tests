// What the command does with `tuck`.
import random
import server/scenarios { CommandResult, run_command, write_file }
import /src/main { printed, with_survey }
import /src/panels { Panel }
import /src/plain_report

const framed = """
  width 10
  loop 0,0 120,0 120,120 0,120
  line 40,0 40,120
  line 80,0 80,120
  line 0,40 120,40
  line 0,80 120,80
  over 40,40 toward 50,40
  """

test "ends on a frame are tucked under it, and only take a turn without tuck" with scenarios {
  with_survey("{framed}\ntuck\n", () => {
    stdout = """
      5 straps: 1 closed, 4 with ends
      4 crossings: 1 surveyed, 3 inferred, 0 guessed
      8 tucked ends
      0 conflicts
      strap 1: 120 mm, from 40,0 to 40,120
      strap 2: 120 mm, from 80,0 to 80,120
      strap 3: 120 mm, from 0,40 to 120,40
      strap 4: 120 mm, from 0,80 to 120,80
      strap 5: 480 mm, closed, through 0,0
      over 40,80 toward 40,90  # inferred: strap 1 over 4
      over 80,80 toward 90,80  # inferred: strap 4 over 2
      over 40,40 toward 50,40  # surveyed: strap 3 over 1
      over 80,40 toward 80,50  # inferred: strap 2 over 3
      tucked end at 40,120: strap 1 under 5
      tucked end at 80,120: strap 2 under 5
      tucked end at 0,80: strap 4 under 5
      tucked end at 120,80: strap 4 under 5
      tucked end at 0,40: strap 3 under 5
      tucked end at 120,40: strap 3 under 5
      tucked end at 40,0: strap 1 under 5
      tucked end at 80,0: strap 2 under 5
      picture: 1500 x 1500 pixels, 150 x 150 mm, top left at -15,135
      """
    picture = printed("in --list --dpi 254", stdout)
    expect [0.5, 4.5, 8.0].map(y => picture.ink_at(40.0, y)) == [:plain, :dark, :plain]
  })

  with_survey(framed, () => {
    stdout = """
      5 straps: 1 closed, 4 with ends
      12 crossings: 1 surveyed, 11 inferred, 0 guessed
      0 conflicts
      """
    expect run_command("in") == CommandResult { stdout: "{stdout}\n" }
  })
}

test "a strap alternates as if the tuck weren't there" with scenarios {
  lines = """
    tuck
    width 10
    line -40,0 140,0
    line 0,-40 0,40
    line 100,-40 100,40
    line 50,40 50,0
    over 0,0 toward 10,0
    """
  with_survey(lines, () => {
    stdout = """
      4 straps: 0 closed, 4 with ends
      2 crossings: 1 surveyed, 1 inferred, 0 guessed
      1 tucked end
      0 conflicts
      strap 1: 180 mm, from -40,0 to 140,0
      strap 2: 80 mm, from 0,-40 to 0,40
      strap 3: 80 mm, from 100,-40 to 100,40
      strap 4: 40 mm, from 50,40 to 50,0
      over 0,0 toward 10,0  # surveyed: strap 1 over 2
      over 100,0 toward 100,10  # inferred: strap 3 over 1
      tucked end at 50,0: strap 4 under 1
      """
    expect run_command("in --list") == CommandResult { stdout: "{stdout}\n" }
  })
}

test "a conflict reaches across a tuck" with scenarios {
  lines = """
    width 10
    line -40,0 140,0
    line 0,-40 0,40
    line 100,-40 100,40
    line 50,40 50,0
    over 0,0 toward 10,0
    over 100,0 toward 110,0
    tuck
    """
  with_survey(lines, () => {
    stdout = """
      4 straps: 0 closed, 4 with ends
      2 crossings: 2 surveyed, 0 inferred, 0 guessed
      1 tucked end
      1 conflict
        strap 1 is over at both 0,0 (surveyed) and 100,0 (surveyed)
      """
    expect run_command("in") == CommandResult { stdout: "{stdout}\n" }
  })
}

test "nothing is inferred through a tuck, and a strap may tuck under itself" with scenarios {
  lines = """
    width 10
    tuck
    line -40,0 140,0
    line 0,-40 0,40
    line 100,0.3 100,100
    line 60,60 140,60
    line 200,0 200,100 260,100 260,50 200,50
    over 0,0 toward 10,0
    """
  with_survey(lines, () => {
    stdout = """
      5 straps: 0 closed, 5 with ends
      2 crossings: 1 surveyed, 0 inferred, 1 guessed
      2 tucked ends
      0 conflicts
      """
    expect run_command("in") == CommandResult { stdout: "{stdout}\n" }
  })
}

test "four arms are still a crossing, and an end that stops short isn't tucked" with scenarios {
  lines = """
    width 10
    tuck
    line -40,0 140,0
    line 0,-40 0,0
    line 0,0 0,40
    line 100,40 100,20
    over 0,0 toward 10,0
    """
  with_survey(lines, () => {
    stdout = """
      3 straps: 0 closed, 3 with ends
      1 crossing: 1 surveyed, 0 inferred, 0 guessed
      0 tucked ends
      0 conflicts
      """
    expect run_command("in") == CommandResult { stdout: "{stdout}\n" }
  })
}

test "a copied end is tucked, and in a loss it's loose and not a crossing" with scenarios {
  lines = """
    width 10
    tuck
    line -40,0 170,0
    line 230,0 280,0
    line 200,60 200,100
    line 0,0 0,100
    line -20,30 20,30
    loss 170,-30 230,-30 230,60 170,60
    copy 0,0 toward 10,0 onto 200,0 toward 210,0
    """
  with_survey(lines, () => {
    stdout = """
      5 straps: 0 closed, 5 with ends
      2 crossings: 0 surveyed, 0 inferred, 2 guessed
      2 tucked ends
      0 conflicts
      loss 1: 160 mm of strap, 1 crossing, 3 loose ends
        loose end at 180,30
        loose end at 220,30
        loose end at 200,0
      """
    expect run_command("in") == CommandResult { stdout: "{stdout}\n" }
  })
}

test "a corner that touches a frame, or a strap at its corner from outside, turns it aside"
    with scenarios {
  (line, straps) = each(
    ("line 50,100 150,0 250,100", "1 strap: 0 closed"),
    ("line 0,0 -80,-80", "1 strap: 0 closed"),
    ("line 50,100 150,20 250,100", "2 straps: 1 closed"),
    ("line 20,0 -80,-80", "2 straps: 1 closed"),
  )
  with_survey("tuck\nwidth 20\nloop 0,0 300,0 300,300 0,300\nwidth 12\n{line}", () => {
    expect run_command("in").stdout.starts_with(straps)
  })
}

test "a second tuck is refused" with scenarios {
  with_survey("tuck\nwidth 10\nline 0,0 100,0\ntuck\n", () => {
    expect run_command("in")
      == CommandResult { exit_code: 1, stderr: "straps: line 4: tuck is given twice\n" }
  })
}

test "an over line that agrees with its tuck changes nothing" with scenarios {
  with_survey("{framed}\ntuck", () => {
    write_file("by-hand", "{framed}\ntuck\nover 40,0 toward 50,0\nover 80,0 toward 90,0")
    expect run_command("by-hand --list") == run_command("in --list")
  })
}

test "an end that I saw on top stays there, as a surveyed crossing" with scenarios {
  lines = """
    width 10
    tuck
    line -40,0 140,0
    line 0,-40 0,40
    line 50,40 50,0
    line 100,40 100,0
    over 50,0 toward 50,40
    """
  with_survey(lines, () => {
    stdout = """
      4 straps: 0 closed, 4 with ends
      2 crossings: 1 surveyed, 1 inferred, 0 guessed
      1 tucked end
      0 conflicts
      strap 1: 180 mm, from -40,0 to 140,0
      strap 2: 80 mm, from 0,-40 to 0,40
      strap 3: 40 mm, from 50,40 to 50,0
      strap 4: 40 mm, from 100,40 to 100,0
      over 0,0 toward 10,0  # inferred: strap 1 over 2
      over 50,0 toward 50,-10  # surveyed: strap 3 over 1
      tucked end at 100,0: strap 4 under 1
      picture: 2000 x 1000 pixels, 200 x 100 mm, top left at -50,50
      """
    picture = printed("in --list --dpi 254", stdout)

    // The level strap's border is under the first end's face, and over the second's.
    expect [50.0, 100.0].map(x => picture.ink_at(x, 4.45)) == [:plain, :dark]
  })
}

test "a framed survey with evidence and measuring error is tucked and reported truly" (seed: u32)
    with scenarios {
  var rng = random.new(seed)
  panel = Panel.draw_framed(edit rng)
  seen = plain_report.draw_evidence(panel, edit rng)
  with_survey(
    "{panel.survey(edit rng)}tuck\n{plain_report.over_lines(panel, seen, edit rng)}",
    () => {
      result = run_command("in --list")
      expect result.stderr == "" and result.exit_code == 0
      plain_report.check_tucked(result.stdout, panel, seen)
    },
  )
}

test "a frame hides a crossing beside it, but not one whose own point is under it" with scenarios {
  lines = """
    tuck
    width 10
    line -60,0 160,0
    line -8,0 30,38
    line 8,0 -30,38
    line 96,0 130,34
    line 104,0 70,34
    """
  with_survey(lines, () => {
    stdout = """
      5 straps: 0 closed, 5 with ends
      2 crossings: 0 surveyed, 0 inferred, 2 guessed
      4 tucked ends
      0 conflicts
      picture: 2400 x 670 pixels, 240 x 67 mm, top left at -70,52
      """
    expect printed("in --dpi 254", stdout)
        .inks_at([(0.0, 3.5), (0.0, 4.5), (0.0, 5.5), (100.0, 4.0)])
      == [:plain, :dark, :red, :red]
  })
}
