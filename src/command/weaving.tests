// What the command reports of crossings and conflicts.
import random
import server/scenarios { CommandResult, run_command }
import /src/main { ladder, saved_image, with_survey }
import /src/panels { Panel }
import /src/plain_report
import /src/printout { Printout }

test "the listing has every strap and crossing" with scenarios {
  with_survey(ladder, () => {
    stdout = """
      4 straps: 0 closed, 4 with ends
      3 crossings: 1 surveyed, 2 inferred, 0 guessed
      0 conflicts
      strap 1: 90 mm, from 0,0 to 90,0
      strap 2: 60 mm, from 20,-30 to 20,30
      strap 3: 60 mm, from 45,-30 to 45,30
      strap 4: 60 mm, from 70,-30 to 70,30
      over 20,0 toward 30,0  # surveyed: strap 1 over 2
      over 45,0 toward 45,10  # inferred: strap 3 over 1
      over 70,0 toward 80,0  # inferred: strap 1 over 4
      """
    expect run_command("in --list") == CommandResult { stdout: "{stdout}\n" }
  })
}

test "evidence that doesn't alternate is kept, and listed" with scenarios {
  with_survey("{ladder}\nover 45,0 toward 0,0", () => {
    stdout = """
      4 straps: 0 closed, 4 with ends
      3 crossings: 2 surveyed, 1 inferred, 0 guessed
      1 conflict
        strap 1 is over at both 20,0 (surveyed) and 45,0 (surveyed)
      """
    expect run_command("in") == CommandResult { stdout: "{stdout}\n" }
  })
}

test "a loop with one crossing can't alternate" with scenarios {
  with_survey("width 10\nloop 0,0 90,0 0,90\nline 40,-20 40,20", () => {
    expect run_command("in").stdout
      .ends_with("1 conflict\n  strap 2 is closed, and its only crossing is 40,0 (guessed)\n")
  })
}

test "a whole survey with evidence and measuring error is reported truly" (seed: u32)
    with scenarios {
  var rng = random.new(seed)
  panel = Panel.draw(edit rng)
  seen = plain_report.draw_evidence(panel, edit rng)
  with_survey(panel.survey(edit rng) + plain_report.over_lines(panel, seen, edit rng), () => {
    result = run_command("in --list")
    expect result.stderr == "" and result.exit_code == 0
    plain_report.check(result.stdout, panel, seen)
  })
}

const plait = """
  width 8
  line 0,15 30,-15 60,15 90,-15 120,15 150,-15 180,15
  line 0,-15 30,15 60,-15 90,15 120,-15 150,15 180,-15
  over 45,0 toward 60,15
  over 135,0 toward 150,-15
  """

test "the crossings between two that disagree are only guessed" with scenarios {
  with_survey(plait, () => {
    stdout = """
      2 straps: 0 closed, 2 with ends
      6 crossings: 2 surveyed, 2 inferred, 2 guessed
      2 conflicts
        strap 1 is over at both 105,0 (guessed) and 135,0 (surveyed)
        strap 2 is under at both 105,0 (guessed) and 135,0 (surveyed)
      strap 1: 254.558 mm, from 0,15 to 180,15
      strap 2: 254.558 mm, from 0,-15 to 180,-15
      over 15,0 toward 20.657,5.657  # inferred: strap 2 over 1
      over 45,0 toward 50.657,5.657  # surveyed: strap 1 over 2
      over 75,0 toward 80.657,5.657  # guessed: strap 2 over 1
      over 105,0 toward 110.657,5.657  # guessed: strap 1 over 2
      over 135,0 toward 140.657,-5.657  # surveyed: strap 1 over 2
      over 165,0 toward 170.657,-5.657  # inferred: strap 2 over 1
      """
    expect run_command("in --list") == CommandResult { stdout: "{stdout}\n" }

    report = run_command("in -o out.png --dpi 25").stdout
    expect report.ends_with("top left at -13,31\n")
    picture = Printout.of(saved_image("out.png"), report)
    expect [15.0, 45.0, 75.0, 105.0, 135.0, 165.0].map(x => picture.ink_at(x, 0.0))
      == [:blue, :plain, :red, :red, :plain, :blue]
  })
}

test "a crossing beside a conflict is inferred, if the other way would be worse" with scenarios {
  lines = """
    width 10
    line -20,0 100,0
    line -20,40 100,40
    line -20,80 100,80
    line 0,-20 0,100
    line 40,-20 40,100
    line 80,-20 80,100
    over 0,0 toward 20,0
    over 80,0 toward 100,0
    over 0,80 toward 20,80
    over 80,80 toward 100,80
    over 40,40 toward 40,60
    """
  with_survey(lines, () => {
    stdout = """
      6 straps: 0 closed, 6 with ends
      9 crossings: 5 surveyed, 4 inferred, 0 guessed
      4 conflicts
        strap 2 is under at both 0,40 (inferred) and 40,40 (surveyed)
        strap 2 is under at both 40,40 (surveyed) and 80,40 (inferred)
        strap 5 is over at both 40,0 (inferred) and 40,40 (surveyed)
        strap 5 is over at both 40,40 (surveyed) and 40,80 (inferred)
      """
    expect run_command("in") == CommandResult { stdout: "{stdout}\n" }
  })
}

test "a loop's only crossing is a conflict, even if it was surveyed" with scenarios {
  lines = """
    width 10
    loop 0,0 120,0 120,120 0,120
    line 60,-30 60,30
    over 60,0 toward 60,30
    """
  with_survey(lines, () => {
    stdout = """
      2 straps: 1 closed, 1 with ends
      1 crossing: 1 surveyed, 0 inferred, 0 guessed
      1 conflict
        strap 2 is closed, and its only crossing is 60,0 (surveyed)
      """
    expect run_command("in") == CommandResult { stdout: "{stdout}\n" }
  })
}

test "two over lines that disagree are refused" with scenarios {
  lines = """
    width 10
    line 0,0 100,0
    line 50,-40 50,40
    over 50,0 toward 100,0
    over 50,1 toward 50,40
    """
  with_survey(lines, () => {
    stderr = "straps: line 5: line 4 puts the other strap on top at this crossing\n"
    expect run_command("in") == CommandResult { exit_code: 1, stderr }
  })
}
