// How the command reports losses, and rebuilds them.
import server/scenarios { CommandResult, run_command, write_file }
import /src/main { printed, with_survey }

test "a loss is reported, with its loose ends" with scenarios {
  lines = """
    width 10
    line 0,0 200,0
    line 85,-60 85,60
    line 115,-60 115,-20
    line 115,45 115,80
    over 85,0 toward 85,10
    loss 70,-30 130,-30 130,30 70,30
    """
  with_survey(lines, () => {
    stdout = """
      4 straps: 0 closed, 4 with ends
      1 crossing: 1 surveyed, 0 inferred, 0 guessed
      0 conflicts
      loss 1: 130 mm of strap, 1 crossing, 2 loose ends
        loose end at 115,45
        loose end at 115,-20
      """
    expect run_command("in") == CommandResult { stdout: "{stdout}\n" }
  })
}

test "the losses come after the overlaps, and before the listing" with scenarios {
  with_survey("width 10\nline -50,0 50,0\nline 0,2 0,50\nloss 90,0 99,0 99,9", () => {
    expect run_command("in --list").stdout
      .contains("near 0,4\nloss 1: 0 mm of strap, 0 crossings, 0 loose ends\nstrap 1: ")
  })
}

test "a loss is rebuilt from another repeat, and drawn in its own colors" with scenarios {
  lines = """
    width 10
    line -40,0 70,0
    line 130,0 240,0
    line 0,-60 0,60
    line 100,-60 100,-30
    line 100,30 100,60
    line 200,-60 200,60
    over 0,0 toward 10,0
    loss 70,-30 130,-30 130,30 70,30
    copy 0,0 toward 10,0 onto 100,0 toward 110,0
    """
  with_survey(lines, () => {
    stdout = """
      4 straps: 0 closed, 4 with ends
      3 crossings: 1 surveyed, 2 inferred, 0 guessed
      0 conflicts
      loss 1: 120 mm of strap, 1 crossing, 0 loose ends
      strap 1: 280 mm, from -40,0 to 240,0
      strap 2: 120 mm, from 0,-60 to 0,60
      strap 3: 120 mm, from 100,-60 to 100,60
      strap 4: 120 mm, from 200,-60 to 200,60
      over 0,0 toward 10,0  # surveyed: strap 1 over 2
      over 100,0 toward 100,10  # inferred: strap 3 over 1
      over 200,0 toward 210,0  # inferred: strap 1 over 4
      picture: 3000 x 1400 pixels, 300 x 140 mm, top left at -50,70
      """
    picture = printed("in --list --dpi 254", stdout)
    expect picture.inks_at([(80.0, 0.0), (80.0, 20.0), (100.0, 0.0), (60.0, 0.0), (60.0, 20.0)])
      == [:green, :gray, :blue, :plain, :white]
  })
}

test "a mirrored copy carries a plait on" with scenarios {
  lines = """
    width 8
    line 0,15 30,-15 60,15 75,0
    line 0,-15 30,15 60,-15 75,0
    over 15,0 toward 30,15
    loss 75,-50 200,-50 200,50 75,50
    copy 75,0 toward 75,10 onto 75,0 toward 75,10 mirrored
    """
  with_survey(lines, () => {
    stdout = """
      2 straps: 0 closed, 2 with ends
      5 crossings: 1 surveyed, 4 inferred, 0 guessed
      0 conflicts
      loss 1: 212.132 mm of strap, 2 crossings, 2 loose ends
        loose end at 150,15
        loose end at 150,-15
      strap 1: 212.132 mm, from 0,15 to 150,-15
      strap 2: 212.132 mm, from 0,-15 to 150,15
      over 15,0 toward 20.657,5.657  # surveyed: strap 2 over 1
      over 45,0 toward 50.657,5.657  # inferred: strap 1 over 2
      over 75,0 toward 80.657,5.657  # inferred: strap 2 over 1
      over 105,0 toward 110.657,5.657  # inferred: strap 1 over 2
      over 135,0 toward 140.657,5.657  # inferred: strap 2 over 1
      """
    expect run_command("in --list") == CommandResult { stdout: "{stdout}\n" }
  })
}

test "each copy takes the earlier ones, so a quarter rebuilds a whole" with scenarios {
  lines = """
    width 10
    loss 0,0 0,120 -120,120 -120,0
    copy 0,0 toward 1,0 onto 0,0 toward 0,1
    loss -120,0 -120,-120 120,-120 120,0
    copy 0,0 toward 1,0 onto 0,0 toward -1,0
    line 70,0 70,70 0,70
    line 100,0 0,100
    over 70,30 toward 70,70
    """
  with_survey(lines, () => {
    stdout = """
      2 straps: 2 closed, 0 with ends
      8 crossings: 1 surveyed, 7 inferred, 0 guessed
      0 conflicts
      loss 1: 281.421 mm of strap, 2 crossings, 0 loose ends
      loss 2: 562.843 mm of strap, 4 crossings, 0 loose ends
      """
    expect run_command("in") == CommandResult { stdout: "{stdout}\n" }
  })
}

test "a copy's ends are lengthened round a corner, or shortened, to meet mine" with scenarios {
  lines = """
    width 10
    line 64,260 64,200 200,200
    line 64,60 64,12
    line 124,3 200,3
    loss 70,-30 130,-30 130,30 70,30
    copy 0,200 toward 10,200 onto 0,0 toward 10,0
    """
  with_survey(lines, () => {
    stdout = """
      2 straps: 0 closed, 2 with ends
      0 crossings: 0 surveyed, 0 inferred, 0 guessed
      0 conflicts
      loss 1: 60.067 mm of strap, 0 crossings, 0 loose ends
      strap 1: 196 mm, from 64,260 to 200,200
      strap 2: 196.075 mm, from 64,60 to 200,3
      """
    expect run_command("in --list") == CommandResult { stdout: "{stdout}\n" }
  })
}

test "an end that's too far aside stays loose, and a sliver is left out" with scenarios {
  lines = """
    width 10
    line 0,200 200,200
    line 60,270 100,227 140,270
    line 0,0 49,0
    line 130,6 200,6
    loss 70,-30 130,-30 130,30 70,30
    copy 0,200 toward 10,200 onto 0,0 toward 10,0
    """
  with_survey(lines, () => {
    stdout = """
      4 straps: 0 closed, 4 with ends
      0 crossings: 0 surveyed, 0 inferred, 0 guessed
      0 conflicts
      loss 1: 60 mm of strap, 0 crossings, 2 loose ends
        loose end at 130,6
        loose end at 130,0
      """
    expect run_command("in") == CommandResult { stdout: "{stdout}\n" }
  })
}

const saltire = "width 10\nline 0,0 60,60\nline 0,60 60,0"

test "a crossing that's rebuilt as a corner has two loose ends" with scenarios {
  too_far = """
    line 150,-30 189,9
    line 150,90 189,51
    line 231,51 260,80
    line 231,9 260,-20
    loss 190,-10 210,-10 210,70 190,70
    copy 30,30 toward 40,30 onto 210,30 toward 220,30
    """
  with_survey("{saltire}\n{too_far}", () => {
    stdout = """
      5 straps: 0 closed, 5 with ends
      1 crossing: 0 surveyed, 0 inferred, 1 guessed
      0 conflicts
      loss 1: 56.569 mm of strap, 0 crossings, 2 loose ends
        loose end at 210,30
        loose end at 210,30
      """
    expect run_command("in") == CommandResult { stdout: "{stdout}\n" }
  })
}

test "a crossing that's rebuilt as a corner is loose, even beside a corner of mine" with scenarios {
  met = """
    line 180,0 210,30
    line 180,60 210,30
    line 240,60 280,100
    line 240,0 280,-40
    loss 211,-10 240,-10 240,70 211,70
    copy 30,30 toward 40,30 onto 211,30 toward 220,30
    """
  with_survey("{saltire}\n{met}", () => {
    stdout = """
      4 straps: 0 closed, 4 with ends
      1 crossing: 0 surveyed, 0 inferred, 1 guessed
      0 conflicts
      1 overlap without a crossing
        strap 3 is drawn over strap 4 near 207.933,29.763
      loss 1: 83.451 mm of strap, 0 crossings, 2 loose ends
        loose end at 211,30
        loose end at 211,30
      """
    expect run_command("in") == CommandResult { stdout: "{stdout}\n" }
  })
}

test "a copied corner that only touches the outline isn't loose" with scenarios {
  lines = """
    width 10
    line 0,0 30,30 0,60
    line 150,-30 189,9
    line 150,90 189,51
    loss 190,-10 210,-10 210,70 190,70
    copy 30,30 toward 40,30 onto 210,30 toward 220,30
    """
  with_survey(lines, () => {
    stdout = """
      2 straps: 0 closed, 2 with ends
      0 crossings: 0 surveyed, 0 inferred, 0 guessed
      0 conflicts
      loss 1: 56.569 mm of strap, 0 crossings, 0 loose ends
      """
    expect run_command("in") == CommandResult { stdout: "{stdout}\n" }
  })
}

test "a bad outline, or a copy that runs along a line of mine, is refused" with scenarios {
  with_survey("width 10\nline 0,0 200,0\nloss 70,-30 130,30 130,-30 70,40\n", () => {
    expect run_command("in")
      == CommandResult { exit_code: 1, stderr: "straps: line 3: this outline crosses itself\n" }

    write_file(
      "in",
      """
        width 10
        line 0,200 200,200
        line 0,0 200,0
        loss 70,-30 130,-30 130,30 70,30
        copy 0,200 toward 10,200 onto 0,0 toward 10,0
        """,
    )
    stderr = "straps: line 5: this center line runs along line 3 near 100,0\n"
    expect run_command("in") == CommandResult { exit_code: 1, stderr }
  })
}
