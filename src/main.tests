// These tests run the real main on a simulated machine.
import random
import server/scenarios {
  CommandResult, check_all_or_nothing, read_file, read_file_bytes, run_command, write_file,
}
import ./panels { Panel }
import ./plain_report
import ./png_reader { Image, read_png }
import ./printout { Ink, Printout }
import ./samples { Remnant }

// Runs a test's commands on a machine where the file `in` holds this survey.
fn with_survey(text: Str, scene: fn()) {
  scenarios.run(main, autostart: false, files: [("in", text)], scene)
}

const ladder = """
  width 10
  line 0,0 90,0
  line 20,-30 20,30
  line 45,-30 45,30
  line 70,-30 70,30
  over 20,0 toward 0,0
  """

test "the listing has every strap and crossing" with scenarios {
  with_survey(ladder, () => {
    stdout = """
      4 straps: 0 closed, 4 with ends
      3 crossings: 1 surveyed, 2 inferred, 0 guessed
      0 conflicts
      strap 1: 90 mm, from 0,0 to 90,0
      strap 2: 60 mm, from 20,-30 to 20,30
      strap 3: 60 mm, from 45,-30 to 45,30
      strap 4: 60 mm, from 70,-30 to 70,30
      over 20,0 toward 30,0  # surveyed: strap 1 over 2
      over 45,0 toward 45,10  # inferred: strap 3 over 1
      over 70,0 toward 80,0  # inferred: strap 1 over 4
      """
    expect run_command("in --list") == CommandResult { stdout: "{stdout}\n" }
  })
}

test "evidence that doesn't alternate is kept, and listed" with scenarios {
  with_survey("{ladder}\nover 45,0 toward 0,0", () => {
    stdout = """
      4 straps: 0 closed, 4 with ends
      3 crossings: 2 surveyed, 1 inferred, 0 guessed
      1 conflict
        strap 1 is over at both 20,0 (surveyed) and 45,0 (surveyed)
      """
    expect run_command("in") == CommandResult { stdout: "{stdout}\n" }
  })
}

test "a loop with one crossing can't alternate" with scenarios {
  with_survey("width 10\nloop 0,0 90,0 0,90\nline 40,-20 40,20", () => {
    expect run_command("in").stdout
      .ends_with("1 conflict\n  strap 2 is closed, and its only crossing is 40,0 (guessed)\n")
  })
}

test "a whole survey with evidence and measuring error is reported truly" (seed: u32)
    with scenarios {
  var rng = random.new(seed)
  panel = Panel.draw(edit rng)
  seen = plain_report.draw_evidence(panel, edit rng)
  with_survey(panel.survey(edit rng) + plain_report.over_lines(panel, seen, edit rng), () => {
    result = run_command("in --list")
    expect result.stderr == "" and result.exit_code == 0
    plain_report.check(result.stdout, panel, seen)
  })
}

test "a bad survey exits with 1, and a missing one with 2" with scenarios {
  with_survey("width 9\nline 0,0", () => {
    expect run_command("in")
      == CommandResult { exit_code: 1, stderr: "straps: line 2: expected line X,Y X,Y ...\n" }
    expect run_command("x")
      == CommandResult { exit_code: 2, stderr: "straps: \"x\": no such file or folder\n" }
  })
}

test "lines that touch, and stay close until they cross, are refused" with scenarios {
  with_survey("width 10\nline -50,0 80,0\nline -50,-10 0,0 20,-0.9 40,0.9 80,10\n", () => {
    stderr = "straps: line 3: this center line runs along line 2 near 10,-0.45\n"
    expect run_command("in") == CommandResult { exit_code: 1, stderr }
  })
}

test "a piece that a crossing swallows is let go, and its strap goes through or ends"
    with scenarios {
  lines = """
    width 10
    line -50,0 0,0
    line 0,0 1,0
    line 1,0 50,0
    line -47,-17 47,17
    line -50,100 0,100
    line 0,100 1,100
    line -47,83 47,117
    over 0,0 toward 50,0
    over 0,100 toward -50,100
    """
  with_survey(lines, () => {
    stdout = """
      4 straps: 0 closed, 4 with ends
      2 crossings: 2 surveyed, 0 inferred, 0 guessed
      0 conflicts
      strap 1: 100 mm, from -50,0 to 50,0
      strap 2: 99.96 mm, from -47,-17 to 47,17
      strap 3: 50 mm, from -50,100 to 0,100
      strap 4: 99.96 mm, from -47,83 to 47,117
      over 0,100 toward 10,100  # surveyed: strap 3 over 4
      over 0,0 toward 10,0  # surveyed: strap 1 over 2
      """
    expect run_command("in --list") == CommandResult { stdout: "{stdout}\n" }
  })
}

// Fifteen level lines of 0.8 mm, end to end. Each end meets one of the other strap's.
fn short_pieces(start: F64) -> Text {
  ends = List.filled_by(16, index => "{(start + 0.8 * F64(index)).to_fixed(1)},0")
  List.filled_by(15, index => "line {ends[index]} {ends[index + 1]}\n").join("")
}

test "pieces that would vanish over more than ten times snap are refused" with scenarios {
  level = "line -30,0 0,0\n{short_pieces(0.0)}line 12,0 40,0\n"
  rising = "line -30,-20 0.4,0\n{short_pieces(0.4)}line 12.4,0 40,20\n"
  with_survey("width 10\n{level}{rising}", () => {
    stderr =
      "straps: line 3: this line is too short to tell from a point. Remove it, or lower snap\n"
    expect run_command("in") == CommandResult { exit_code: 1, stderr }
  })
}

test "a U-shaped strap isn't turned down its stem" with scenarios {
  lines = "width 4\nline -6,40 -6,0 0,0 6,0 6,40\nline 0,0 0,-40\nover 0,0 toward 6,0\n"
  with_survey(lines, () => {
    stdout = """
      2 straps: 0 closed, 2 with ends
      1 crossing: 1 surveyed, 0 inferred, 0 guessed
      0 conflicts
      strap 1: 92 mm, from -6,40 to 6,40
      strap 2: 40 mm, from 0,0 to 0,-40
      over 0,0 toward 4,0  # surveyed: strap 1 over 2
      """
    expect run_command("in --list") == CommandResult { stdout: "{stdout}\n" }
  })
}

fn saved_image(path: Str) -> Image {
  read_png(read_file_bytes(path) else panic("it wasn't saved"))
}

// Runs the command with `-o out.png`, checks its whole report, and returns the picture.
fn printed(arguments: Str, stdout: Str) -> Printout {
  expect run_command("{arguments} -o out.png") == CommandResult { stdout: "{stdout}\n" }
  Printout.of(saved_image("out.png"), stdout)
}

const plait = """
  width 8
  line 0,15 30,-15 60,15 90,-15 120,15 150,-15 180,15
  line 0,-15 30,15 60,-15 90,15 120,-15 150,15 180,-15
  over 45,0 toward 60,15
  over 135,0 toward 150,-15
  """

test "the crossings between two that disagree are only guessed" with scenarios {
  with_survey(plait, () => {
    stdout = """
      2 straps: 0 closed, 2 with ends
      6 crossings: 2 surveyed, 2 inferred, 2 guessed
      2 conflicts
        strap 1 is over at both 105,0 (guessed) and 135,0 (surveyed)
        strap 2 is under at both 105,0 (guessed) and 135,0 (surveyed)
      strap 1: 254.558 mm, from 0,15 to 180,15
      strap 2: 254.558 mm, from 0,-15 to 180,-15
      over 15,0 toward 20.657,5.657  # inferred: strap 2 over 1
      over 45,0 toward 50.657,5.657  # surveyed: strap 1 over 2
      over 75,0 toward 80.657,5.657  # guessed: strap 2 over 1
      over 105,0 toward 110.657,5.657  # guessed: strap 1 over 2
      over 135,0 toward 140.657,-5.657  # surveyed: strap 1 over 2
      over 165,0 toward 170.657,-5.657  # inferred: strap 2 over 1
      """
    expect run_command("in --list") == CommandResult { stdout: "{stdout}\n" }

    report = run_command("in -o out.png --dpi 25").stdout
    expect report.ends_with("top left at -13,31\n")
    picture = Printout.of(saved_image("out.png"), report)
    expect [15.0, 45.0, 75.0, 105.0, 135.0, 165.0].map(x => picture.ink_at(x, 0.0))
      == [:blue, :plain, :red, :red, :plain, :blue]
  })
}

test "a crossing beside a conflict is inferred, if the other way would be worse" with scenarios {
  lines = """
    width 10
    line -20,0 100,0
    line -20,40 100,40
    line -20,80 100,80
    line 0,-20 0,100
    line 40,-20 40,100
    line 80,-20 80,100
    over 0,0 toward 20,0
    over 80,0 toward 100,0
    over 0,80 toward 20,80
    over 80,80 toward 100,80
    over 40,40 toward 40,60
    """
  with_survey(lines, () => {
    stdout = """
      6 straps: 0 closed, 6 with ends
      9 crossings: 5 surveyed, 4 inferred, 0 guessed
      4 conflicts
        strap 2 is under at both 0,40 (inferred) and 40,40 (surveyed)
        strap 2 is under at both 40,40 (surveyed) and 80,40 (inferred)
        strap 5 is over at both 40,0 (inferred) and 40,40 (surveyed)
        strap 5 is over at both 40,40 (surveyed) and 40,80 (inferred)
      """
    expect run_command("in") == CommandResult { stdout: "{stdout}\n" }
  })
}

test "the picture is saved, and the report says where it goes" with scenarios {
  with_survey(ladder, () => {
    report = run_command("in -o out.png --dpi 25").stdout
    expect report.ends_with("picture: 109 x 79 pixels, 110.772 x 80.285 mm, top left at -10,40\n")

    // The first crossing was seen, so it's like the strap beyond it. The middle one wasn't.
    picture = Printout.of(saved_image("out.png"), report)
    expect [20.0, 31.0, 45.0].map(x => picture.ink_at(x, 0.0)) == [:plain, :plain, :blue]
  })
}

// Draws bands 14 mm wide with a border of 1.5, and checks the report and the ink at each place.
fn check_panel(lines: Str, stdout: Str, places: [(F64, F64)], inks: [Ink]) {
  with_survey("width 14\nborder 1.5\n{lines}\n", () => {
    expect printed("in --dpi 254", stdout).inks_at(places) == inks
  })
}

fn lone_strap_report(width_mm: Int) -> Text {
  """
    1 strap: 0 closed, 1 with ends
    0 crossings: 0 surveyed, 0 inferred, 0 guessed
    0 conflicts
    picture: {width_mm * 10} x 340 pixels, {width_mm} x 34 mm, top left at -10,17
    """
}

test "a strap that breaks off just past a corner keeps its border" with scenarios {
  lines = each("line 0,0 30,0 30,3", "line 30,3 30,0\nline 0,0 30,0")
  places = [(29.3, 4.5), (27.0, 4.0), (33.0, 0.0), (32.0, 5.0)]
  check_panel(lines, lone_strap_report(57), places, [:dark, :plain, :plain, :white])
}

test "a strap that breaks off just past a gentle turn keeps its border" with scenarios {
  check_panel("line 0,0 30,0 32,2", lone_strap_report(57), [(29.3, 5.0)], [:dark])
}

test "a last piece that's shorter than the border doesn't thin it" with scenarios {
  if each(true, false) {
    places = [(33.0, -0.25), (33.0, -0.8)]
    check_panel("line 0,0 30,0 30,1", lone_strap_report(57), places, [:dark, :plain])
  } else {
    places = [(29.6, 0.0), (29.0, 0.0)]
    check_panel("line 0,0 30,0 30.8,0", lone_strap_report(51), places, [:dark, :plain])
  }
}

test "a broken end has its border where it lies over another strap" with scenarios {
  lines = "line 0,0 30,0 30,3\nwidth 24\nline 26,-40 26,40\nover 26,0 toward 0,0"
  stdout = """
    2 straps: 0 closed, 2 with ends
    1 crossing: 1 surveyed, 0 inferred, 0 guessed
    0 conflicts
    picture: 580 x 1000 pixels, 58 x 100 mm, top left at -10,50
    """
  check_panel(lines, stdout, [(29.3, 4.5), (26.0, 0.0), (32.0, 5.0)], [:dark, :plain, :plain])
}

const pile = """
  width 14
  border 1.5
  line -60,0 60,0
  line -50,-20 50,30
  line 50,-20 -50,30
  over 0,5 toward 50,30
  """

test "where three bands pile up, the line goes on along the hidden one's edge" with scenarios {
  with_survey(pile, () => {
    stdout = """
      3 straps: 0 closed, 3 with ends
      3 crossings: 1 surveyed, 2 inferred, 0 guessed
      0 conflicts
      picture: 1400 x 820 pixels, 140 x 82 mm, top left at -70,46
      """
    picture = printed("in --dpi 254", stdout)

    // At x = -2 the third strap's edge is at y = -1.83, and a border at its slope is 1.68 mm high.
    expect [0.01, -0.29, -1.69, -1.99].map(y => picture.ink_at(-2.0, y))
      == [:plain, :dark, :dark, :blue]
  })
}

const rope_ring = "30,0 21,18 4,22 -10,18 -21,8 -26,-9 -15,-26 5,-27 17,-15 20,0 17,15 5,27 -15,26"
  + " -26,9 -21,-8 -10,-18 4,-22 21,-18"

test "in a tight rope ring of one strap, the run that I saw on top stays there" with scenarios {
  points = each(rope_ring, rope_ring.words().list().reversed().join(" "))
  with_survey("width 10\nloop {points}\nover 11.8,20.2 toward 4,22\n", () => {
    stdout = """
      1 strap: 1 closed, 0 with ends
      3 crossings: 1 surveyed, 2 inferred, 0 guessed
      0 conflicts
      picture: 870 x 840 pixels, 87 x 84 mm, top left at -41,42
      """
    picture = printed("in --dpi 254", stdout)
    for (x, y) in [(-3.0, 20.0), (4.0, 22.0), (11.8, 20.2), (20.5, 18.1), (25.5, 9.0)] {
      expect picture.ink_at(x, y) == :plain
    }
  })
}

test "a star's point keeps its miter, though it's measured closely" with scenarios {
  with_survey("width 12\nline -10,-50 -0.4,-2 -0.2,-1 0,0 0.2,-1 0.4,-2 10,-50\n", () => {
    stdout = """
      1 strap: 0 closed, 1 with ends
      0 crossings: 0 surveyed, 0 inferred, 0 guessed
      0 conflicts
      strap 1: 101.98 mm, from -10,-50 to 10,-50
      picture: 520 x 1020 pixels, 52 x 102 mm, top left at -26,41
      """
    picture = printed("in --list --dpi 254", stdout)
    expect [20.0, 28.0].map(y => picture.ink_at(0.0, y)) == [:plain, :dark]

    write_file("in", "width 12\nline -10,-50 0,0 10,-50\n")
    expect run_command("in -o plain.png --dpi 254").exit_code == 0
    expect saved_image("plain.png").rows == picture.image.rows
  })
}

test "bands that overlap without crossing are pointed out" with scenarios {
  with_survey("width 10\nline -50,0 50,0\nline 0,2 0,50", () => {
    expect run_command("in").stdout
      .ends_with("1 overlap without a crossing\n  strap 1 is drawn over strap 2 near 0,4\n")
  })
}

test "a point that goes into another band is reported, whichever line comes first" with scenarios {
  (bar, point) = ("line -50,0 50,0", "line -20,99 0,24 20,99")
  with_survey("width 12\nborder 1.5\n{each("{bar}\n{point}", "{point}\n{bar}")}\n", () => {
    stdout = """
      2 straps: 0 closed, 2 with ends
      0 crossings: 0 surveyed, 0 inferred, 0 guessed
      0 conflicts
      1 overlap without a crossing
        strap 1 is drawn over strap 2 near 0,3.238
      """
    expect run_command("in") == CommandResult { stdout: "{stdout}\n" }
  })
}

// The hook's miter goes right through the bar, beside the place where its tail crosses that.
test "a point of a strap in several lines is reported as an overlap, in any order of those"
    with scenarios {
  hook: List<Text> = [
    "width 4\nline 115,148 94,61",
    "width 4\nline 94,61 103,73",
    "width 14\nline 103,73 77,61",
  ]
  (is_reversed, is_hook_on_top) = (each(false, true), each(false, true))
  lines = if is_reversed { hook.reversed() } else { hook }
  over = "over 99.1,82.2 toward {if is_hook_on_top { "115,148" } else { "79,91" }}"
  with_survey("width 4\nline 166,53 79,91\n{lines.join("\n")}\n{over}", () => {
    // Traced from its tail, the hook is layered there as it is at the crossing.
    (upper, lower) = if is_hook_on_top and not is_reversed { (2, 1) } else { (1, 2) }
    expect run_command("in").stdout.ends_with(
      "1 overlap without a crossing\n  strap {upper} is drawn over strap {lower} near 106.1,79.163\n"
    )
  })
}

// Puts the center lines in a random order, each with its own width. Hardly anything snaps.
fn shuffled(text: Str, edit rng: random.Rng) -> Text {
  var settings = "snap 0.001\n", width = "", lines = List<Text>()
  for row in text.lines() {
    match row.words().first() {
      some("width") => width = row
      some("line") | some("loop") => lines.push("{width}\n{row}\n")
      else => settings.add("{row}\n")
    }
  }

  rng.shuffle(edit lines)
  settings + lines.join("")
}

test "as many overlaps are reported in one order of the lines as in another" (seed: u32)
    with scenarios {
  var rng = random.new(seed)

  // Only the first of these gives the border.
  remnants = [seed, ~seed].map(each => Remnant { seed: each, is_square: false }.text())
  tangle = remnants[0] + remnants[1].lines()[1..].join("\n")
  surveys = List.filled_by(4, _ => shuffled(tangle, edit rng))
  with_survey("", () => {
    var counts = List<Int>()
    for lines in surveys {
      write_file("in", lines)
      counts.push(run_command("in").stdout.count("is drawn over"))
    }

    expect counts.min() == counts.max()
  })
}

test "a loss is reported, with its loose ends" with scenarios {
  lines = """
    width 10
    line 0,0 200,0
    line 85,-60 85,60
    line 115,-60 115,-20
    line 115,45 115,80
    over 85,0 toward 85,10
    loss 70,-30 130,-30 130,30 70,30
    """
  with_survey(lines, () => {
    stdout = """
      4 straps: 0 closed, 4 with ends
      1 crossing: 1 surveyed, 0 inferred, 0 guessed
      0 conflicts
      loss 1: 130 mm of strap, 1 crossing, 2 loose ends
        loose end at 115,45
        loose end at 115,-20
      """
    expect run_command("in") == CommandResult { stdout: "{stdout}\n" }
  })
}

test "the losses come after the overlaps, and before the listing" with scenarios {
  with_survey("width 10\nline -50,0 50,0\nline 0,2 0,50\nloss 90,0 99,0 99,9", () => {
    expect run_command("in --list").stdout
      .contains("near 0,4\nloss 1: 0 mm of strap, 0 crossings, 0 loose ends\nstrap 1: ")
  })
}

test "a loss is rebuilt from another repeat, and drawn in its own colors" with scenarios {
  lines = """
    width 10
    line -40,0 70,0
    line 130,0 240,0
    line 0,-60 0,60
    line 100,-60 100,-30
    line 100,30 100,60
    line 200,-60 200,60
    over 0,0 toward 10,0
    loss 70,-30 130,-30 130,30 70,30
    copy 0,0 toward 10,0 onto 100,0 toward 110,0
    """
  with_survey(lines, () => {
    stdout = """
      4 straps: 0 closed, 4 with ends
      3 crossings: 1 surveyed, 2 inferred, 0 guessed
      0 conflicts
      loss 1: 120 mm of strap, 1 crossing, 0 loose ends
      strap 1: 280 mm, from -40,0 to 240,0
      strap 2: 120 mm, from 0,-60 to 0,60
      strap 3: 120 mm, from 100,-60 to 100,60
      strap 4: 120 mm, from 200,-60 to 200,60
      over 0,0 toward 10,0  # surveyed: strap 1 over 2
      over 100,0 toward 100,10  # inferred: strap 3 over 1
      over 200,0 toward 210,0  # inferred: strap 1 over 4
      picture: 3000 x 1400 pixels, 300 x 140 mm, top left at -50,70
      """
    picture = printed("in --list --dpi 254", stdout)
    expect picture.inks_at([(80.0, 0.0), (80.0, 20.0), (100.0, 0.0), (60.0, 0.0), (60.0, 20.0)])
      == [:green, :gray, :blue, :plain, :white]
  })
}

test "a mirrored copy carries a plait on" with scenarios {
  lines = """
    width 8
    line 0,15 30,-15 60,15 75,0
    line 0,-15 30,15 60,-15 75,0
    over 15,0 toward 30,15
    loss 75,-50 200,-50 200,50 75,50
    copy 75,0 toward 75,10 onto 75,0 toward 75,10 mirrored
    """
  with_survey(lines, () => {
    stdout = """
      2 straps: 0 closed, 2 with ends
      5 crossings: 1 surveyed, 4 inferred, 0 guessed
      0 conflicts
      loss 1: 212.132 mm of strap, 2 crossings, 2 loose ends
        loose end at 150,15
        loose end at 150,-15
      strap 1: 212.132 mm, from 0,15 to 150,-15
      strap 2: 212.132 mm, from 0,-15 to 150,15
      over 15,0 toward 20.657,5.657  # surveyed: strap 2 over 1
      over 45,0 toward 50.657,5.657  # inferred: strap 1 over 2
      over 75,0 toward 80.657,5.657  # inferred: strap 2 over 1
      over 105,0 toward 110.657,5.657  # inferred: strap 1 over 2
      over 135,0 toward 140.657,5.657  # inferred: strap 2 over 1
      """
    expect run_command("in --list") == CommandResult { stdout: "{stdout}\n" }
  })
}

test "each copy takes the earlier ones, so a quarter rebuilds a whole" with scenarios {
  lines = """
    width 10
    loss 0,0 0,120 -120,120 -120,0
    copy 0,0 toward 1,0 onto 0,0 toward 0,1
    loss -120,0 -120,-120 120,-120 120,0
    copy 0,0 toward 1,0 onto 0,0 toward -1,0
    line 70,0 70,70 0,70
    line 100,0 0,100
    over 70,30 toward 70,70
    """
  with_survey(lines, () => {
    stdout = """
      2 straps: 2 closed, 0 with ends
      8 crossings: 1 surveyed, 7 inferred, 0 guessed
      0 conflicts
      loss 1: 281.421 mm of strap, 2 crossings, 0 loose ends
      loss 2: 562.843 mm of strap, 4 crossings, 0 loose ends
      """
    expect run_command("in") == CommandResult { stdout: "{stdout}\n" }
  })
}

test "a copy's ends are lengthened round a corner, or shortened, to meet mine" with scenarios {
  lines = """
    width 10
    line 64,260 64,200 200,200
    line 64,60 64,12
    line 124,3 200,3
    loss 70,-30 130,-30 130,30 70,30
    copy 0,200 toward 10,200 onto 0,0 toward 10,0
    """
  with_survey(lines, () => {
    stdout = """
      2 straps: 0 closed, 2 with ends
      0 crossings: 0 surveyed, 0 inferred, 0 guessed
      0 conflicts
      loss 1: 60.067 mm of strap, 0 crossings, 0 loose ends
      strap 1: 196 mm, from 64,260 to 200,200
      strap 2: 196.075 mm, from 64,60 to 200,3
      """
    expect run_command("in --list") == CommandResult { stdout: "{stdout}\n" }
  })
}

test "an end that's too far aside stays loose, and a sliver is left out" with scenarios {
  lines = """
    width 10
    line 0,200 200,200
    line 60,270 100,227 140,270
    line 0,0 49,0
    line 130,6 200,6
    loss 70,-30 130,-30 130,30 70,30
    copy 0,200 toward 10,200 onto 0,0 toward 10,0
    """
  with_survey(lines, () => {
    stdout = """
      4 straps: 0 closed, 4 with ends
      0 crossings: 0 surveyed, 0 inferred, 0 guessed
      0 conflicts
      loss 1: 60 mm of strap, 0 crossings, 2 loose ends
        loose end at 130,6
        loose end at 130,0
      """
    expect run_command("in") == CommandResult { stdout: "{stdout}\n" }
  })
}

const saltire = "width 10\nline 0,0 60,60\nline 0,60 60,0"

test "a crossing that's rebuilt as a corner has two loose ends" with scenarios {
  too_far = """
    line 150,-30 189,9
    line 150,90 189,51
    line 231,51 260,80
    line 231,9 260,-20
    loss 190,-10 210,-10 210,70 190,70
    copy 30,30 toward 40,30 onto 210,30 toward 220,30
    """
  with_survey("{saltire}\n{too_far}", () => {
    stdout = """
      5 straps: 0 closed, 5 with ends
      1 crossing: 0 surveyed, 0 inferred, 1 guessed
      0 conflicts
      loss 1: 56.569 mm of strap, 0 crossings, 2 loose ends
        loose end at 210,30
        loose end at 210,30
      """
    expect run_command("in") == CommandResult { stdout: "{stdout}\n" }
  })
}

test "a crossing that's rebuilt as a corner is loose, even beside a corner of mine" with scenarios {
  met = """
    line 180,0 210,30
    line 180,60 210,30
    line 240,60 280,100
    line 240,0 280,-40
    loss 211,-10 240,-10 240,70 211,70
    copy 30,30 toward 40,30 onto 211,30 toward 220,30
    """
  with_survey("{saltire}\n{met}", () => {
    stdout = """
      4 straps: 0 closed, 4 with ends
      1 crossing: 0 surveyed, 0 inferred, 1 guessed
      0 conflicts
      1 overlap without a crossing
        strap 3 is drawn over strap 4 near 207.933,29.763
      loss 1: 83.451 mm of strap, 0 crossings, 2 loose ends
        loose end at 211,30
        loose end at 211,30
      """
    expect run_command("in") == CommandResult { stdout: "{stdout}\n" }
  })
}

test "a copied corner that only touches the outline isn't loose" with scenarios {
  lines = """
    width 10
    line 0,0 30,30 0,60
    line 150,-30 189,9
    line 150,90 189,51
    loss 190,-10 210,-10 210,70 190,70
    copy 30,30 toward 40,30 onto 210,30 toward 220,30
    """
  with_survey(lines, () => {
    stdout = """
      2 straps: 0 closed, 2 with ends
      0 crossings: 0 surveyed, 0 inferred, 0 guessed
      0 conflicts
      loss 1: 56.569 mm of strap, 0 crossings, 0 loose ends
      """
    expect run_command("in") == CommandResult { stdout: "{stdout}\n" }
  })
}

test "a bad outline, or a copy that runs along a line of mine, is refused" with scenarios {
  with_survey("width 10\nline 0,0 200,0\nloss 70,-30 130,30 130,-30 70,40\n", () => {
    expect run_command("in")
      == CommandResult { exit_code: 1, stderr: "straps: line 3: this outline crosses itself\n" }

    write_file(
      "in",
      """
        width 10
        line 0,200 200,200
        line 0,0 200,0
        loss 70,-30 130,-30 130,30 70,30
        copy 0,200 toward 10,200 onto 0,0 toward 10,0
        """,
    )
    stderr = "straps: line 5: this center line runs along line 3 near 100,0\n"
    expect run_command("in") == CommandResult { exit_code: 1, stderr }
  })
}

const framed = """
  width 10
  loop 0,0 120,0 120,120 0,120
  line 40,0 40,120
  line 80,0 80,120
  line 0,40 120,40
  line 0,80 120,80
  over 40,40 toward 50,40
  """

test "ends on a frame are tucked under it, and only take a turn without tuck" with scenarios {
  with_survey("{framed}\ntuck\n", () => {
    stdout = """
      5 straps: 1 closed, 4 with ends
      4 crossings: 1 surveyed, 3 inferred, 0 guessed
      8 tucked ends
      0 conflicts
      strap 1: 120 mm, from 40,0 to 40,120
      strap 2: 120 mm, from 80,0 to 80,120
      strap 3: 120 mm, from 0,40 to 120,40
      strap 4: 120 mm, from 0,80 to 120,80
      strap 5: 480 mm, closed, through 0,0
      over 40,80 toward 40,90  # inferred: strap 1 over 4
      over 80,80 toward 90,80  # inferred: strap 4 over 2
      over 40,40 toward 50,40  # surveyed: strap 3 over 1
      over 80,40 toward 80,50  # inferred: strap 2 over 3
      tucked end at 40,120: strap 1 under 5
      tucked end at 80,120: strap 2 under 5
      tucked end at 0,80: strap 4 under 5
      tucked end at 120,80: strap 4 under 5
      tucked end at 0,40: strap 3 under 5
      tucked end at 120,40: strap 3 under 5
      tucked end at 40,0: strap 1 under 5
      tucked end at 80,0: strap 2 under 5
      picture: 1500 x 1500 pixels, 150 x 150 mm, top left at -15,135
      """
    picture = printed("in --list --dpi 254", stdout)
    expect [0.5, 4.5, 8.0].map(y => picture.ink_at(40.0, y)) == [:plain, :dark, :plain]
  })

  with_survey(framed, () => {
    stdout = """
      5 straps: 1 closed, 4 with ends
      12 crossings: 1 surveyed, 11 inferred, 0 guessed
      0 conflicts
      """
    expect run_command("in") == CommandResult { stdout: "{stdout}\n" }
  })
}

test "a strap alternates as if the tuck weren't there" with scenarios {
  lines = """
    tuck
    width 10
    line -40,0 140,0
    line 0,-40 0,40
    line 100,-40 100,40
    line 50,40 50,0
    over 0,0 toward 10,0
    """
  with_survey(lines, () => {
    stdout = """
      4 straps: 0 closed, 4 with ends
      2 crossings: 1 surveyed, 1 inferred, 0 guessed
      1 tucked end
      0 conflicts
      strap 1: 180 mm, from -40,0 to 140,0
      strap 2: 80 mm, from 0,-40 to 0,40
      strap 3: 80 mm, from 100,-40 to 100,40
      strap 4: 40 mm, from 50,40 to 50,0
      over 0,0 toward 10,0  # surveyed: strap 1 over 2
      over 100,0 toward 100,10  # inferred: strap 3 over 1
      tucked end at 50,0: strap 4 under 1
      """
    expect run_command("in --list") == CommandResult { stdout: "{stdout}\n" }
  })
}

test "a conflict reaches across a tuck" with scenarios {
  lines = """
    width 10
    line -40,0 140,0
    line 0,-40 0,40
    line 100,-40 100,40
    line 50,40 50,0
    over 0,0 toward 10,0
    over 100,0 toward 110,0
    tuck
    """
  with_survey(lines, () => {
    stdout = """
      4 straps: 0 closed, 4 with ends
      2 crossings: 2 surveyed, 0 inferred, 0 guessed
      1 tucked end
      1 conflict
        strap 1 is over at both 0,0 (surveyed) and 100,0 (surveyed)
      """
    expect run_command("in") == CommandResult { stdout: "{stdout}\n" }
  })
}

test "nothing is inferred through a tuck, and a strap may tuck under itself" with scenarios {
  lines = """
    width 10
    tuck
    line -40,0 140,0
    line 0,-40 0,40
    line 100,0.3 100,100
    line 60,60 140,60
    line 200,0 200,100 260,100 260,50 200,50
    over 0,0 toward 10,0
    """
  with_survey(lines, () => {
    stdout = """
      5 straps: 0 closed, 5 with ends
      2 crossings: 1 surveyed, 0 inferred, 1 guessed
      2 tucked ends
      0 conflicts
      """
    expect run_command("in") == CommandResult { stdout: "{stdout}\n" }
  })
}

test "four arms are still a crossing, and an end that stops short isn't tucked" with scenarios {
  lines = """
    width 10
    tuck
    line -40,0 140,0
    line 0,-40 0,0
    line 0,0 0,40
    line 100,40 100,20
    over 0,0 toward 10,0
    """
  with_survey(lines, () => {
    stdout = """
      3 straps: 0 closed, 3 with ends
      1 crossing: 1 surveyed, 0 inferred, 0 guessed
      0 tucked ends
      0 conflicts
      """
    expect run_command("in") == CommandResult { stdout: "{stdout}\n" }
  })
}

test "a copied end is tucked, and in a loss it's loose and not a crossing" with scenarios {
  lines = """
    width 10
    tuck
    line -40,0 170,0
    line 230,0 280,0
    line 200,60 200,100
    line 0,0 0,100
    line -20,30 20,30
    loss 170,-30 230,-30 230,60 170,60
    copy 0,0 toward 10,0 onto 200,0 toward 210,0
    """
  with_survey(lines, () => {
    stdout = """
      5 straps: 0 closed, 5 with ends
      2 crossings: 0 surveyed, 0 inferred, 2 guessed
      2 tucked ends
      0 conflicts
      loss 1: 160 mm of strap, 1 crossing, 3 loose ends
        loose end at 180,30
        loose end at 220,30
        loose end at 200,0
      """
    expect run_command("in") == CommandResult { stdout: "{stdout}\n" }
  })
}

test "a corner that touches a frame, or a strap at its corner from outside, turns it aside"
    with scenarios {
  (line, straps) = each(
    ("line 50,100 150,0 250,100", "1 strap: 0 closed"),
    ("line 0,0 -80,-80", "1 strap: 0 closed"),
    ("line 50,100 150,20 250,100", "2 straps: 1 closed"),
    ("line 20,0 -80,-80", "2 straps: 1 closed"),
  )
  with_survey("tuck\nwidth 20\nloop 0,0 300,0 300,300 0,300\nwidth 12\n{line}", () => {
    expect run_command("in").stdout.starts_with(straps)
  })
}

test "a second tuck is refused" with scenarios {
  with_survey("tuck\nwidth 10\nline 0,0 100,0\ntuck\n", () => {
    expect run_command("in")
      == CommandResult { exit_code: 1, stderr: "straps: line 4: tuck is given twice\n" }
  })
}

test "an over line that agrees with its tuck changes nothing" with scenarios {
  with_survey("{framed}\ntuck", () => {
    write_file("by-hand", "{framed}\ntuck\nover 40,0 toward 50,0\nover 80,0 toward 90,0")
    expect run_command("by-hand --list") == run_command("in --list")
  })
}

test "an end that I saw on top stays there, as a surveyed crossing" with scenarios {
  lines = """
    width 10
    tuck
    line -40,0 140,0
    line 0,-40 0,40
    line 50,40 50,0
    line 100,40 100,0
    over 50,0 toward 50,40
    """
  with_survey(lines, () => {
    stdout = """
      4 straps: 0 closed, 4 with ends
      2 crossings: 1 surveyed, 1 inferred, 0 guessed
      1 tucked end
      0 conflicts
      strap 1: 180 mm, from -40,0 to 140,0
      strap 2: 80 mm, from 0,-40 to 0,40
      strap 3: 40 mm, from 50,40 to 50,0
      strap 4: 40 mm, from 100,40 to 100,0
      over 0,0 toward 10,0  # inferred: strap 1 over 2
      over 50,0 toward 50,-10  # surveyed: strap 3 over 1
      tucked end at 100,0: strap 4 under 1
      picture: 2000 x 1000 pixels, 200 x 100 mm, top left at -50,50
      """
    picture = printed("in --list --dpi 254", stdout)

    // The level strap's border is under the first end's face, and over the second's.
    expect [50.0, 100.0].map(x => picture.ink_at(x, 4.45)) == [:plain, :dark]
  })
}

test "a framed survey with evidence and measuring error is tucked and reported truly" (seed: u32)
    with scenarios {
  var rng = random.new(seed)
  panel = Panel.draw_framed(edit rng)
  seen = plain_report.draw_evidence(panel, edit rng)
  with_survey(
    "{panel.survey(edit rng)}tuck\n{plain_report.over_lines(panel, seen, edit rng)}",
    () => {
      result = run_command("in --list")
      expect result.stderr == "" and result.exit_code == 0
      plain_report.check_tucked(result.stdout, panel, seen)
    },
  )
}

test "the survey is never overwritten, and a failed save exits with 3" with scenarios {
  with_survey(ladder, () => {
    expect run_command("in -o ./in")
      == CommandResult { exit_code: 2, stderr: "straps: --out would overwrite the survey\n" }
    expect read_file("in") == ladder
    expect run_command("in -o missing/out.png --dpi 5").exit_code == 3
  })
}

test "a strip never replaces the survey, and that refusal changes no file" with scenarios {
  with_survey(ladder, () => {
    write_file("roll/strip-1-of-2.png", "old")
    write_file("roll/strip-2-of-2.png", ladder)
    expect run_command("roll/strip-2-of-2.png -o roll --dpi 5 --strips 50")
      == CommandResult { exit_code: 2, stderr: "straps: --out would overwrite the survey\n" }
    expect read_file("roll/strip-1-of-2.png") == "old"
    expect read_file("roll/strip-2-of-2.png") == ladder

    // Under any other name, it can share their folder.
    expect run_command("in -o . --dpi 5 --strips 50").exit_code == 0
  })
}

test "a picture that a PNG can't hold is refused" with scenarios {
  with_survey("width 500000\nline -500000,0 500000,0 -500000,9000", () => {
    expect run_command("in -o out.png --dpi 25400")
      == CommandResult { exit_code: 2, stderr: "straps: that's too large for a PNG. Lower --dpi\n" }
  })
}

test "whatever fails, no half of a picture is left" with scenarios {
  with_survey(ladder, () => check_all_or_nothing("in -o out.png --dpi 5"))
}

test "the strips, edge to edge, are the whole picture" with scenarios {
  with_survey("{ladder}\nline 0,-25 90,21", () => {
    expect run_command("in -o whole.png --dpi 25").exit_code == 0
    placements = """
      strip-1-of-3.png: 113 x 29 pixels, 114.837 x 29.472 mm, top left at -12,40
      strip-2-of-3.png: 113 x 29 pixels, 114.837 x 29.472 mm, top left at -12,10.528
      strip-3-of-3.png: 113 x 21 pixels, 114.837 x 21.341 mm, top left at -12,-18.943
      """
    expect run_command("in -o roll --dpi 25 --strips 30").stdout.ends_with("{placements}\n")
    joined = List.filled_by(3, index => saved_image("roll/strip-{index + 1}-of-3.png").rows)
    expect joined.flatten() == saved_image("whole.png").rows
  })
}

test "a run that fails leaves no mix of old and new strips" with scenarios {
  with_survey(ladder, () => {
    write_file("roll/strip-1-of-2.png", "old")
    write_file("roll/strip-2-of-2.png/in-the-way", "")
    expect run_command("in -o roll --dpi 5 --strips 50").exit_code == 3
    expect read_file_bytes("roll/strip-1-of-2.png") is none
  })
}

test "strips need a folder, and at least a row each" with scenarios {
  with_survey(ladder, () => {
    expect run_command("in --strips 50").stderr.contains("--strips needs --out")
    expect run_command("in -o roll --strips 0").exit_code == 2
    expect run_command("in -o roll --dpi 5 --strips 5")
      == CommandResult { exit_code: 2, stderr: "straps: --strips is less than one row of pixels\n" }
  })
}
