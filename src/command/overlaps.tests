// What the command reports of bands that overlap without crossing.
import random
import server/scenarios { CommandResult, run_command, write_file }
import /src/main { with_survey }
import /src/samples { Remnant }

test "bands that overlap without crossing are pointed out" with scenarios {
  with_survey("width 10\nline -50,0 50,0\nline 0,2 0,50", () => {
    expect run_command("in").stdout
      .ends_with("1 overlap without a crossing\n  strap 1 is drawn over strap 2 near 0,4\n")
  })
}

test "a point that goes into another band is reported, whichever line comes first" with scenarios {
  (bar, point) = ("line -50,0 50,0", "line -20,99 0,24 20,99")
  with_survey("width 12\nborder 1.5\n{each("{bar}\n{point}", "{point}\n{bar}")}\n", () => {
    stdout = """
      2 straps: 0 closed, 2 with ends
      0 crossings: 0 surveyed, 0 inferred, 0 guessed
      0 conflicts
      1 overlap without a crossing
        strap 1 is drawn over strap 2 near 0,3.238
      """
    expect run_command("in") == CommandResult { stdout: "{stdout}\n" }
  })
}

// The hook's miter goes right through the bar, beside the place where its tail crosses that.
test "a point of a strap in several lines is reported as an overlap, in any order of those"
    with scenarios {
  hook: List<Text> = [
    "width 4\nline 115,148 94,61",
    "width 4\nline 94,61 103,73",
    "width 14\nline 103,73 77,61",
  ]
  (is_reversed, is_hook_on_top) = (each(false, true), each(false, true))
  lines = if is_reversed { hook.reversed() } else { hook }
  over = "over 99.1,82.2 toward {if is_hook_on_top { "115,148" } else { "79,91" }}"
  with_survey("width 4\nline 166,53 79,91\n{lines.join("\n")}\n{over}", () => {
    // Traced from its tail, the hook is layered there as it is at the crossing.
    (upper, lower) = if is_hook_on_top and not is_reversed { (2, 1) } else { (1, 2) }
    expect run_command("in").stdout.ends_with(
      "1 overlap without a crossing\n  strap {upper} is drawn over strap {lower} near 106.1,79.163\n"
    )
  })
}

// Puts the center lines in a random order, each with its own width. Hardly anything snaps.
fn shuffled(text: Str, edit rng: random.Rng) -> Text {
  var settings = "snap 0.001\n", width = "", lines = List<Text>()
  for row in text.lines() {
    match row.words().first() {
      some("width") => width = row
      some("line") | some("loop") => lines.push("{width}\n{row}\n")
      else => settings.add("{row}\n")
    }
  }

  rng.shuffle(edit lines)
  settings + lines.join("")
}

test "as many overlaps are reported in one order of the lines as in another" (seed: u32)
    with scenarios {
  var rng = random.new(seed)

  // Only the first of these gives the border.
  remnants = [seed, ~seed].map(each => Remnant { seed: each, is_square: false }.text())
  tangle = remnants[0] + remnants[1].lines()[1..].join("\n")
  surveys = List.filled_by(4, _ => shuffled(tangle, edit rng))
  with_survey("", () => {
    var counts = List<Int>()
    for lines in surveys {
      write_file("in", lines)
      counts.push(run_command("in").stdout.count("is drawn over"))
    }

    expect counts.min() == counts.max()
  })
}

test "a point where two lines meet is reported if it goes into another band" with scenarios {
  lines = """
    width 12
    border 1.5
    line 20,99 0,24
    line 0,24 -20,99
    line -50,0 50,0
    """
  with_survey(lines, () => {
    stdout = """
      2 straps: 0 closed, 2 with ends
      0 crossings: 0 surveyed, 0 inferred, 0 guessed
      0 conflicts
      1 overlap without a crossing
        strap 1 is drawn over strap 2 near 0,3.238
      """
    expect run_command("in") == CommandResult { stdout: "{stdout}\n" }
  })
}
