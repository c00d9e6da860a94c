// What the command draws of borders, piles and ropes.
import server/scenarios { run_command }
import /src/main { ladder, printed, saved_image, with_survey }
import /src/printout { Ink, Printout }

test "the picture is saved, and the report says where it goes" with scenarios {
  with_survey(ladder, () => {
    report = run_command("in -o out.png --dpi 25").stdout
    expect report.ends_with("picture: 109 x 79 pixels, 110.772 x 80.285 mm, top left at -10,40\n")

    // The first crossing was seen, so it's like the strap beyond it. The middle one wasn't.
    picture = Printout.of(saved_image("out.png"), report)
    expect [20.0, 31.0, 45.0].map(x => picture.ink_at(x, 0.0)) == [:plain, :plain, :blue]
  })
}

// Draws bands 14 mm wide with a border of 1.5, and checks the report and the ink at each place.
fn check_panel(lines: Str, stdout: Str, places: [(F64, F64)], inks: [Ink]) {
  with_survey("width 14\nborder 1.5\n{lines}\n", () => {
    expect printed("in --dpi 254", stdout).inks_at(places) == inks
  })
}

fn lone_strap_report(width_mm: Int) -> Text {
  """
    1 strap: 0 closed, 1 with ends
    0 crossings: 0 surveyed, 0 inferred, 0 guessed
    0 conflicts
    picture: {width_mm * 10} x 340 pixels, {width_mm} x 34 mm, top left at -10,17
    """
}

test "a strap that breaks off just past a corner keeps its border" with scenarios {
  lines = each("line 0,0 30,0 30,3", "line 30,3 30,0\nline 0,0 30,0")
  places = [(29.3, 4.5), (27.0, 4.0), (33.0, 0.0), (32.0, 5.0)]
  check_panel(lines, lone_strap_report(57), places, [:dark, :plain, :plain, :white])
}

test "a strap that breaks off just past a gentle turn keeps its border" with scenarios {
  check_panel("line 0,0 30,0 32,2", lone_strap_report(57), [(29.3, 5.0)], [:dark])
}

test "a last piece that's shorter than the border doesn't thin it" with scenarios {
  if each(true, false) {
    places = [(33.0, -0.25), (33.0, -0.8)]
    check_panel("line 0,0 30,0 30,1", lone_strap_report(57), places, [:dark, :plain])
  } else {
    places = [(29.6, 0.0), (29.0, 0.0)]
    check_panel("line 0,0 30,0 30.8,0", lone_strap_report(51), places, [:dark, :plain])
  }
}

test "a broken end has its border where it lies over another strap" with scenarios {
  lines = "line 0,0 30,0 30,3\nwidth 24\nline 26,-40 26,40\nover 26,0 toward 0,0"
  stdout = """
    2 straps: 0 closed, 2 with ends
    1 crossing: 1 surveyed, 0 inferred, 0 guessed
    0 conflicts
    picture: 580 x 1000 pixels, 58 x 100 mm, top left at -10,50
    """
  check_panel(lines, stdout, [(29.3, 4.5), (26.0, 0.0), (32.0, 5.0)], [:dark, :plain, :plain])
}

const pile = """
  width 14
  border 1.5
  line -60,0 60,0
  line -50,-20 50,30
  line 50,-20 -50,30
  over 0,5 toward 50,30
  """

test "where three bands pile up, the line goes on along the hidden one's edge" with scenarios {
  with_survey(pile, () => {
    stdout = """
      3 straps: 0 closed, 3 with ends
      3 crossings: 1 surveyed, 2 inferred, 0 guessed
      0 conflicts
      picture: 1400 x 820 pixels, 140 x 82 mm, top left at -70,46
      """
    picture = printed("in --dpi 254", stdout)

    // At x = -2 the third strap's edge is at y = -1.83, and a border at its slope is 1.68 mm high.
    expect [0.01, -0.29, -1.69, -1.99].map(y => picture.ink_at(-2.0, y))
      == [:plain, :dark, :dark, :blue]
  })
}

const rope_ring = "30,0 21,18 4,22 -10,18 -21,8 -26,-9 -15,-26 5,-27 17,-15 20,0 17,15 5,27 -15,26"
  + " -26,9 -21,-8 -10,-18 4,-22 21,-18"

test "in a tight rope ring of one strap, the run that I saw on top stays there" with scenarios {
  points = each(rope_ring, rope_ring.words().list().reversed().join(" "))
  with_survey("width 10\nloop {points}\nover 11.8,20.2 toward 4,22\n", () => {
    stdout = """
      1 strap: 1 closed, 0 with ends
      3 crossings: 1 surveyed, 2 inferred, 0 guessed
      0 conflicts
      picture: 870 x 840 pixels, 87 x 84 mm, top left at -41,42
      """
    picture = printed("in --dpi 254", stdout)
    for (x, y) in [(-3.0, 20.0), (4.0, 22.0), (11.8, 20.2), (20.5, 18.1), (25.5, 9.0)] {
      expect picture.ink_at(x, y) == :plain
    }
  })
}
