import ./pattern { Pattern }
import ./samples { pattern_of }
import ./survey

// Counts the straps and crossings of lines that begin on the survey's second line, or names the one
// that's refused for vanishing.
fn outcome(lines: [Str]) -> Text {
  pattern = pattern_of(lines.map(line => "line {line}\n").join("")) catch e {
    expect e.message.contains("too short")
    return "line {e.line_number}"
  }

  "{pattern.straps.size} straps, {pattern.crossings.size} crossings"
}

const rising = "-47,-17 47,17"

test "a piece is only let go if it's longer than snap" {
  expect outcome(["-50,0 0,0", "0,0 0.501,0", "0.501,0 50,0", rising]) == "2 straps, 1 crossings"
  expect outcome(["-50,0 0,0", "0,0 0.5,0", "0.5,0 50,0", rising]) == "line 3"
}

test "a piece that's let go has to be joined to a line that's left, if only across a gap" {
  expect outcome(["-50,0 0,0", "0.1,0 1,0", "1.1,0 50,0", rising]) == "2 straps, 1 crossings"
  expect outcome(["0,-50 0,50", "0,0 1,0", rising]) == "line 3"
  expect outcome(["0,-50 0,50", "-1,0 0,0", "0,0 1,0", rising]) == "line 3"
}

test "lines that have one line number are still told apart" {
  var surveyed = survey.parse("width 10\nline 0,-50 0,50\nline 0,0 1,0\nline {rising}")
  for edit line in surveyed.lines { line.line_number = 7 }
  expect Pattern.of(surveyed) fails Mistake { line_number: 7, .. }
}

test "a piece that vanishes where there's no crossing is refused" {
  expect outcome(["-50,0 0,0", "0,0 1,0", "1,0 0,0.1 -50,30"]) == "line 3"

  // Both straps would end here, and so be joined into one.
  expect outcome(["-50,0 0,0", "0,0 1,0", "-40,-30 0,0", "0,0 1,0.2"]) == "line 3"
}

test "pieces may vanish over ten times snap, and no more" {
  (end, expected) = each(("2.5,0", "2 straps, 1 crossings"), ("2.501,0", "line 2"))
  expect outcome(["0,0 -2.5,0", "0,0 {end}", "-50,0 -2.5,0", "{end} 50,0", "-50,-8 50,8"])
    == expected
}

test "a strap whose last piece vanishes never goes on along another" {
  expect outcome(["-50,0 0,0", "0,0 1,0", "-30,-40 0,0 50,10"]) == "line 3"
  expect outcome(["-50,0 0,0", "0,0 2,0", "-50,-8 50,8", "1,-0.1 1,-50"]) == "line 3"
}

test "a last piece that also crosses a third strap is refused" {
  lines = ["-50,0 0,0", "0,0 3,0", "-50,-8 50,8"]
  expect outcome(lines) == "2 straps, 1 crossings"
  expect outcome(lines + ["2,-50 2,50"]) == "line 3"
}

test "a corner in pieces still pokes across a strap, unless there's no telling how they join" {
  poke = ["-50,-50 -1,0", "-1,0 0,1", "0,1 1,0", "1,0 50,-50"]
  expect outcome(poke + ["-50,0 -1.2,0", "-1.2,0 1.2,0", "1.2,0 50,0"]) == "2 straps, 2 crossings"
  expect outcome(poke + ["-50,0 -1,0", "-1,0 1,0", "1,0 50,0"]) == "line 3"
}
