// Surveys that several modules' tests use.
import random
import ./pattern { Pattern }
import ./survey

pub const pentagram = "loop 0,100 59,-81 -95,31 95,31 -59,-81"

// The lines begin on the survey's second line, and are 10 mm wide.
pub fn pattern_of(lines: Str) -> Pattern { Pattern.of(survey.parse("width 10\n{lines}")) }

// A few random lines and loops. On a lattice they often share nodes, and end on each other.
pub data Scribble { seed: u32, is_on_lattice: Bool }

pub fn Scribble.text(self) -> Text {
  var rng = random.new(@seed), text = ""
  step = if @is_on_lattice { 40 } else { 1 }
  for _ in 0..rng.between(1, 3) {
    count = rng.between(2, 4)
    text.add("width {rng.between(4, 14)}\n")
    text.add(if count > 2 and rng.chance(0.5) { "loop" } else { "line" })
    for _ in 0..count {
      text.add(" {rng.between(0, 200 / step) * step},{rng.between(0, 200 / step) * step}")
    }

    text.add("\n")
  }

  text
}

// Tests pass over the scribbles that are refused, so those have to be few.
test "most scribbles are accepted" {
  is_on_lattice = each(false, true)
  var accepted = 0
  for seed in 0..20 {
    _ = pattern_of(Scribble { seed: u32(seed), is_on_lattice }.text()) catch _ { continue }
    accepted += 1
  }

  expect accepted >= 12
}
