import random
import ./geometry { Point }
import ./panels { measure }
import ./samples { Remnant, Scribble, heading_of, pattern_of }
import ./survey

// For each crossing, the line of the survey that has the strap on top, or "-".
fn lines_on_top(lines: Str) -> Text {
  surveyed = survey.parse("width 10\n{lines}")
  pattern = Pattern.of(surveyed)
  tops = surveyed_tops(pattern, surveyed.sightings) catch e {
    return "{e.line_number}: {e.message}"
  }

  var words = List<Text>()
  for crossing, top in tops {
    words.push(top.map(side => "{pattern.leg_of(Pass { crossing, side }).line_number}") else "-")
  }

  words.join(" ")
}

const ladder = "line 0,0 90,0\nline 20,-30 20,30\nline 28,-30 28,30"

test "a sighting picks the nearest crossing, and the strap that runs its way" {
  expect lines_on_top(ladder) == "- -"
  expect lines_on_top("{ladder}\nover 20,0 toward 90,0") == "2 -"
  expect lines_on_top("{ladder}\nover 19,1 toward 0,3") == "2 -"
  expect lines_on_top("{ladder}\nover 20,0 toward 20,-1\nover 29,0 toward 28,30") == "3 4"
  expect lines_on_top("{ladder}\nover 20,0 toward 0,0\nover 20,0 toward 90,0") == "2 -"
}

test "either arm of a bent strap will do, and so will the lost arm of one that ends" {
  bent = "line -40,10 0,0 40,10\nline 0,-40 0,40"
  expect lines_on_top("{bent}\nover 0,0 toward {each("-40,10", "40,10")}") == "2"
  ending = "line -40,0 40,0\nline 0,0 0,40"
  expect lines_on_top("{ending}\nover 0,0 toward {each("0,40", "0,-40")}") == "3"
}

// The level line bends to the other's point, so the 0.6 mm up to its own point is drawn at 48
// degrees. That made the other strap look like the one that was meant.
test "a sighting goes by the lines as they were surveyed, however snapping bent them" {
  kinked = "line -50,0 0.4,0 50,0\nline -47,-16.65 0,0.45 47,17.55"
  expect lines_on_top("{kinked}\nover 0,0 toward {each("50,0", "-50,0")}") == "2"
  expect lines_on_top("{kinked}\nover 0,0 toward 47,17") == "3"
}

test "where a band narrows at a crossing, a sighting may be anywhere on its wider part" {
  wide = each("line -50,0 0,0", "line 0,0 -50,0")
  lines = "width 4\nline 0,-50 0,50\nwidth 20\n{wide}\nwidth 4\nline 0,0 50,0"
  expect lines_on_top("{lines}\nover -4,0 toward 0,50") == "3"
}

test "a sighting's reach is half of the widest arm, however the lines are entered" (seed: u32) {
  var rng = random.new(seed), lines = List<Text>(), widest = 0
  for end in ["50,0", "0,50", "-50,0", "0,-50"] {
    width = rng.between(3, 20)
    widest = max(widest, width)
    lines.push("width {width}\nline {if rng.chance(0.5) { "0,0 {end}" } else { "{end} 0,0" }}\n")
  }

  rng.shuffle(edit lines)
  is_within = each(true, false)
  x = F64(widest) / 2.0 + if is_within { 0.0 } else { 0.001 }
  found = lines_on_top("{lines.join("")}over {x},0 toward 50,0")
  expect found.contains("there's no crossing") != is_within
}

test "a sighting that's in doubt is refused" {
  expect lines_on_top("{ladder}\nover 14,0 toward 0,0") == "5: there's no crossing at 14,0"
  expect lines_on_top("{ladder}\nover 23,0 toward 0,0")
    == "5: this could be the crossing at 20,0 or the one at 28,0"
  expect lines_on_top("{ladder}\nover 20,0 toward 30,11")
    == "5: toward 30,11 isn't clearly along either strap"
  expect lines_on_top("{ladder}\nover 20,0 toward 20,0")
    == "5: toward 20,0 isn't clearly along either strap"

  // This is a place on the upright, but from the first point it's along the other strap.
  expect lines_on_top("{ladder}\nover 17,1 toward 20,1")
    == "5: toward 20,1 isn't clearly along either strap"
}

test "a sighting is refused if a very short piece makes the wrong strap look like the one" {
  shaky = "line -50,0 0,0.24 0.6,-0.24 50,0\nline -50,-14.76 50,15.24"
  expect lines_on_top("{shaky}\nover 0,0 toward 50,0")
    == "4: toward 50,0 isn't clearly along either strap"
  expect lines_on_top("{shaky}\nover 0,0 toward -50,0") == "2"
}

// These pieces are 3 mm long, but the lines cross at only 10 degrees.
test "a sighting is refused if a piece of 3 mm could mislead at a shallow crossing" {
  shaky = "line -50,0 0,0.24 3,-0.24 50,0\nline -50,-8.8 0,0.24 3,0.3 50,8.8"
  expect lines_on_top("{shaky}\nover 0,0 toward 50,0")
    == "4: toward 50,0 isn't clearly along either strap"
  expect lines_on_top("{shaky}\nover 0,0 toward -50,0") == "2"
}

// A straight line through 0,0 whose points near there are about a millimeter apart, and a little
// off.
fn shaky_line(heading: Vector, edit rng: random.Rng) -> Text {
  var line = "line {heading.times(-50_000.0).label()}", along = -8000.0 * (1.0 + rng.float())
  while along < 8000.0 {
    line.add(" {measure(heading.times(along), edit rng)}")
    along += 600.0 + 1000.0 * rng.float()
  }

  "{line} {heading.times(50_000.0).label()}"
}

// Returns what's made of a sighting along the second line of the survey.
fn read_shaky_crossing(seed: u32) -> Text {
  var rng = random.new(seed)
  degrees = rng.below(360)
  (upper, lower) = (heading_of(degrees), heading_of(degrees + rng.between(20, 160)))
  lines = "{shaky_line(upper, edit rng)}\n{shaky_line(lower, edit rng)}"
  lines_on_top("{lines}\nover 0,0 toward {upper.times(30_000.0).label()}") catch e {
    "{e.line_number}: {e.message}"
  }
}

test "where closely measured lines cross, a sighting is never reversed" (seed: u32) {
  found = read_shaky_crossing(seed)
  expect found == "2" or found.starts_with("4: toward") or found.contains("runs along")
}

test "where closely measured lines cross, a sighting is seldom refused" {
  expect List.filled_by(50, seed => read_shaky_crossing(u32(seed))).count(found => found == "2")
    >= 40
}

// A straight line through 0,0 with measuring error, whose points are from one step to two apart.
fn stepped_line(heading: Vector, step: F64, edit rng: random.Rng) -> Text {
  var line = "line", along = -80_000.0 - step * rng.float()
  while along < 80_000.0 {
    line.add(" {measure(heading.times(along), edit rng)}")
    along += step * (1.0 + rng.float())
  }

  line
}

fn read_shallow_crossing(seed: u32) -> Text {
  var rng = random.new(seed)
  (degrees, angle) = (rng.below(360), rng.between(3, 20) * (2 * rng.below(2) - 1))
  (upper, lower) = (heading_of(degrees), heading_of(degrees + angle))
  step = 1000.0 * F64(rng.between(1, 8))
  lines = "{stepped_line(upper, step, edit rng)}\n{stepped_line(lower, step, edit rng)}"
  lines_on_top("{lines}\nover 0,0 toward {upper.times(60_000.0).label()}") catch e {
    "{e.line_number}: {e.message}"
  }
}

// A refusal has a colon.
test "however shallow a crossing is, its sighting is kept or refused" (seeds: [u32; 5]) {
  for seed in seeds {
    found = read_shallow_crossing(seed)
    expect found == "2" or found.contains(":")
  }
}

test "a sighting at a shallow crossing is more often kept than refused" {
  expect List.filled_by(50, seed => read_shallow_crossing(u32(seed))).count(found => found == "2")
    > 25
}

test "two sightings that disagree are refused, since one would have to be reversed" {
  expect lines_on_top("{ladder}\nover 20,0 toward 0,0\nover 20,1 toward 20,9")
    == "6: line 5 puts the other strap on top at this crossing"
}

// The angle from a direction to the nearer arm of a passage.
fn plain_angle(pattern: Pattern, passage: Passage, direction: Vector) -> F64 {
  ahead = pattern.legs[passage.leaving].heading.dot(direction.unit())
  cosine = max(ahead, -pattern.legs[passage.arriving].heading.dot(direction.unit()))
  cosine.clamp(-1.0, 1.0).acos()
}

// The way that a strap runs over this length, from a leg forward or back.
fn plain_course(pattern: Pattern, id: Int?, is_forward: Bool, length: F64) -> Vector {
  leg = pattern.legs[id else return Vector { x: 0.0, y: 0.0 }]
  if leg.length() >= length { return leg.direction().times(length) }
  onward = if is_forward { leg.next } else { leg.previous }
  leg.direction()
    .times(leg.length())
    .plus(plain_course(pattern, onward, is_forward, length - leg.length()))
}

// The least and the most that `plain_angle` could be, if each end of a piece is 0.25 mm off. It
// looks 10 mm along the strap in place of a piece that's under `shortest`.
fn plain_bounds(
  pattern: Pattern,
  passage: Passage,
  direction: Vector,
  shortest: F64,
) -> (F64, F64) {
  var least = F64.infinity(), most = F64.infinity()
  for (id, is_forward) in [(passage.leaving, true), (passage.arriving, false)] {
    leg = pattern.legs[id]
    far = plain_course(pattern, id, is_forward, 10_000.0)
    is_far = leg.measured < shortest and far.length() >= 1.0
    (heading, length) = if is_far { (far, far.length()) } else { (leg.heading, leg.measured) }
    angle = heading.angle_to(direction.times(if is_forward { 1.0 } else { -1.0 }))
    (least, most) = (min(least, angle - 500.0 / length), min(most, angle + 500.0 / length))
  }

  (least, most)
}

// Reads a sighting by the rule in NOTES.md, trying every crossing. It's none if it's in doubt.
fn plain_match(pattern: Pattern, sighting: Sighting) -> Pass? {
  (at, toward) = (sighting.at.vector(), sighting.toward.vector())
  for id, crossing in pattern.crossings {
    distance = crossing.at.distance(at)
    legs =
      [crossing.first, crossing.second].flat_map(passage => [passage.arriving, passage.leaving])
    widths = legs.map(leg => pattern.legs[leg].width)
    if widths.all(width => 2.0 * distance > F64(width)) { continue }
    if pattern.crossings.any(
      other => other != crossing and other.at.distance(at) < 2.0 * distance
    ) {
      continue
    }

    for side in Side.all {
      is_clear = [toward.minus(at), toward.minus(crossing.at)].all(direction => {
        2.0 * plain_angle(pattern, crossing.passage(side), direction)
          < plain_angle(pattern, crossing.passage(side.other()), direction)
      })

      is_beyond_error = [2000.0, 10_000.0].any(shortest => {
        plain_bounds(pattern, crossing.passage(side), toward.minus(at), shortest).1
          < plain_bounds(pattern, crossing.passage(side.other()), toward.minus(at), shortest).0
      })

      if is_clear and is_beyond_error { return Pass { crossing: id, side } }
    }
  }

  none
}

fn point_near(place: Vector) -> Point {
  x = place.x.round().to_int() else panic("it's on the panel")
  y = place.y.round().to_int() else panic("it's on the panel")
  Point { x, y }
}

// Up to 8 mm from one of the crossings, and pointing anywhere.
fn stray_sighting(pattern: Pattern, edit rng: random.Rng, line_number: Int) -> Sighting {
  crossing = pattern.crossings[rng.below(pattern.crossings.size)]
  at = crossing.at.plus(heading_of(rng.below(360)).times(8000.0 * rng.float()))
  heading = heading_of(rng.below(360)).toward(heading_of(rng.below(360)), rng.float()).unit()
  toward = at.plus(heading.times(1000.0 + 40_000.0 * rng.float()))
  Sighting { at: point_near(at), toward: point_near(toward), line_number }
}

fn check_matching(lines: Str, seed: u32) {
  pattern = pattern_of(lines) catch _ { return }
  if pattern.crossings.is_empty() { return }

  // Each sighting that's accepted is kept, so that later ones can repeat it or disagree with it.
  var rng = random.new(seed), kept = List<Sighting>()
  var expected = List<Side?>.filled(pattern.crossings.size, none)
  for line_number in 0..30 {
    sighting = stray_sighting(pattern, edit rng, line_number)
    if plain_match(pattern, sighting) is some(top) and expected[top.crossing] != top.side.other() {
      expected[top.crossing] = top.side
      kept.push(sighting)
      expect surveyed_tops(pattern, kept) == expected
    } else {
      expect surveyed_tops(pattern, kept + [sighting]) fails Mistake { .. }
    }
  }
}

test "a sighting is matched, or refused, as trying every crossing would have it" (
  scribble: Scribble,
  remnant: Remnant,
) {
  check_matching(scribble.text(), scribble.seed)
  check_matching(remnant.text(), remnant.seed)
}

// Generated cases found these. In one, both passes lead to one place. In the other, a pass leads
// back to where it began.
test "rounding doesn't decide a sighting in a tiny loop" {
  seed: u32 = each(1_712_404_065, 1_339_175_651)
  check_matching(Remnant { seed, is_square: false }.text(), seed)
}
