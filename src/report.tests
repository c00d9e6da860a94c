import random
import ./damage { Pose }
import ./evidence
import ./panels { Panel, Saltire, measuring_error }
import ./pattern { Pass, Side }
import ./plain_outline { PlainOutline }
import ./plain_report { place_named }
import ./samples { Scribble, heading_of, mm, pattern_of }
import ./survey
import ./weave as weaving

fn check_put_back(scribble: Scribble) {
  pattern = pattern_of(scribble.text()) catch _ { return }
  weave = weaving.solve(pattern.crossings.map(_ => none), pattern.links)
  overs = listing(pattern, weave).lines().filter(line => line.starts_with("over"))
  sightings = survey.parse("{scribble.text()}{overs.join("\n")}").sightings
  seen = evidence.surveyed_tops(pattern, sightings) catch e {
    // Measuring error could swap two straps that cross at less than 3 degrees.
    crossing =
      sightings.find_where(each => each.line_number == e.line_number) else panic("it names one")
    [one, other] = Side.all.map(side => pattern.forward(Pass { crossing, side })) else panic("two")
    expect e.message.ends_with("isn't clearly along either strap")
    expect one.cross(other).abs() < F64(3).to_radians().sin()
    return
  }

  expect seen == weave.tops.map(side => some(side))
}

test "the listed crossings, put back in the survey, say the same thing" (scribble: Scribble) {
  check_put_back(scribble)
}

// A generated case found this. One strap ends on another at 0.6 degrees.
test "a listed crossing that's too shallow may be refused when it's put back" {
  check_put_back(Scribble { seed: 1_297_176_429, is_on_lattice: false })
}

// The rising line is all but level for the 3 mm after the crossing.
test "a listed crossing doesn't point along the lower strap" {
  surveyed = survey.parse("""
    width 10
    line -50,0 0,0.24 3,-0.24 50,0
    line -50,-8.8 0,0.24 3,0.3 50,8.8
    over 0,0 toward -50,-8.8
    """)
  pattern = Pattern.of(surveyed)
  weave = weaving.solve(evidence.surveyed_tops(pattern, surveyed.sightings), pattern.links)
  expect listing(pattern, weave).lines().last()
    == "over 0,0.24 toward -9.84,-1.539  # surveyed: strap 2 over 1"
}

test "however shaky the lines are, a listed crossing points along its upper strap" (seed: u32) {
  var rng = random.new(seed)
  pattern = pattern_of(Saltire.draw(measuring_error, edit rng).text) catch _ { return }
  for side in Side.all {
    lines = listing(pattern, weaving.solve([some(side)], pattern.links)).lines()
    ["over", at, "toward", toward, _, _, "strap", upper, ..] =
      lines[2].words().list() else panic("the crossing follows the two straps")

    // Each strap is straight, so the line between its ends is its true direction.
    direction = place_named(toward).minus(place_named(at))
    sines = lines[..2].map(line => {
      [_, _, _, _, "from", start, "to", end] = line.words().list() else panic("it has ends")
      place_named(end).minus(place_named(start)).unit().cross(direction).abs()
    })

    expect (sines[0] < sines[1]) == (upper == "1")
  }
}

const square_loss = "loss 0,0 100,0 100,100 0,100"

test "an end is loose inside a loss, or within two of its own widths" {
  lines = """
    {square_loss}
    line -90,90 -20,90
    line -90,70 -20.001,70
    line 112,116 200,200
    line 50,50 50,-90
    line 60,50 90,50
    width 20
    line 140,50 200,50
    width 4
    line 200,50 200,20 109,20
    """
  expect repairs(pattern_of(lines)) == """
    loss 1: 80 mm of strap, 0 crossings, 6 loose ends
      loose end at 112,116
      loose end at -20,90
      loose end at 50,50
      loose end at 60,50
      loose end at 90,50
      loose end at 140,50

    """
}

test "an end in a loss is loose even if it's on another strap" {
  expect repairs(pattern_of("{square_loss}\nline -50,50 150,50\nline 50,50 50,150"))
    == "loss 1: 150 mm of strap, 1 crossing, 1 loose end\n  loose end at 50,50\n"
}

test "what's on an outline isn't counted, and what's in two losses is counted in both" {
  lines = """
    {square_loss}
    loss 100,0 150,0 150,100 100,100
    loss 50,0 150,0 150,100 50,100
    line 100,-50 100,150
    line -50,50 200,50
    """
  expect repairs(pattern_of(lines)) == """
    loss 1: 100 mm of strap, 0 crossings, 0 loose ends
    loss 2: 50 mm of strap, 0 crossings, 0 loose ends
    loss 3: 200 mm of strap, 1 crossing, 0 loose ends

    """
}

test "a loss is reported as it lies on the true panel" (seed: u32) {
  var rng = random.new(seed)
  panel = Panel.draw(edit rng)
  outline = PlainOutline.draw(mm(150.0, 150.0), 150.0, edit rng)
  lines = repairs(pattern_of("{panel.exact_lines()}loss {outline.text()}")).lines()
  plain_report.check_loss(lines, panel, outline)
}

// What a repeat has at 0,0, from which two arms go left. A loop is one strap that crosses itself.
type Figure = cross | tee | loop_outside | loop_inside | corner

// The loss is to the left of a line that goes through that place, or within a millimeter of it.
fn cut_through(figure: Figure, edit rng: random.Rng) -> Text {
  (rising, falling) = (heading_of(rng.between(7, 60)), heading_of(-rng.between(7, 60)))
  (a, b) = (rising.times(-40_000.0), falling.times(-40_000.0))
  (c, d, middle) = (a.times(-1.0), b.times(-1.0), mm(0.0, 0.0))
  var lines: List<List<Vector>> = match figure {
    :cross => [[a, c], [b, d]]
    :tee => [[a, c], [b, middle]]
    :loop_outside => [[a, c, d, b]]
    :loop_inside => [[c, a, b, d]]
    :corner => [[a, middle, b]]
  }

  var text = ""
  for edit points in lines {
    if rng.chance(0.5) { points.reverse() }
    text.add("line {points.map(point => point.label()).join(" ")}\n")
  }

  // A tee or a corner that's inside the loss isn't cut.
  reach = rng.choice([0.0, 0.2, 1.0]) else panic("there are three")
  edge = reach * if figure is :tee | :corner { -rng.float() } else { 2.0 * rng.float() - 1.0 }
  pose = Pose.draw(edit rng)
  corners = [mm(edge, -60.0), mm(edge, 60.0), mm(-60.0, 60.0), mm(-60.0, -60.0)]
  text.add("loss {corners.map(corner => pose.place(corner).label()).join(" ")}\n")
  onto = [middle, mm(900.0, 0.0)].map(place => pose.place(place).label())
  text
    + "copy 0,0 toward 1,0 onto {onto[0]} toward {onto[1]}"
    + if pose.is_mirrored { " mirrored" } else { "" }
}

// Returns the loose ends that are listed at the cut.
fn loose_at_cut(lines: Str) -> Int {
  listed = repairs(pattern_of(lines)).lines()[1..]
  listed.count(line => {
    place_named(line.trim_prefix("  loose end at ")).distance(mm(2000.0, 500.0)) < 10_000.0
  })
}

test "wherever an outline cuts two straps where they meet, both are loose" (seed: u32) {
  var rng = random.new(seed)
  for figure in [Figure.cross, :tee, :loop_outside, :loop_inside] {
    expect loose_at_cut(cut_through(figure, edit rng)) == 2
  }
}

test "a corner that's cut off is loose just if it's left in two" (seed: u32) {
  var rng = random.new(seed)
  lines = cut_through(:corner, edit rng)
  straps = pattern_of(lines).straps.size
  expect loose_at_cut(lines) == 2 * (straps - 2)
}

// Fills the square from 200 mm above it.
fn repair_of(lines: Str) -> Text {
  copied = "{square_loss}\ncopy 0,200 toward 9,200 onto 0,0 toward 9,0"
  repairs(pattern_of("{copied}\n{lines}"))
}

test "a copy isn't loose where its width changes, or where a loop closes or touches the outline" {
  lines = each(
    "loop 20,220 80,220 50,280",
    "loop 100,250 20,220 20,280",
    "loop 20,220 100,250 20,280",
    "loop 0,250 50,200 100,250 50,300",
    "line 20,220 80,220 50,280\nwidth 6\nline 50,280 20,220",
  )
  expect repair_of(lines).ends_with(" 0 loose ends\n")
}

test "a corner still goes on if the outline clips it by up to ten times snap" {
  expect repair_of("loop 20,247 104.9,250 20,253").ends_with(" 0 loose ends\n")
  expect repair_of("loop 20,247 105.1,250 20,253").contains(" 2 loose ends\n")
}

test "two ends that another copy makes a crossing of aren't loose" {
  cross = "line 60,210 140,290\nline 60,290 140,210"
  beside = "loss 100,0 200,0 200,100 100,100"
  expect repair_of("{cross}\n{beside}").count("loose end at 100,50") == 4
  expect not repair_of("{cross}\n{beside}\ncopy 0,200 toward 9,200 onto 0,0 toward 9,0")
    .contains("loose end at 100,50")
}
