import random
import ./panels { Panel, Saltire, close_line, measuring_error }
import ./plain_report { place_named }
import ./samples { Scribble, heading_of, mm, pattern_of, pentagram }

fn places(pattern: Pattern) -> Text {
  pattern.crossings.map(crossing => crossing.at.label()).join(" ")
}

test "a crossing is found between nodes, at a node, and where a strap ends" {
  expect places(pattern_of("line 0,0 90,30\nline 30,-20 30,50")) == "30,10"
  expect places(pattern_of("line 0,0 30,10 90,0\nline 30,-20 30,50")) == "30,10"
  expect places(pattern_of("line 0,0 90,30\nline 30,10 30,50")) == "30,10"
  expect places(pattern_of("line 0,0 90,30\nline 30,11 30,50")) == ""
  expect places(pattern_of("line 0,0 30,10\nline 30,10 30,50")) == ""
}

// A generated case found this. The level line's point is within snap of where the other line was.
test "a line that has moved isn't bent back to a strap that it has just crossed" {
  lines = "line -50,17 1.2,-0.8\nline 1.4,-0.4 50,-17\nline -50,0 1.7,-0.05 50,0"
  expect pattern_of(lines).crossings.size == 1
}

test "a corner that pokes just across a strap crosses it twice" {
  poke = each("-50,-50 0,1 50,-50", "-50,-50 -1,0 0,1 1,0 50,-50")
  expect pattern_of("line -50,0 50,0\nline {poke}").crossings.size == 2
}

test "a touch beside a crossing is part of it, even if both lines are cut there" {
  level = "line -50,0 -1,0\nline -1,0 50,0"
  rising = "line -50,-18 -1,-0.3\nline -1,-0.3 0,-0.9 1,0.3 50,18"
  expect places(pattern_of("{level}\n{rising}")) == "-1,0"
}

test "a touch is a crossing of its own if the lines really part after it" {
  expect places(pattern_of("line -50,0 50,0\nline -50,-18 0,0 4,-3 12,3 50,18")) == "0,0 8,0"
  expect places(pattern_of("line -50,-20 0,0 9,-3 9,3 0,0 -50,20")) == "0,0"
  expect places(pattern_of("line -50,-20 0,0 2,-0.4 2,0.4 0,0 -50,20")) == ""
}

test "the largest coordinates are exact" {
  lines = "line -500000,-500000 500000,500000\nline -500000,500000 500000,-500000"
  expect places(pattern_of(lines)) == "0,0"
}

test "links follow the strap, and go all the way round a closed one" {
  ladder = pattern_of("line 0,0 90,0\nline 70,-9 70,9\nline 20,-9 20,9\nline 45,-9 45,9")
  expect ladder.links.map(link => (link.from.crossing, link.to.crossing)) == [(0, 1), (1, 2)]

  star = pattern_of(pentagram)
  expect star.crossings.size == 5 and star.links.size == 10
  for index, link in star.links { expect link.to == star.links[(index + 1) % 10].from }
}

test "three straps through one point are refused" {
  expect pattern_of("line -50,0 50,0\nline 0,-50 0,50\nline -50,-50 50,50.2") fails Mistake {
    line_number: 2,
    ..,
  }
}

// Solves for the point where two legs' lines meet, and says whether it's inside both.
fn plainly_cross(a: Leg, b: Leg) -> Bool {
  (ax, ay) = (a.to.x - a.from.x, a.to.y - a.from.y)
  (bx, by) = (b.to.x - b.from.x, b.to.y - b.from.y)
  (dx, dy) = (b.from.x - a.from.x, b.from.y - a.from.y)
  divisor = ax * by - ay * bx
  [dx * by - dy * bx, dx * ay - dy * ax].all(n => 0 < n * divisor.sign() < divisor.abs())
}

test "a pattern has as many crossings as trying every pair of legs finds" (scribble: Scribble) {
  pattern = pattern_of(scribble.text()) catch _ { return }
  var between_nodes = 0, arms = Map<Point, Int>()
  for index, leg in pattern.legs {
    between_nodes += pattern.legs[..index].count(other => plainly_cross(leg, other))
    arms.increment(leg.from)
    arms.increment(leg.to)
  }

  expect pattern.crossings.size == between_nodes + arms.count((_, count) => count >= 3)
}

test "a survey with measuring error gives the panel's own straps, crossings and links" (seed: u32) {
  var rng = random.new(seed)
  panel = Panel.draw(edit rng)
  pattern = pattern_of(panel.survey(edit rng))

  // A strap is known by its width.
  widths = pattern.straps.map(strap => pattern.legs[strap.first_leg].width / 1000)
  expect pattern.legs.all(leg => leg.width == 1000 * widths[leg.strap])
  traced = List.filled_by(widths.size, id => (widths[id], pattern.straps[id].is_closed))
  expect traced.sorted() == panel.straps.map(strap => (strap.width, strap.is_closed))

  true_ids = pattern.crossings.map(crossing => panel.crossing_at(crossing.at) else -1)
  expect true_ids.sorted() == List.filled_by(panel.crossings.size, id => id)

  found = pattern.links.map(link => {
    stretch(
      widths[pattern.leg_of(link.from).strap],
      true_ids[link.from.crossing],
      true_ids[link.to.crossing],
    )
  })

  expected = panel.links().map(link => {
    stretch(panel.straps[panel.visit(link.from).strap].width, link.from.crossing, link.to.crossing)
  })

  expect found.sorted() == expected.sorted()
}

// A link, whichever way its strap was traced.
fn stretch(width: Int, from: Int, to: Int) -> (Int, Int, Int) {
  (width, min(from, to), max(from, to))
}

// Checks that there's one crossing, and that each strap goes straight through it.
fn check_saltire(lines: Str) {
  pattern = pattern_of(lines)
  expect pattern.crossings.size == 1 and pattern.straps.size == 2
  for strap in pattern.straps {
    (start, end) = (pattern.legs[strap.first_leg].from, pattern.legs[strap.last_leg].to)
    expect start.vector().plus(end.vector()).length() < 2000.0
  }
}

test "exact lines give one crossing, however close their points are" (seed: u32) {
  var rng = random.new(seed)
  check_saltire(Saltire.draw(0.0, edit rng).text)
}

fn check_shaky(saltire: Saltire) {
  check_saltire(saltire.text) catch e {
    // Under 25 degrees, the error can keep them together for more than ten times snap.
    expect saltire.headings[0].angle_to(saltire.headings[1]) < F64(25).to_radians()
    expect e.message.contains("runs along")
  }
}

test "lines with measuring error give one crossing, however close their points are" (seed: u32) {
  var rng = random.new(seed)
  check_shaky(Saltire.draw(measuring_error, edit rng))
}

// A generated case found this.
test "lines that measuring error keeps together for too long may be refused" {
  var rng = random.new(u32(3_732_515_391))
  check_shaky(Saltire.draw(measuring_error, edit rng))
}

// Cuts each line in two, near to the crossing and to the other line's cut.
fn cut_near_crossing(lines: Str, edit rng: random.Rng) -> Text {
  var text = "", place = heading_of(rng.below(360)).times(2000.0 * rng.float())
  for line in lines.lines() {
    points = line.words().list()[1..]
    cut = points.min_by(word => place_named(word).distance(place)) else panic("it has points")
    place = place_named(cut)
    text.add("{line.replace(" {cut} ", " {cut}\nline {cut} ")}\n")
  }

  text
}

test "shaky lines cross once, wherever they're cut" (seeds: [u32; 10]) {
  for seed in seeds {
    var rng = random.new(seed)
    saltire = Saltire.draw(measuring_error, edit rng)
    check_shaky(Saltire { ..saltire, text: cut_near_crossing(saltire.text, edit rng) })
  }
}

test "a shaky strap that ends on another doesn't divert it" (seed: u32) {
  var rng = random.new(seed)
  degrees = rng.below(360)
  (through, ending) = (heading_of(degrees), heading_of(degrees + rng.between(30, 150)))
  lines = close_line([through.times(-20_000.0), through.times(20_000.0)], measuring_error, edit rng)
    + "width 11\n"
    + close_line([mm(0.0, 0.0), ending.times(20_000.0)], measuring_error, edit rng)

  // A strap is known by its width.
  pattern = pattern_of(lines)
  expect pattern.crossings.size == 1 and pattern.straps.size == 2
  for leg in pattern.legs {
    expect leg.width == pattern.legs[pattern.straps[leg.strap].first_leg].width
  }
}

test "an exact corner gives no crossing" (seed: u32) {
  var rng = random.new(seed)
  degrees = rng.below(360)
  (back, ahead) = (heading_of(degrees), heading_of(degrees + rng.between(20, 60)))
  corners = [back.times(20_000.0), mm(0.0, 0.0), ahead.times(20_000.0)]
  pattern = pattern_of(close_line(corners, 0.0, edit rng))
  expect pattern.crossings.is_empty() and pattern.straps.size == 1
}

// Enters each piece of these lines as a line of its own, in any order and direction.
fn in_pieces(lines: Str, edit rng: random.Rng) -> Text {
  var pieces = List<Text>()
  for line in lines.lines() {
    points = line.words().list()[1..]
    for index in 1..points.size {
      (a, b) = (points[index - 1], points[index])
      pieces.push(if rng.chance(0.5) { "line {a} {b}\n" } else { "line {b} {a}\n" })
    }
  }

  if rng.chance(0.5) { rng.shuffle(edit pieces) }
  pieces.join("")
}

// A circle of radius 20 mm, in pieces of 1 mm.
fn ring(center: Vector, edit rng: random.Rng) -> Text {
  start = rng.float()
  points = List.filled_by(126, index => {
    angle = start + (360.0 * F64(index) / 126.0).to_radians()
    center.plus(mm(angle.cos(), angle.sin()).times(20.0)).label()
  })

  "line {points.join(" ")} {points[0]}\n"
}

// The points of one side of a corner, from its tip at 0,0. They're up to 9 micrometers off, and all
// but the last are within ten times `snap`. They're at least `least_step` times `snap` apart.
fn measured_side(heading: Vector, snap: F64, least_step: F64, edit rng: random.Rng) -> List<Text> {
  var points = List<Text>(), along = 0.0
  widest_step = least_step + 4.0 * rng.float()
  loop {
    along += snap * (least_step + (widest_step - least_step) * rng.float())
    if along > 9.5 * snap { return points + [heading.times(100.0 * snap).label()] }
    points.push(heading.times(along).plus(heading.left().times(18.0 * rng.float() - 9.0)).label())
  }
}

type Entry = one_line | in_loop | two_lines | in_pieces

// Lists the legs, whichever way they run.
fn outline_of(lines: Str) -> List<List<Text>> {
  pattern_of(lines).legs
    .map(leg => [leg.from, leg.to].map(end => end.vector().label()).sorted())
    .sorted()
}

fn check_measured_corner(seed: u32, entry: Entry) {
  var rng = random.new(seed)
  snap = rng.choice([250.0, 500.0, 2000.0]) else panic("there are three")
  (degrees, angle) = (rng.below(360), rng.between(13, if rng.chance(0.7) { 45 } else { 170 }))
  least_step = if entry is :in_pieces { 1.1 } else { 0.1 }
  back = measured_side(heading_of(degrees), snap, least_step, edit rng).reversed()
  ahead = measured_side(heading_of(degrees + angle), snap, least_step, edit rng)
  var points = back + ["0,0"] + ahead
  if rng.chance(0.5) { points.reverse() }

  start = rng.below(points.size)
  lines = match entry {
    :one_line => "line {points.join(" ")}"
    :in_loop => "loop {(points[start..] + points[..start]).join(" ")}"
    :two_lines => "line {back.join(" ")} 0,0\nline {ahead.reversed().join(" ")} 0,0"
    :in_pieces => in_pieces("line {points.join(" ")}", edit rng)
  }

  // At a blunt corner, a point that's just beside the tip may be on both sides, and be the tip too.
  tips = points.filter(point => {
    [degrees, degrees + angle].all(side => heading_of(side).cross(place_named(point)).abs() <= 10.0)
  })

  (settings, keyword) = ("snap {snap / 1000.0}", if entry is :in_loop { "loop" } else { "line" })
  plain = tips.map(tip => "{settings}\n{keyword} {points[0]} {tip} {points[points.size - 1]}")
  expect plain.map(outline_of).has(outline_of("{settings}\n{lines}"))
}

test "the points along a corner's straight sides make no difference to it" (
  seed: u32,
  entry: Entry,
) {
  check_measured_corner(seed, entry)
}

// A generated case found this. Its points are 0.025 mm apart, so their errors add to its length.
test "points that zigzag within the limit make no difference to a corner" {
  check_measured_corner(224_978_706, :one_line)
}

// A generated case found this, at 168 degrees.
test "a point that's on both sides of a blunt corner may be its tip" {
  check_measured_corner(1_605_391_376, :in_loop)
}

// Each ring crosses the next at 25 to 90 degrees.
test "interlaced rings are the same rings, when each piece is a line" (seed: u32) {
  var rng = random.new(seed)
  first = rng.below(360)
  centers = [0, 120, 240].map(degrees => heading_of(first + degrees))
  spread = if rng.chance(0.5) { 5500.0 + 9000.0 * rng.float() } else { 22_000.0 }
  var lines = ""
  for center in centers { lines.add(ring(center.times(spread), edit rng)) }

  pattern = pattern_of(in_pieces(lines, edit rng))
  expect pattern.straps.size == 3 and pattern.crossings.size == 6
  for strap in pattern.straps {
    legs = pattern.legs[strap.first_leg..=strap.last_leg]
    expect strap.is_closed and centers.any(center => {
      legs.all(leg => (leg.from.vector().distance(center.times(spread)) - 20_000.0).abs() < 1000.0)
    })
  }
}

// A corner that pokes across a level strap, too far for snapping to make it a touch. Both have a
// point every millimeter or so.
fn poke(edit rng: random.Rng) -> Text {
  tip = mm(0.0, 1.2 + rng.float())
  arms = [180 + rng.between(20, 60), -rng.between(20, 60)].map(heading_of)
  corners = [tip.plus(arms[0].times(15_000.0)), tip, tip.plus(arms[1].times(15_000.0))]
  close_line([mm(-15.0, 0.0), mm(15.0, 0.0)], 0.0, edit rng, least_step: 550.0)
    + close_line(corners, 0.0, edit rng, least_step: 550.0)
}

test "letting a piece go never breaks a strap or loses a crossing" (seed: u32) {
  var rng = random.new(seed)
  lines = in_pieces(poke(edit rng), edit rng)
  pattern = pattern_of(lines) catch e {
    // A line's last piece may be no longer than snap, and one may vanish in the corner itself.
    [_, a, b] = lines.lines()[e.line_number - 2].words().list() else panic("it's one piece")
    ends = [a, b].map(place_named)
    expect e.message.contains("too short")
    expect ends[0].distance(ends[1]) <= 500.0 or ends.any(end => end.x == 0.0 and end.y > 0.0)
    return
  }

  expect pattern.crossings.size == 2 and pattern.straps.size == 2
  for strap in pattern.straps {
    expect (pattern.legs[strap.first_leg].from.y == 0) == (pattern.legs[strap.last_leg].to.y == 0)
  }
}
