// Surveys that several modules' tests use.
import random
import ./bands { Band }
import ./covers { Cover, face_bit, outline_bit }
import ./geometry { Segment, Vector }
import ./interlace
import ./overlaps { Overlaps }
import ./overpasses
import ./pattern { Crossing, Link, Pass, Pattern, Side }
import ./plain_outline { PlainOutline }
import ./polygon { Polygon }
import ./scene { Scene, View }
import ./survey
import ./weave { Weave }
import ./weaver { weave_pattern }

pub const pentagram = "loop 0,100 59,-81 -95,31 95,31 -59,-81"

// Reads a survey whose lines begin on its second line, and are 10 mm wide unless they say
// otherwise.
pub fn woven(lines: Str) -> (Pattern, Weave) {
  interlace.weave_survey(survey.parse("width 10\n{lines}"))
}

pub fn pattern_of(lines: Str) -> Pattern { woven(lines).0 }

pub fn scene_of(lines: Str) -> Scene {
  (pattern, weave) = woven(lines)
  woven_scene(pattern, weave)
}

pub fn woven_scene(pattern: Pattern, weave: Weave) -> Scene {
  bands = Band.all_of(pattern)
  Scene.of(pattern, bands, Overlaps.of(pattern, bands, overpasses.list(pattern, weave)), weave)
}

pub fn crossings_and_tucks(pattern: Pattern) -> List<Crossing> {
  pattern.crossings
    + pattern.tucks.map(tuck => Crossing { at: tuck.at, first: tuck.upper, second: tuck.lower })
}

// Tests pass over the random surveys that are refused, so those have to be few.
fn expect_most_accepted(survey_for: fn(u32) -> Text) {
  var accepted = 0
  for seed in 0..u32(20) {
    _ = pattern_of(survey_for(seed)) catch _ { continue }
    accepted += 1
  }

  expect accepted >= 12
}

// A few random lines and loops. On a lattice they often share nodes, and end on each other.
pub data Scribble { seed: u32, is_on_lattice: Bool }

pub fn Scribble.text(self) -> Text {
  var rng = random.new(@seed), text = ""
  step = if @is_on_lattice { 40 } else { 1 }
  for _ in 0..rng.between(1, 3) {
    count = rng.between(2, 4)
    text.add("width {rng.between(4, 14)}\n")
    text.add(if count > 2 and rng.chance(0.5) { "loop" } else { "line" })
    for _ in 0..count {
      text.add(" {rng.between(0, 200 / step) * step},{rng.between(0, 200 / step) * step}")
    }

    text.add("\n")
  }

  text
}

test "most scribbles are accepted" {
  is_on_lattice = each(false, true)
  expect_most_accepted(seed => Scribble { seed, is_on_lattice }.text())
}

// Straight straps 30 mm apart, `count` in each direction. They cross at 0,0 and up and to the
// right.
pub fn basket(count: Int) -> Text {
  end = count * 30 - 10
  List
    .filled_by(count, i => "line -20,{i * 30} {end},{i * 30}\nline {i * 30},-20 {i * 30},{end}\n")
    .join("")
}

pub fn unseen(count: Size) -> List<Side?> { List<Side?>.filled(count, none) }

// Small puzzles, which need not be drawable, and every way of weaving them.
const few = 5
pub type Few = Int where 0 <= it < few
pub data Puzzle { seen: [Side?; few], ends: List<(Few, Side, Few, Side)> }

pub fn Puzzle.links(self) -> List<Link> {
  @ends.first_items(9).map(((a, a_side, b, b_side)) => {
    Link { from: Pass { crossing: a, side: a_side }, to: Pass { crossing: b, side: b_side } }
  })
}

pub fn alternates(tops: [Side], link: Link) -> Bool {
  [link.from, link.to].count(pass => tops[pass.crossing] == pass.side) == 1
}

// Every choice of tops that keeps what was seen.
pub fn all_weaves(seen: [Side?]) -> List<List<Side>> {
  List.filled_by(1 << seen.size, bits => {
    List.filled_by(seen.size, crossing => seen[crossing] else Side.all[(bits >> crossing) & 1])
  })
}

pub fn mm(x: F64, y: F64) -> Vector { Vector { x: x * 1000.0, y: y * 1000.0 } }

pub fn is_inside(place: Vector, polygons: [Polygon]) -> Bool {
  polygons.any(polygon => {
    var is_left_of_all = true
    polygon.for_each_side((from, to) => {
      if to.minus(from).cross(place.minus(from)) < 0.0 { is_left_of_all = false }
    })

    is_left_of_all
  })
}

pub fn covers_at(scene: Scene, place: Vector) -> List<Cover> {
  var covers = List<Cover>()
  for leg, band in scene.bands {
    if is_inside(place, band.face) {
      covers.push(Cover { leg, shapes: face_bit(0) })
    } else if is_inside(place, band.outline) {
      covers.push(Cover { leg, shapes: outline_bit(0) })
    }
  }

  covers
}

// Looks at a place the slow way, by trying every polygon.
pub fn plain_look(scene: Scene, place: Vector) -> View {
  dividers = List
    .filled_by(scene.dividers.size, id => id)
    .filter(id => is_inside(place, [scene.dividers[id].polygon]))
  view = scene.look(covers_at(scene, place), dividers, place)
  is_lost = scene.losses.any(outline => PlainOutline { sides: outline.sides }.encloses(place))
  match view.tone {
    :ground if is_lost => View { ..view, tone: :lost_ground }
    :plaster if is_lost => View { ..view, tone: :rebuilt }
    else => view
  }
}

// What's left of a damaged panel: a strap or two that wander in pieces, most of them shorter than
// the band is wide, and now and then change their width. If they're square, edges often coincide.
pub data Remnant { seed: u32, is_square: Bool }

pub fn Remnant.text(self) -> Text {
  var rng = random.new(@seed)
  var text = "border {F64(rng.between(1, 4)) / 2.0}\n"
  for _ in 0..rng.between(1, 2) {
    var at = mm(F64(rng.below(20)), F64(rng.below(20))), heading = 90 * rng.below(4)
    for piece in 0..rng.between(2, 6) {
      if piece == 0 or rng.chance(0.2) { text.add("width {rng.between(5, 16)}\n") }
      heading += if @is_square { 90 * rng.between(-1, 1) } else { rng.between(-170, 170) }
      length = F64(rng.between(2, rng.choice([4, 16, 80]) else panic("there are three"))) / 2.0
      to = at.plus(heading_of(heading).times(length * 1000.0))
      text.add("line {at.label()} {to.label()}\n")
      at = to
    }
  }

  text
}

test "most remnants are accepted" {
  is_square = each(false, true)
  expect_most_accepted(seed => Remnant { seed, is_square }.text())
}

// Three to five wide straps that pass near 0,0. Some turn there, end on another, or are in short
// pieces, and some are parts of one strap that goes round a long way.
pub data Pile { seed: u32 }

pub fn Pile.text(self) -> Text {
  var rng = random.new(@seed), text = "border {F64(rng.between(1, 4)) / 2.0}", is_open = false
  var straight: Segment? = none
  for _ in 0..rng.between(3, 5) {
    (center, degrees) = (mm(F64(rng.between(-9, 9)), F64(rng.between(-9, 9))), rng.below(360))
    turn = if rng.chance(0.25) { rng.between(-150, 150) } else { 0 }
    (back, ahead) = (heading_of(degrees).times(-1.0), heading_of(degrees + turn))
    if not is_open { text.add("\nwidth {rng.between(6, 20)}\nline") }
    is_open = rng.chance(0.2)
    if straight is some(other) and rng.chance(0.2) {
      end = other.at(rng.float())
      text.add(" {end.plus(back.times(60_000.0)).label()} {end.label()}")
      is_open = false
      continue
    }

    steps: List<F64> = if rng.chance(0.2) { [1.5, 3.0, 4.5, 6.0, 7.5, 9.0, 60.0] } else { [60.0] }
    for way in steps.reversed().map(step => back.times(step))
        + [mm(0.0, 0.0)]
        + steps.map(step => ahead.times(step)) {
      text.add(" {center.plus(way.times(1000.0)).label()}")
    }

    if turn == 0 {
      straight = Segment {
        from: center.plus(back.times(8000.0)),
        to: center.plus(ahead.times(8000.0)),
      }
    }
  }

  text
}

test "most piles are accepted" { expect_most_accepted(seed => Pile { seed }.text()) }

// A level frame, and two to four straps that come down to end on it, so near that they often cross
// just above it. Some turn on the way. If it's tangled, some cross the frame, or end on another.
pub data Fringe { seed: u32, is_tangled: Bool }

pub fn Fringe.frame(self) -> Text {
  points = if @seed % 3 == 0 { "-90,0 -9,0 -4,0 3,0 7,0 90,0" } else { "-90,0 90,0" }
  "tuck\nborder {F64(1 + @seed % 4) / 2.0}\nwidth {6 + @seed % 11}\nline {points}\n"
}

pub fn Fringe.text(self) -> Text {
  var rng = random.new(@seed), text = @frame(), earlier: Segment? = none
  for _ in 0..rng.between(2, 4) {
    degrees = rng.between(25, 155)
    var end = mm(F64(rng.between(-20, 20)), 0.0)
    if @is_tangled and rng.chance(0.3) {
      end = end.minus(heading_of(degrees).times(20_000.0))
    } else if @is_tangled and earlier is some(other) and rng.chance(0.4) {
      end = other.at(rng.float())
    }

    corner = end.plus(heading_of(degrees).times(1000.0 * F64(rng.between(22, 40))))
    far = corner.plus(heading_of(rng.between(25, 155)).times(30_000.0))
    points = if rng.chance(0.5) { [end, corner, far] } else { [far, corner, end] }
    text.add("width {rng.between(5, 14)}\nline {points.map(point => point.label()).join(" ")}\n")
    earlier = Segment { from: end, to: end.toward(corner, 0.5) }
  }

  text
}

test "most fringes are accepted" {
  is_tangled = each(false, true)
  expect_most_accepted(seed => Fringe { seed, is_tangled }.text())
}

// How a rope lies. One that's framed is straight, and is tucked under a bar at each end.
pub type Lay = straight | framed | ring | broken_ring

// Two strands that are twisted so tightly that no ground shows between them. A ring with an odd
// number of crossings is all one strap.
pub data Rope { seed: u32, lay: Lay }

pub fn Rope.text(self, crossings: Int) -> Text {
  var rng = random.new(@seed)
  (count, swing, steps) = (F64(crossings), 2000.0 + 2500.0 * rng.float(), rng.between(1, 6))
  pitch = max(14_000.0 + 26_000.0 * rng.float(), 130_000.0 / count)
  is_ring = @lay is :ring | :broken_ring
  laps = if is_ring and crossings % 2 == 1 { 2 } else { 1 }
  var text = ""
  for strand in 0..2 / laps {
    start = if is_ring { rng.below(crossings * steps) } else { 0 }
    var points = List.filled_by(laps * crossings * steps + 1, step => {
      twists = F64(start + step) / F64(steps)
      aside = swing * (180.0 * (twists + F64(strand))).to_radians().cos()
      if not is_ring { return Vector { x: pitch * twists, y: aside } }
      angle = (360.0 * twists / count).to_radians()
      Vector { x: angle.cos(), y: angle.sin() }.times(pitch * count / F64(360).to_radians() + aside)
    })

    if @lay is :broken_ring {
      points[0] = points[0].toward(points[1], 0.4 + 0.4 * rng.float())
    }

    if rng.chance(0.5) { points.reverse() }
    text.add("line {points.map(point => point.label()).join(" ")}\n")
  }

  if @lay is :framed {
    text.add("tuck\nwidth {rng.between(10, 30)}\n")
    for x in [0.0, pitch * count] {
      text.add("line {Vector { x, y: -50_000.0 }.label()} {Vector { x, y: 50_000.0 }.label()}\n")
    }
  }

  text
}

pub fn heading_of(degrees: Int) -> Vector {
  angle = F64(degrees).to_radians()
  Vector { x: angle.cos(), y: angle.sin() }
}

pub fn some_seen(pattern: Pattern, edit rng: random.Rng) -> List<Side?> {
  var seen = unseen(pattern.crossings.size)
  for edit top in seen {
    if rng.chance(0.5) { top = rng.choice(Side.all) }
  }

  seen
}

pub fn partly_seen_scene(pattern: Pattern, edit rng: random.Rng) -> Scene {
  woven_scene(pattern, weave_pattern(pattern, some_seen(pattern, edit rng)))
}

// A star that joins every `skip`th of its points.
pub fn star(points: Int, skip: Int) -> Text {
  var lines = ""
  for first in 0..points.gcd(skip) {
    corners = List.filled_by(points / points.gcd(skip), index => {
      heading_of((first + index * skip) * 360 / points).times(60_000.0).label()
    })

    lines.add("loop {corners.join(" ")}\n")
  }

  lines
}

pub fn legs_at(scene: Scene, place: Vector) -> List<Int> {
  List
    .filled_by(scene.bands.size, leg => leg)
    .filter(leg => is_inside(place, scene.bands[leg].outline))
}
