// A true panel, and a second repeat of it that has lost an area. Nothing here calls the code that
// copies, cuts or joins center lines.
import random
import ./geometry { Segment, Vector }
import ./panels { Panel, TrueStrap }
import ./plain_outline { PlainOutline }
import ./samples { heading_of, mm }

// The second repeat's lines, in the first one's coordinates, stop only roughly at the outline.
pub data Damage { outline: PlainOutline, remains: List<(Int, List<Vector>)>, breaks: Int }

// A strap's breaks and ends are this far apart, so that each break has just one right join.
const between_breaks = 45_000.0

// A line stops this far from any other, so that its own strap fits it best.
const clearance = 4000.0

// A break is this far from the panel's own ends, since one of those could rightly take its join.
const from_ends = 31_000.0

pub fn Damage.draw(panel: Panel, edit rng: random.Rng) -> Damage? {
  for _ in 0..60 {
    center = mm(50.0 + 200.0 * rng.float(), 50.0 + 200.0 * rng.float())
    outline = PlainOutline.draw(center, 40.0 + 120.0 * rng.float(), edit rng)
    if Damage.by(outline, panel, edit rng) is some(damage) and damage.breaks > 0 { return damage }
  }

  none
}

fn Damage.by(outline: PlainOutline, panel: Panel, edit rng: random.Rng) -> Damage? {
  var damage = Damage { outline, remains: [], breaks: 0 }
  pieces = panel.straps.flat_map(strap => strap.pieces)
  ends = panel.straps
    .filter(strap => not strap.is_closed)
    .flat_map(strap => [strap.pieces[0].from, strap.pieces[strap.pieces.size - 1].to])
  for strap in panel.straps {
    var marks = [0.0] + breaks_in(strap, outline) + [strap.pieces.sum(piece => piece.length())]
    if any at in 1..marks.size { marks[at] - marks[at - 1] < between_breaks } { return none }
    if strap.pieces.all(piece => outline.distance(piece.from) < 7000.0) { return none }

    for at in 1..marks.size - 1 {
      passes = place_along(strap, marks[at])
      if ends.any(end => end.distance(passes) < from_ends) { return none }

      marks[at] += 1000.0 * F64(strap.width) * (3.6 * rng.float() - 1.8)
      stop = place_along(strap, marks[at])
      if pieces.count(piece => piece.distance(stop) < clearance) > 1 { return none }
      damage.breaks += 1
    }

    first_kept = if outline.encloses(strap.pieces[0].from) { 2 } else { 1 }
    for at in first_kept..marks.size by 2 {
      damage.remains.push((strap.width, points_between(strap, marks[at - 1], marks[at])))
    }
  }

  damage
}

// How far along the strap it passes the outline.
fn breaks_in(strap: TrueStrap, outline: PlainOutline) -> List<F64> {
  var found = List<F64>(), start = 0.0
  for piece in strap.pieces {
    for side in outline.sides {
      (along, across) = (piece.to.minus(piece.from), side.to.minus(side.from))
      own = side.from.minus(piece.from).cross(across) / along.cross(across)
      other = side.from.minus(piece.from).cross(along) / along.cross(across)
      if 0.0 <= own < 1.0 and 0.0 <= other < 1.0 { found.push(start + own * piece.length()) }
    }

    start += piece.length()
  }

  found.sorted_by(along => along)
}

fn place_along(strap: TrueStrap, along: F64) -> Vector {
  var left = along
  for piece in strap.pieces {
    if left < piece.length() { return piece.at(left / piece.length()) }
    left -= piece.length()
  }

  strap.pieces[strap.pieces.size - 1].to
}

fn points_between(strap: TrueStrap, start: F64, end: F64) -> List<Vector> {
  var points: List<Vector> = [place_along(strap, start)], along = 0.0
  for piece in strap.pieces {
    along += piece.length()
    if start < along < end - 1.0 { points.push(piece.to) }
  }

  points + [place_along(strap, end)]
}

// Where the second repeat is. It's turned about its origin, and may be flipped in its x axis first.
pub data Pose { origin: Vector, degrees: Int, is_mirrored: Bool }

pub fn Pose.draw(edit rng: random.Rng) -> Pose {
  Pose { origin: mm(2000.0, 500.0), degrees: rng.below(360), is_mirrored: rng.chance(0.5) }
}

pub fn Pose.place(self, place: Vector) -> Vector {
  up = heading_of(@degrees + if @is_mirrored { -90 } else { 90 })
  @origin.plus(heading_of(@degrees).times(place.x)).plus(up.times(place.y))
}

pub fn Pose.segment(self, segment: Segment) -> Segment {
  Segment { from: @place(segment.from), to: @place(segment.to) }
}

// The second repeat's part of the survey. Its lines are off by `error`, as repeats differ.
pub fn Damage.text(self, pose: Pose, error: Vector) -> Text {
  var text =
    "loss {PlainOutline { sides: @outline.sides.map(side => pose.segment(side)) }.text()}\n"
  (a, b) = (mm(30.0, 40.0), mm(900.0, 700.0))
  (c, d) = (pose.place(a), pose.place(b))
  text.add("copy {a.label()} toward {b.label()} onto {c.label()} toward {d.label()}")
  text.add(if pose.is_mirrored { " mirrored\n" } else { "\n" })
  for (width, points) in @remains {
    words = points.map(point => pose.place(point.plus(error)).label())
    text.add("width {width}\nline {words.join(" ")}\n")
  }

  text
}

test "most panels can be damaged, in several places" {
  var rng = random.new(1), breaks = List<Int>()
  for _ in 0..20 {
    if Damage.draw(Panel.draw(edit rng), edit rng) is some(damage) { breaks.push(damage.breaks) }
  }

  expect breaks.size >= 12 and breaks.sum() >= 40
}
