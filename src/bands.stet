// Widens each leg into a piece of band, with a miter where it turns into the next.
import parallel
import ./bounds { Bounds }
import ./geometry { Segment, Vector, leftness, resolution }
import ./grid { Capsule }
import ./pattern { Pattern }
import ./polygon { Polygon }
import ./straps { Leg }

// Each list has up to two polygons: the leg's rectangle, and the miter at its far end.
pub data Band {
  outline: List<Polygon>,  // all that it covers
  face: List<Polygon>,     // the part inside its own borders, which bare edges may darken too
}

// Neighboring pieces overlap by this many micrometers, so that rounding can't open a crack.
pub const lap = 1.0

// A miter is cut off this many widths beyond its corner. Only a corner under 12 degrees gets there.
const longest_miter = 5.0

// Returns the band of each leg.
pub fn Band.all_of(pattern: Pattern) -> List<Band> {
  parallel.map(pattern.legs, leg => Band.of(pattern, leg))
}

fn Band.of(pattern: Pattern, leg: Leg) -> Band {
  border = F64(pattern.border)
  (outline_before, face_before) = overhangs(pattern, leg, piece => piece.previous)
  (outline_after, face_after) = overhangs(pattern, leg, piece => piece.next)

  var band = Band { outline: [], face: [] }
  if rectangle(leg, 0.0, outline_before, outline_after) is some(body) { band.outline.push(body) }
  if rectangle(leg, border, face_before, face_after) is some(body) { band.face.push(body) }
  if leg.next.map(id => pattern.legs[id]) is some(after) {
    if miter(leg, after, 0.0) is some(corner) { band.outline.push(corner) }
    if miter(leg, after, border) is some(corner) { band.face.push(corner) }
  }

  band
}

// The sides of its outline's polygons, each with the band on its left.
pub fn Band.sides(self) -> List<Segment> {
  var all = List<Segment>()
  for polygon in @outline {
    polygon.for_each_side((from, to) => all.push(Segment { from, to }))
  }

  all
}

pub fn Band.bounds(self) -> Bounds {
  var bounds = Bounds.empty()
  for polygon in @outline { bounds = bounds.joined_with(Bounds.around(polygon.corners)) }
  bounds
}

// Returns a capsule that holds the leg's band.
pub fn Band.capsule(self, leg: Leg) -> Capsule {
  (from, to) = (leg.from.vector(), leg.to.vector())
  var reach = 0.0
  for polygon in @outline {
    for corner in polygon.corners {
      reach = max(reach, min(corner.distance(from), corner.distance(to)))
    }
  }

  Capsule { from, to, reach }
}

// How far the outline and the face go past one end of a leg. The border runs across a strap's end,
// and across the shoulders where a band narrows.
fn overhangs(pattern: Pattern, leg: Leg, onward: fn(Leg) -> Int?) -> (F64, F64) {
  border = F64(pattern.border)
  neighbor = onward(leg) else return (0.0, -border)
  var other = pattern.legs[neighbor], neck = 0.0
  if other.width >= leg.width { return (lap, lap) }

  // If the band widens again within two borders, the shoulders meet, so the face goes on through.
  // Whatever is left of them in the outline gets its border as a bare edge.
  while onward(other) is some(beyond) {
    neck += other.length()
    if neck > 2.0 * border { break }
    if pattern.legs[beyond].width > other.width { return (border, border) }
    other = pattern.legs[beyond]
  }

  (border, lap)
}

fn half_width(leg: Leg, inset: F64) -> F64 { F64(leg.width) / 2.0 - inset }

fn rectangle(leg: Leg, inset: F64, before: F64, after: F64) -> Polygon? {
  if before + leg.length() + after < resolution { return none }
  ahead = leg.direction()
  aside = ahead.left().times(half_width(leg, inset))
  start = leg.from.vector().minus(ahead.times(before))
  end = leg.to.vector().plus(ahead.times(after))
  Polygon { corners: [start.minus(aside), end.minus(aside), end.plus(aside), start.plus(aside)] }
}

// Fills the notch that two rectangles leave on the outside of a turn.
fn miter(leg: Leg, next: Leg, inset: F64) -> Polygon? {
  turn = F64(leftness(leg.from, leg.to, next.to)) / (leg.length() * next.length())
  (sine, cosine) = (turn.abs(), leg.direction().dot(next.direction()))
  (leg_half, next_half) = (half_width(leg, inset), half_width(next, inset))
  if cosine > 0.0 and sine * min(leg_half, next_half) < lap { return none }

  // The outer edges meet this far past the first rectangle, and this far before the second.
  slope = if cosine > 0.0 { sine / (1.0 + cosine) } else { (1.0 - cosine) / sine }
  past = leg_half * slope + (next_half - leg_half) / sine
  before = next_half * slope + (leg_half - next_half) / sine

  // If the width changes by more than the turn makes up for, they don't meet beside the corner.
  do_edges_meet = min(past, before) > 0.0
  narrower = min(leg_half, next_half)
  (first_half, second_half) = if do_edges_meet {
    (leg_half, next_half)
  } else {
    (narrower, narrower)
  }

  center = leg.to.vector()
  first = center.minus(leg.direction().left().times(turn.sign() * first_half))
  last = center.minus(next.direction().left().times(turn.sign() * second_half))
  limit = longest_miter * F64(max(leg.width, next.width)) - inset
  tip: List<Vector> = if min(past, before) > limit + resolution {
    [first.plus(leg.direction().times(limit)), last.minus(next.direction().times(limit))]
  } else {
    [first.plus(leg.direction().times(if do_edges_meet { past } else { narrower * slope }))]
  }

  var corners: List<Vector> = [center, first]
  corners.extend(tip)
  corners.push(last)
  if turn < 0.0 { corners.reverse() }
  Polygon { corners }
}
