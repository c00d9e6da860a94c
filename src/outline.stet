// The outline of a loss: a polygon of any shape, which may touch itself but doesn't cross itself.
import ./bounds { Bounds }
import ./geometry { Point, Segment, Vector, fractions_at_crossing }
import ./polygon { hairline }

// Rounding to micrometers moves a point by less than this, so what's this near an outline is on it.
const on_outline = 0.75

pub type Outline { pub readonly sides: List<Segment>, bounds: Bounds }

pub table Flaw     | message: Str {
  crosses_itself   | "this outline crosses itself"
  encloses_nothing | "this outline encloses nothing"
}

pub fn Outline.through(corners: [Point]) -> Outline {
  ends = List
    .filled_by(corners.size, at => (corners[at], corners[(at + 1) % corners.size]))
    .filter(((from, to)) => from != to)
  for index, (from, to) in ends {
    for (a, b) in ends[..index] {
      if fractions_at_crossing(from, to, a, b) is not none { fail Flaw.crosses_itself }
    }
  }

  sides = ends.map(((from, to)) => Segment { from: from.vector(), to: to.vector() })
  if sides.is_empty() { fail Flaw.encloses_nothing }
  outline = Outline { sides, bounds: Bounds.around(corners.map(point => point.vector())) }

  // If it crosses itself at a corner, it goes round some place twice, or two places opposite ways.
  match outline.windings() {
    [] => fail Flaw.encloses_nothing
    [turns] if turns.abs() == 1 => outline
    else => fail Flaw.crosses_itself
  }
}

// The different numbers of times that it goes round the places that it encloses.
fn Outline.windings(self) -> List<Int> {
  var found = List<Int>()
  for side in @sides {
    for (start, end) in @cut(side) {
      for aside in [hairline, -hairline] {
        turns = @winding(side.moved_left(aside).at((start + end) / 2.0))
        if turns != 0 { found.push_unique(turns) }
      }
    }
  }

  found
}

// How many times it goes round the place, counterclockwise.
fn Outline.winding(self, place: Vector) -> Int {
  var turns = 0
  for side in @sides {
    is_rising = side.from.y <= place.y
    if is_rising == (side.to.y <= place.y) { continue }
    if is_rising == (side.leftness(place) > 0.0) {
      turns += if is_rising { 1 } else { -1 }
    }
  }

  turns
}

// Cuts the segment wherever it meets the outline. Each part is two fractions of its length.
fn Outline.cut(self, segment: Segment) -> List<(F64, F64)> {
  var cuts = List<F64>()
  for side in @sides {
    if segment.fraction_at_crossing(side) is some(fraction) { cuts.push(fraction) }
    if segment.distance(side.to) <= on_outline { cuts.push(segment.fraction_nearest(side.to)) }
  }

  cuts.extend([0.0, 1.0])
  cuts.sort_by(fraction => fraction)
  List
    .filled_by(cuts.size - 1, at => (cuts[at], cuts[at + 1]))
    .filter(((start, end)) => (end - start) * segment.length() >= hairline)
}

// A quick test. It's false only if the segment is more than `reach` from all that's enclosed.
fn Outline.may_reach(self, segment: Segment, reach: F64) -> Bool {
  (from, to) = (segment.from, segment.to)
  min(from.x, to.x) <= @bounds.high.x + reach
    and max(from.x, to.x) >= @bounds.low.x - reach
    and min(from.y, to.y) <= @bounds.high.y + reach
    and max(from.y, to.y) >= @bounds.low.y - reach
}

// Whether the place is within `reach` of the outline itself, on either side.
pub fn Outline.is_near(self, place: Vector, reach: F64) -> Bool {
  @may_reach(Segment { from: place, to: place }, reach)
    and @sides.any(side => side.distance(place) <= reach)
}

// A place that's on the outline is outside it.
pub fn Outline.contains(self, place: Vector) -> Bool {
  @may_reach(Segment { from: place, to: place }, 0.0)
    and @winding(place) != 0
    and not @is_near(place, on_outline)
}

// Returns the parts of the segment that are inside, in order, as fractions of its length.
pub fn Outline.parts_inside(self, segment: Segment) -> List<(F64, F64)> {
  if not @may_reach(segment, 0.0) { return [] }
  @cut(segment).filter(((start, end)) => @contains(segment.at((start + end) / 2.0)))
}

// Whether all of the segment is within `reach` of the outline. It is if both of its ends are that
// near one side, and otherwise each half is tried.
pub fn Outline.stays_near(self, segment: Segment, reach: F64) -> Bool {
  if not @is_near(segment.from, reach) or not @is_near(segment.to, reach) { return false }
  segment.length() < hairline
    or @sides.any(side => max(side.distance(segment.from), side.distance(segment.to)) <= reach)
    or @stays_near(segment.part(0.0, 0.5), reach) and @stays_near(segment.part(0.5, 1.0), reach)
}
