// Points and directions on the panel. Lengths are in micrometers, x runs right and y runs up.

pub const microns_per_mm = 1000.0

// A survey is read to this many micrometers, so a smaller length or difference means nothing.
pub const resolution = 1.0

// Half a kilometer each way is as far as the cross product of two differences fits in an Int.
pub type Coordinate = Int where -500_000_000 <= it <= 500_000_000

// A surveyed point. It's whole numbers, so that whether two center lines cross is decided exactly.
pub data Point { x: Coordinate, y: Coordinate }

// A place or a direction that was computed.
pub data Vector { x: F64, y: F64 }

pub fn Point.vector(self) -> Vector { Vector { x: F64(@x), y: F64(@y) } }

// Positive if `point` is left of the line from `from` to `to`, and zero if it's on it. It's the
// distance from that line, times the distance between the two.
pub fn leftness(from: Point, to: Point, point: Point) -> Int {
  (to.x - from.x) * (point.y - from.y) - (to.y - from.y) * (point.x - from.x)
}

// Like `leftness`, for how far ahead of `from` the point is.
pub fn progress(from: Point, to: Point, point: Point) -> Int {
  (to.x - from.x) * (point.x - from.x) + (to.y - from.y) * (point.y - from.y)
}

// If the piece from `from` to `to` crosses the one from `a` to `b`, returns how far along each of
// them that is. Pieces that only touch don't cross.
pub fn fractions_at_crossing(from: Point, to: Point, a: Point, b: Point) -> (F64, F64)? {
  (try fraction_to_cross(from, to, a, b), try fraction_to_cross(a, b, from, to))
}

// How far from `from` to `to` the line through `a` and `b` is, if they're on opposite sides of it.
fn fraction_to_cross(from: Point, to: Point, a: Point, b: Point) -> F64? {
  (before, after) = (leftness(a, b, from), leftness(a, b, to))
  if before.sign() * after.sign() >= 0 { return none }
  F64(before) / (F64(before) - F64(after))
}

pub fn Point.distance(self, other: Point) -> F64 { @vector().distance(other.vector()) }

pub fn Vector.plus(self, other: Vector) -> Vector { Vector { x: @x + other.x, y: @y + other.y } }
pub fn Vector.minus(self, other: Vector) -> Vector { Vector { x: @x - other.x, y: @y - other.y } }
pub fn Vector.times(self, factor: F64) -> Vector { Vector { x: @x * factor, y: @y * factor } }
pub fn Vector.dot(self, other: Vector) -> F64 { @x * other.x + @y * other.y }
pub fn Vector.cross(self, other: Vector) -> F64 { @x * other.y - @y * other.x }
pub fn Vector.length(self) -> F64 { @dot(self).sqrt() }
pub fn Vector.distance(self, other: Vector) -> F64 { @minus(other).length() }
pub fn Vector.unit(self) -> Vector { @times(1.0 / @length()) }

// Returns it turned a quarter turn counterclockwise.
pub fn Vector.left(self) -> Vector { Vector { x: -@y, y: @x } }

// Returns an angle from 0 to pi, whichever way it turns.
pub fn Vector.angle_to(self, other: Vector) -> F64 { @cross(other).abs().atan2(@dot(other)) }

// Returns the place that's `fraction` of the way to `other`.
pub fn Vector.toward(self, other: Vector, fraction: F64) -> Vector {
  @plus(other.minus(self).times(fraction))
}

// How far the place is from being as near to `rival` as to `own`.
pub fn to_halfway(place: Vector, own: Vector, rival: Vector) -> F64 {
  own.toward(rival, 0.5).minus(place).dot(rival.minus(own).unit())
}

// The same length, from the place's distances to the two, and theirs to each other. It's rounded
// differently, and on a square grid a sample or a band's side can lie exactly on the edge of a
// seam. So using either of these in place of the other changes some pictures.
pub inline fn to_halfway_by_distances(own: F64, rival: F64, apart: F64) -> F64 {
  (rival.powi(2) - own.powi(2)) / (2.0 * apart)
}

// A straight line between two places.
pub data Segment { from: Vector, to: Vector }

pub fn Segment.at(self, fraction: F64) -> Vector { @from.toward(@to, fraction) }

pub fn Segment.length(self) -> F64 { @from.distance(@to) }

pub fn Segment.part(self, start: F64, end: F64) -> Segment {
  Segment { from: @at(start), to: @at(end) }
}

pub fn Segment.moved_left(self, distance: F64) -> Segment {
  shift = @to.minus(@from).unit().left().times(distance)
  Segment { from: @from.plus(shift), to: @to.plus(shift) }
}

// Like `leftness`, for places that were computed.
pub fn Segment.leftness(self, place: Vector) -> F64 { @to.minus(@from).cross(place.minus(@from)) }

// How far along it the nearest place to `place` is.
pub fn Segment.fraction_nearest(self, place: Vector) -> F64 {
  along = @to.minus(@from)
  ahead = place.minus(@from).dot(along)
  if ahead <= 0.0 { 0.0 } else { min(ahead / along.dot(along), 1.0) }
}

pub fn Segment.distance(self, place: Vector) -> F64 {
  @at(@fraction_nearest(place)).distance(place)
}

// Like `fractions_at_crossing`, for places that were computed. Returns how far along this one it
// is.
pub fn Segment.fraction_at_crossing(self, other: Segment) -> F64? {
  (before, after) = (other.leftness(@from), other.leftness(@to))
  do_cross = before * after < 0.0 and @leftness(other.from) * @leftness(other.to) < 0.0
  if do_cross { before / (before - after) } else { none }
}

// The least distance between the two, which is zero if they cross.
pub fn Segment.gap_to(self, other: Segment) -> F64 {
  if @fraction_at_crossing(other) is not none { return 0.0 }
  min(
    min(@distance(other.from), @distance(other.to)),
    min(other.distance(@from), other.distance(@to)),
  )
}

// Returns a length in millimeters, to the nearest micrometer.
pub fn mm_text(microns: F64) -> Text {
  // Adding zero turns -0 into 0.
  (microns.round() / microns_per_mm + 0.0).without_exponent()
}

// Returns the place as a survey would give it.
pub fn Vector.label(self) -> Text { "{mm_text(@x)},{mm_text(@y)}" }

expect Vector { x: -0.2, y: 12_500.4 }.label() == "0,12.5"
