// Convex polygons.
import ./geometry { Segment, Vector }

// A side or a crack that's smaller than this many micrometers only comes from rounding.
pub const hairline = 0.1

// The corners go counterclockwise.
pub data Polygon { corners: List<Vector> }

pub inline fn Polygon.for_each_side(self, visit: fn(Vector, Vector)) {
  var from = @corners.last() else return
  for to in @corners {
    visit(from, to)
    from = to
  }
}

// With this many sides, a quarter of a circle is within 2% of its radius.
const sides_per_quarter = 4

// Returns what's on the left of the segment, and within `depth` of it.
pub fn Polygon.beside(segment: Segment, depth: F64) -> Polygon {
  ahead = segment.to.minus(segment.from).unit().times(depth)
  var corners = List<Vector>()
  for quarter, center in [segment.to, segment.from] {
    for step in 0..=sides_per_quarter {
      angle = (90.0 * (F64(quarter) + F64(step) / F64(sides_per_quarter))).to_radians()
      corners.push(center.plus(ahead.times(angle.cos())).plus(ahead.left().times(angle.sin())))
    }
  }

  Polygon { corners }
}

// Returns the part that's also in `other`, if there is any.
pub fn Polygon.intersection(self, other: Polygon) -> Polygon? {
  var part = self
  other.for_each_side((from, to) => { part = part.left_of(from, to) })
  if part.corners.is_empty() { none } else { part }
}

// Returns what each of these shares with each of those.
pub fn intersections(these: [Polygon], those: [Polygon]) -> List<Polygon> {
  these.flat_map(one => those.filter_map(other => one.intersection(other)))
}

fn Polygon.left_of(self, start: Vector, end: Vector) -> Polygon {
  along = end.minus(start)
  var corners = List<Vector>()
  @for_each_side((from, to) => {
    (before, after) = (along.cross(from.minus(start)), along.cross(to.minus(start)))
    if (before >= 0.0) != (after >= 0.0) {
      corners.push(from.toward(to, before / (before - after)))
    }

    if after >= 0.0 { corners.push(to) }
  })

  Polygon { corners }
}

// Returns how far along the segment it enters the polygon and leaves it, as fractions of its
// length.
pub fn Polygon.part_of(self, segment: Segment) -> (F64, F64)? {
  var enters = 0.0, leaves = 1.0, from = try @corners.last()
  for to in @corners {
    along = to.minus(from)
    (before, after) = (along.cross(segment.from.minus(from)), along.cross(segment.to.minus(from)))
    from = to

    // If two corners all but coincide, the direction between them means nothing.
    if along.dot(along) < hairline * hairline { continue }
    if before < 0.0 and after < 0.0 { return none }
    if before < 0.0 { enters = max(enters, before / (before - after)) }
    if after < 0.0 { leaves = min(leaves, before / (before - after)) }
  }

  if enters <= leaves { (enters, leaves) } else { none }
}

// A place on one of its sides is outside it.
pub fn Polygon.contains(self, place: Vector) -> Bool {
  var is_inside = true
  @for_each_side((from, to) => {
    side = Segment { from, to }
    if side.length() >= hairline and side.leftness(place) < hairline * side.length() {
      is_inside = false
    }
  })

  is_inside
}

// Whether any of it is less than `reach` from the segment.
pub fn Polygon.is_near(self, segment: Segment, reach: F64) -> Bool {
  if @part_of(segment) is not none { return true }
  var gap = F64.infinity()
  @for_each_side((from, to) => {
    side = Segment { from, to }
    gap = min(gap, segment.distance(to))
    gap = min(gap, min(side.distance(segment.from), side.distance(segment.to)))
  })

  gap < reach
}

// Two convex polygons are apart just if there's a gap between them along one of their sides.
pub fn Polygon.touches(self, other: Polygon) -> Bool {
  not @has_side_along_gap(other) and not other.has_side_along_gap(self)
}

fn Polygon.has_side_along_gap(self, other: Polygon) -> Bool {
  var has_gap = false
  @for_each_side((from, to) => {
    inward = to.minus(from).left()
    has_gap = has_gap or -other.least_along(inward.times(-1.0)) < @least_along(inward)
  })

  has_gap
}

fn Polygon.least_along(self, axis: Vector) -> F64 {
  var least = F64.infinity()
  for corner in @corners { least = min(least, corner.dot(axis)) }
  least
}

// Returns a place inside it.
pub fn Polygon.middle(self) -> Vector {
  total = Vector { x: @corners.sum(corner => corner.x), y: @corners.sum(corner => corner.y) }
  total.times(1.0 / F64(@corners.size))
}
