// Convex polygons.
import ./geometry { Vector }

// The corners go counterclockwise.
pub data Polygon { corners: List<Vector> }

pub inline fn Polygon.for_each_side(self, visit: fn(Vector, Vector)) {
  var from = @corners.last() else return
  for to in @corners {
    visit(from, to)
    from = to
  }
}

// Returns the part that's also in `other`, if there is any.
pub fn Polygon.intersection(self, other: Polygon) -> Polygon? {
  var part = self
  other.for_each_side((from, to) => { part = part.left_of(from, to) })
  if part.corners.is_empty() { none } else { part }
}

fn Polygon.left_of(self, start: Vector, end: Vector) -> Polygon {
  along = end.minus(start)
  var corners = List<Vector>()
  @for_each_side((from, to) => {
    (before, after) = (along.cross(from.minus(start)), along.cross(to.minus(start)))
    if (before >= 0.0) != (after >= 0.0) {
      corners.push(from.toward(to, before / (before - after)))
    }

    if after >= 0.0 { corners.push(to) }
  })

  Polygon { corners }
}

// Two convex polygons are apart just if there's a gap between them along one of their sides.
pub fn Polygon.touches(self, other: Polygon) -> Bool {
  not @has_side_along_gap(other) and not other.has_side_along_gap(self)
}

fn Polygon.has_side_along_gap(self, other: Polygon) -> Bool {
  var has_gap = false
  @for_each_side((from, to) => {
    inward = to.minus(from).left()
    has_gap = has_gap or -other.least_along(inward.times(-1.0)) < @least_along(inward)
  })

  has_gap
}

fn Polygon.least_along(self, axis: Vector) -> F64 {
  var least = F64.infinity()
  for corner in @corners { least = min(least, corner.dot(axis)) }
  least
}

// Returns a place inside it.
pub fn Polygon.middle(self) -> Vector {
  total = Vector { x: @corners.sum(corner => corner.x), y: @corners.sum(corner => corner.y) }
  total.times(1.0 / F64(@corners.size))
}
