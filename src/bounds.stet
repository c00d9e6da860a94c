// Upright rectangles, which hold a set of places.
import ./geometry { Vector }

pub data Bounds { low: Vector, high: Vector }

// Holds no place, so joining it with another changes nothing.
pub fn Bounds.empty() -> Bounds {
  far = Vector { x: F64.infinity(), y: F64.infinity() }
  Bounds { low: far, high: far.times(-1.0) }
}

pub fn Bounds.around(places: [Vector]) -> Bounds {
  var bounds = Bounds.empty()
  for place in places {
    bounds = bounds.joined_with(Bounds { low: place, high: place })
  }

  bounds
}

pub fn Bounds.joined_with(self, other: Bounds) -> Bounds {
  Bounds { low: lesser(@low, other.low), high: greater(@high, other.high) }
}

pub fn Bounds.shared_with(self, other: Bounds) -> Bounds {
  Bounds { low: greater(@low, other.low), high: lesser(@high, other.high) }
}

pub fn Bounds.corners(self) -> List<Vector> {
  [@low, Vector { x: @high.x, y: @low.y }, @high, Vector { x: @low.x, y: @high.y }]
}

fn lesser(a: Vector, b: Vector) -> Vector { Vector { x: min(a.x, b.x), y: min(a.y, b.y) } }
fn greater(a: Vector, b: Vector) -> Vector { Vector { x: max(a.x, b.x), y: max(a.y, b.y) } }

expect Bounds.around([Vector { x: 3.0, y: -1.0 }, Vector { x: 2.0, y: 4.0 }])
  == Bounds { low: Vector { x: 2.0, y: -1.0 }, high: Vector { x: 3.0, y: 4.0 } }
