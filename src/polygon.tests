fn square(x: F64, y: F64) -> Polygon {
  Polygon {
    corners: [(x, y), (x + 4.0, y), (x + 4.0, y + 4.0), (x, y + 4.0)].map(((x_at, y_at)) => Vector {
      x: x_at,
      y: y_at,
    }),
  }
}

const diamond = Polygon {
  corners: [
    Vector { x: 0.0, y: -3.0 },
    Vector { x: 3.0, y: 0.0 },
    Vector { x: 0.0, y: 3.0 },
    Vector { x: -3.0, y: 0.0 },
  ],
}

test "a square touches a diamond just if its nearest point is in it" {
  for column in -20..20 {
    for row in -20..20 {
      (x, y) = (F64(column) / 2.0, F64(row) / 2.0)
      touches = F64(0).clamp(x, x + 4.0).abs() + F64(0).clamp(y, y + 4.0).abs() <= 3.0
      expect square(x, y).touches(diamond) == touches and diamond.touches(square(x, y)) == touches
      expect (square(x, y).intersection(diamond) is not none) == touches
    }
  }
}

test "an intersection is the shared part" {
  shared = square(0.0, 0.0).intersection(square(2.0, 3.0)) else panic("they overlap")
  expect shared.corners.map(corner => (corner.x, corner.y)).sorted()
    == [(2.0, 3.0), (2.0, 4.0), (4.0, 3.0), (4.0, 4.0)]
  expect shared.middle() == Vector { x: 3.0, y: 3.5 }
}

test "a segment is near a polygon by their closest places" {
  across = Segment { from: Vector { x: -4.0, y: 1.0 }, to: Vector { x: 12.0, y: 1.0 } }
  expect square(0.0, 0.0).part_of(across) == (0.25, 0.5) and square(0.0, 0.0).is_near(across, 0.1)

  // First it's a corner that's closest, and then one of the segment's ends.
  polygon = each(square(0.0, 3.0), square(14.0, -1.0), square(-10.0, -1.0))
  expect polygon.part_of(across) is none
  expect polygon.is_near(across, 2.1) and not polygon.is_near(across, 1.9)
}
