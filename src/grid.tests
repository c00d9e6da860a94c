data Sample { from: (i8, i8), to: (i8, i8), reach: u8 }

fn place(at: (i8, i8)) -> Vector { Vector { x: F64(at.0) * 100.0, y: F64(at.1) * 100.0 } }

fn Sample.capsule(self) -> Capsule {
  Capsule { from: place(@from), to: place(@to), reach: F64(@reach) }
}

test "a capsule is found from every part of its rim" (samples: List<Sample>, along: u8, turn: u8) {
  capsules = samples.map(sample => sample.capsule())
  grid = Grid.of(capsules)
  outward = Vector { x: F64(turn).cos(), y: F64(turn).sin() }
  for id, capsule in capsules {
    center = capsule.from.toward(capsule.to, F64(along) / 255.0)
    expect grid.near(Capsule.around(center.plus(outward.times(capsule.reach)), 0.0)).has(id)
  }
}

test "a long diagonal isn't found from the corner of its bounding box" {
  var grid = Grid.new(1000.0)
  grid.add(7, Sample { from: (0, 0), to: (100, 100), reach: 9 }.capsule())
  expect grid.near(Capsule.around(place((50, 50)), 0.0)) == [7]
  expect grid.near(Capsule.around(place((100, 0)), 0.0)).is_empty()
}
