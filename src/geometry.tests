import ./samples { mm }

test "the two ways to measure the distance to halfway agree, but for rounding" (
  points: [(i8, i8); 3],
) {
  [place, own, rival] = points.map(((x, y)) => mm(F64(x), F64(y))) else panic("there are three")
  if own == rival { return }
  by_distances =
    to_halfway_by_distances(own.distance(place), rival.distance(place), own.distance(rival))
  expect (to_halfway(place, own, rival) - by_distances).abs() < 0.001
}
