// Works out which crossing each sighting is of, and which side it puts on top. A wrong guess here
// would reverse a surveyed crossing, so whatever could be read in two ways is refused.
import ./geometry { Vector }
import ./grid { Capsule, Grid }
import ./pattern { Pass, Pattern, Side }
import ./survey { Mistake, Sighting }

// The best match has to be this many times closer than the next, in distance and in angle.
const clear_lead = 2.0

// Returns, for each crossing, the side that was seen on top.
pub fn surveyed_tops(pattern: Pattern, sightings: [Sighting]) -> List<Side?> {
  grid = Grid.of(List.filled_by(pattern.crossings.size, crossing => extent(pattern, crossing)))
  var tops = List<Side?>.filled(pattern.crossings.size, none), seen_on_line = Map<Int, Int>()
  for sighting in sightings {
    crossing = find_crossing(pattern, grid, sighting)
    side = find_side(pattern, crossing, sighting)
    first_line = seen_on_line.get_or_insert(crossing, sighting.line_number)
    if tops[crossing] == side.other() {
      fail refusal(sighting, "line {first_line} puts the other strap on top at this crossing")
    }

    tops[crossing] = side
  }

  tops
}

fn refusal(sighting: Sighting, message: Str) -> Mistake {
  Mistake { line_number: sighting.line_number, message }
}

// A sighting may be as far from a crossing as the edge of its wider band.
fn extent(pattern: Pattern, crossing: Int) -> Capsule {
  first = pattern.leg_of(Pass { crossing, side: :first })
  second = pattern.leg_of(Pass { crossing, side: :second })
  Capsule.around(pattern.crossings[crossing].at, F64(max(first.width, second.width)) / 2.0)
}

fn find_crossing(pattern: Pattern, grid: Grid, sighting: Sighting) -> Int {
  at = sighting.at.vector()
  var found = grid.near(Capsule.around(at, 0.0))
  found.retain(id => pattern.crossings[id].at.distance(at) <= extent(pattern, id).reach)
  nearest = found.min_by(id => pattern.crossings[id].at.distance(at))
    else fail refusal(sighting, "there's no crossing at {at.label()}")

  doubt = clear_lead * pattern.crossings[nearest].at.distance(at)
  for id in grid.near(Capsule.around(at, doubt)) {
    if id != nearest and pattern.crossings[id].at.distance(at) < doubt {
      places = [nearest, id].map(crossing => pattern.crossings[crossing].at.label())
      fail refusal(sighting, "this could be the crossing at {places.join(" or the one at ")}")
    }
  }

  nearest
}

// The second point may give a direction from the first, or be a place on the strap. Those differ if
// the first point is a little off the crossing, and they have to pick the same side.
fn find_side(pattern: Pattern, crossing: Int, sighting: Sighting) -> Side {
  toward = sighting.toward.vector()
  as_direction = side_along(pattern, crossing, toward.minus(sighting.at.vector()))
  as_place = side_along(pattern, crossing, toward.minus(pattern.crossings[crossing].at))
  if as_direction is some(side) and as_place == side { return side }
  fail refusal(sighting, "toward {toward.label()} isn't clearly along either strap")
}

fn side_along(pattern: Pattern, crossing: Int, direction: Vector) -> Side? {
  if direction.length() < 1.0 { return none }
  for side in Side.all {
    angle = angle_off(pattern, Pass { crossing, side }, direction)
    if clear_lead * angle < angle_off(pattern, Pass { crossing, side: side.other() }, direction) {
      return side
    }
  }

  none
}

// The angle from the direction to the nearer of the pass's two arms.
fn angle_off(pattern: Pattern, pass: Pass, direction: Vector) -> F64 {
  min(pattern.forward(pass).angle_to(direction), pattern.backward(pass).angle_to(direction))
}
