// Works out which crossing each sighting is of, and which side it puts on top. A wrong guess here
// would reverse a surveyed crossing, so whatever could be read in two ways is refused.
import ./geometry { Vector }
import ./grid { Capsule, Grid }
import ./network { steady_length }
import ./pattern { Pass, Passage, Pattern, Side }
import ./straps { Leg }
import ./survey { Mistake, Sighting }

// The best match has to be this many times closer than the next, in distance and in angle.
const clear_lead = 2.0

// Measuring error can turn a piece far off if it's shorter than this many times `snap`.
const shaky_length = 4.0

// Whether the place is within half of the widest arm's width of the crossing.
spec fn is_at(pattern: Pattern, crossing: Int, place: Vector) -> Bool {
  pattern.crossings.get(crossing) is some(found)
    and width_of(pattern, found.first) is some(first)
    and width_of(pattern, found.second) is some(second)
    and found.at.distance(place) <= F64(max(first, second)) / 2.0
}

spec fn width_of(pattern: Pattern, passage: Passage) -> Int? {
  max((try pattern.legs.get(passage.arriving)).width, (try pattern.legs.get(passage.leaving)).width)
}

// Whether the direction is more than twice as close in angle to this side as to the other.
spec fn is_along(pattern: Pattern, crossing: Int, side: Side, direction: Vector) -> Bool {
  found = pattern.crossings.get(crossing) else return false
  first = angle_from(pattern, found.first, direction) else return false
  second = angle_from(pattern, found.second, direction) else return false
  if side is :first { 2.0 * first < second } else { 2.0 * second < first }
}

spec fn angle_from(pattern: Pattern, passage: Passage, direction: Vector) -> F64? {
  onward = (try pattern.legs.get(passage.leaving)).heading
  back = (try pattern.legs.get(passage.arriving)).heading.times(-1.0)
  min(onward.angle_to(direction), back.angle_to(direction))
}

// Whether the sighting says that this side of this crossing is on top. That no other crossing is
// nearer to it depends on the grid, and is only tested.
spec fn says(sighting: Sighting, pattern: Pattern, crossing: Int, side: Side) -> Bool {
  (at, toward) = (sighting.at.vector(), sighting.toward.vector())
  is_at(pattern, crossing, at)
    and is_along(pattern, crossing, side, toward.minus(at))
    and is_along(pattern, crossing, side, toward.minus(pattern.crossings[crossing].at))
}

// Whether no sighting is lost or reversed, and none is made up.
pub spec fn records(seen: [Side?], pattern: Pattern, sightings: [Sighting]) -> Bool {
  seen.size == pattern.crossings.size
    and (every sighting in sightings {
      any crossing, top in seen {
        top is some(side) and says(sighting, pattern, crossing, side)
      }
    })
    and every crossing, top in seen {
      if top is some(side) {
        any sighting in sightings { says(sighting, pattern, crossing, side) }
      }
    }
}

// Returns, for each crossing, the side that was seen on top.
pub fn surveyed_tops(pattern: Pattern, sightings: [Sighting]) -> List<Side?> {
  claim if succeeds { records(result, pattern, sightings) }

  grid = Grid.of(List.filled_by(pattern.crossings.size, crossing => extent(pattern, crossing)))
  var tops = List<Side?>.filled(pattern.crossings.size, none), seen_on_line = Map<Int, Int>()
  for done, sighting in sightings {
    invariant records(tops, pattern, sightings[..done])

    crossing = find_crossing(pattern, grid, sighting)
    side = find_side(pattern, crossing, sighting)
    first_line = seen_on_line.get_or_insert(crossing, sighting.line_number)
    if tops[crossing] == side.other() {
      fail refusal(sighting, "line {first_line} puts the other strap on top at this crossing")
    }

    tops[crossing] = side
  }

  tops
}

fn refusal(sighting: Sighting, message: Str) -> Mistake {
  Mistake { line_number: sighting.line_number, message }
}

// A sighting may be as far from a crossing as the edge of its widest arm.
fn extent(pattern: Pattern, crossing: Int) -> Capsule {
  found = pattern.crossings[crossing]
  first = max(pattern.legs[found.first.arriving].width, pattern.legs[found.first.leaving].width)
  second = max(pattern.legs[found.second.arriving].width, pattern.legs[found.second.leaving].width)
  Capsule.around(found.at, F64(max(first, second)) / 2.0)
}

fn find_crossing(pattern: Pattern, grid: Grid, sighting: Sighting) -> Int {
  claim if succeeds { is_at(pattern, result, sighting.at.vector()) }

  at = sighting.at.vector()
  var found = grid.near(Capsule.around(at, 0.0))
  found.retain(id => pattern.crossings[id].at.distance(at) <= extent(pattern, id).reach)
  nearest = found.min_by(id => pattern.crossings[id].at.distance(at))
    else fail refusal(sighting, "there's no crossing at {at.label()}")

  doubt = clear_lead * pattern.crossings[nearest].at.distance(at)
  for id in grid.near(Capsule.around(at, doubt)) {
    if id != nearest and pattern.crossings[id].at.distance(at) < doubt {
      places = [nearest, id].map(crossing => pattern.crossings[crossing].at.label())
      fail refusal(sighting, "this could be the crossing at {places.join(" or the one at ")}")
    }
  }

  nearest
}

// The second point may give a direction from the first, or be a place on the strap. Those differ if
// the first point is a little off the crossing, and they have to pick the same side.
fn find_side(pattern: Pattern, crossing: Int, sighting: Sighting) -> Side {
  toward = sighting.toward.vector()
  as_direction = side_along(pattern, crossing, toward.minus(sighting.at.vector()))
  as_place = side_along(pattern, crossing, toward.minus(pattern.crossings[crossing].at))
  if as_direction is some(side)
      and as_place == side
      and is_sure(pattern, Pass { crossing, side }, toward.minus(sighting.at.vector())) {
    return side
  }

  fail refusal(sighting, "toward {toward.label()} isn't clearly along either strap")
}

// Returns a unit direction that names this pass. If it can, it's one that a sighting could give.
pub fn direction_of(pattern: Pattern, pass: Pass) -> Vector {
  [onward, back] = arms(pattern, pass, steady_length * F64(pattern.snap))
  choices = arms(pattern, pass, 0.0).list() + [onward, back]
  clear = choices.first_where(direction => {
    side_along(pattern, pass.crossing, direction) == pass.side and is_sure(pattern, pass, direction)
  })

  (clear else onward).unit()
}

fn side_along(pattern: Pattern, crossing: Int, direction: Vector) -> Side? {
  claim if result is some(side) { is_along(pattern, crossing, side, direction) }

  if direction.length() < 1.0 { return none }
  for side in Side.all {
    angle = angle_off(pattern, Pass { crossing, side }, direction)
    if clear_lead * angle < angle_off(pattern, Pass { crossing, side: side.other() }, direction) {
      return side
    }
  }

  none
}

// The angle from the direction to the nearer of the pass's two arms.
fn angle_off(pattern: Pattern, pass: Pass, direction: Vector) -> F64 {
  min(pattern.forward(pass).angle_to(direction), pattern.backward(pass).angle_to(direction))
}

// Whether the direction is nearer to this strap than to the other, however measuring error has
// turned them. The pieces at the crossing may be enough to tell, or it may take longer stretches.
fn is_sure(pattern: Pattern, pass: Pass, direction: Vector) -> Bool {
  snap = F64(pattern.snap)
  other = Pass { ..pass, side: pass.side.other() }
  [shaky_length, steady_length].any(shortest => {
    arms(pattern, pass, shortest * snap).any(own => {
      arms(pattern, other, shortest * snap).all(rival => {
        error = snap / own.length() + snap / rival.length()
        own.angle_to(direction) + error < rival.angle_to(direction)
      })
    })
  })
}

// The pass's two ways out of its crossing, each as long as the stretch that gives its direction.
fn arms(pattern: Pattern, pass: Pass, shortest: F64) -> [Vector; 2] {
  passage = pattern.passage(pass)
  forward = course(pattern, pattern.legs[passage.leaving], shortest, leg => leg.next)
  backward = course(pattern, pattern.legs[passage.arriving], shortest, leg => leg.previous)
  [forward, backward.times(-1.0)]
}

// A leg's surveyed piece, or if that's too short, a longer stretch of strap that begins with it.
fn course(pattern: Pattern, first: Leg, shortest: F64, onward: fn(Leg) -> Int?) -> Vector {
  piece = first.heading.times(first.measured)
  if first.measured >= shortest { return piece }

  var leg = first, total = Vector { x: 0.0, y: 0.0 }, left = steady_length * F64(pattern.snap)
  while left > 0.0 {
    total = total.plus(leg.direction().times(min(leg.length(), left)))
    left -= leg.length()
    leg = pattern.legs[onward(leg) else break]
  }

  // A stretch that ends where it began has no direction.
  if total.length() < 1.0 { piece } else { total }
}
