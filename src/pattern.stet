// Finds where the straps cross, and which crossing follows which along each strap.
import parallel
import ./geometry { Point, Vector, fractions_at_crossing }
import ./grid { Capsule, Grid }
import ./misjoins { Misjoin }
import ./network
import ./outline { Outline }
import ./straps { Leg, Strap }
import ./survey { Length, Mistake, Survey }

// Which of a crossing's two passages is meant. Both may belong to the same strap.
pub type Side = first | second

pub fn Side.other(self) -> Side {
  if self is :first { :second } else { :first }
}

// One way through a crossing. Its legs are the same unless it has a corner there.
pub data Passage {
  arriving: Int,
  leaving: Int,
  along: F64,  // how far along the strap it is
}

pub data Crossing { at: Vector, first: Passage, second: Passage }

pub fn Crossing.passage(self, side: Side) -> Passage {
  if side is :first { @first } else { @second }
}

// A place where one strap ends under another, and takes no turn in the weave.
pub data Tuck { at: Vector, upper: Passage, lower: Passage }

// Names a passage.
pub data Pass { crossing: Int, side: Side }

// The stretch of a strap from one crossing to the next. It should be on top at just one end.
pub data Link { from: Pass, to: Pass }

// Where a strap stops, and the way that it points there, as it was surveyed.
pub data StrapEnd { at: Point, heading: Vector, width: Length }

pub data Pattern {
  straps: List<Strap>,
  legs: List<Leg>,
  crossings: List<Crossing>,  // from the top of the panel down, and then from the left
  tucks: List<Tuck> = [],     // in that order too
  links: List<Link>,
  losses: List<Outline>,
  copy_lines: Set<Int>,  // the line numbers of the legs that were copied
  misjoins: List<Misjoin>,
  border: Length,
  snap: Length,
  tucks_ends: Bool,
}

// Wherever two straps meet is a crossing, until `tucks.set_apart` has been through them.
pub fn Pattern.of(survey: Survey) -> Pattern {
  joined = network.join(survey)
  tracing = straps.trace_all(joined)
  var crossings = crossings_at_nodes(tracing.legs)
  crossings.append(crossings_between_nodes(tracing.legs))
  crossings.sort_by(crossing => (-crossing.at.y.round(), crossing.at.x))

  var pattern = Pattern {
    straps: take tracing.straps,
    legs: take tracing.legs,
    crossings,
    links: [],
    losses: survey.losses.map(loss => loss.outline),
    copy_lines: Set.of(survey.copies().keys()),
    misjoins: misjoins.find(survey, joined),
    border: survey.border,
    snap: survey.snap,
    tucks_ends: survey.tucks_ends,
  }

  pattern.links = pattern.find_links()
  pattern
}

pub fn Pattern.passage(self, pass: Pass) -> Passage { @crossings[pass.crossing].passage(pass.side) }

pub fn Pattern.leg_of(self, pass: Pass) -> Leg { @legs[@passage(pass).leaving] }

// The direction in which the survey has the strap leave the crossing, or go on if it ends there.
pub fn Pattern.forward(self, pass: Pass) -> Vector { @leg_of(pass).heading }

// The direction that it came from.
pub fn Pattern.backward(self, pass: Pass) -> Vector {
  @legs[@passage(pass).arriving].heading.times(-1.0)
}

// Both ends of each strap that isn't closed.
pub fn Pattern.ends(self) -> List<StrapEnd> {
  claim every strap in @straps { has_ends_of(result, strap, @legs) }

  var ends = List<StrapEnd>()
  for strap in @straps {
    if strap.is_closed { continue }
    (first, last) = (@legs[strap.first_leg], @legs[strap.last_leg])
    ends.push(StrapEnd { at: first.from, heading: first.heading.times(-1.0), width: first.width })
    ends.push(StrapEnd { at: last.to, heading: last.heading, width: last.width })
  }

  ends
}

spec fn has_ends_of(ends: [StrapEnd], strap: Strap, legs: [Leg]) -> Bool {
  strap.is_closed
    or legs.get(strap.first_leg) is some(first)
      and legs.get(strap.last_leg) is some(last)
      and (any end in ends { end.at == first.from and end.width == first.width })
      and any end in ends { end.at == last.to and end.width == last.width }
}

// A node is a crossing if straps visit it twice. One of them may end there.
fn crossings_at_nodes(legs: [Leg]) -> List<Crossing> {
  var visits = List<(Point, Passage)>()
  for id, leg in legs {
    visits.push(
      (leg.from, Passage { arriving: leg.previous else id, leaving: id, along: leg.start })
    )
    if leg.next is none {
      visits.push((leg.to, Passage { arriving: id, leaving: id, along: leg.start + leg.length() }))
    }
  }

  var first_visits = Map<Point, Passage>(), crossings = List<Crossing>()
  for (point, passage) in visits {
    if first_visits.get(point) is some(first) {
      crossings.push(Crossing { at: point.vector(), first, second: passage })
    } else {
      first_visits[point] = passage
    }
  }

  crossings
}

fn crossings_between_nodes(legs: [Leg]) -> List<Crossing> {
  capsules = legs.map(leg => Capsule { from: leg.from.vector(), to: leg.to.vector(), reach: 0.0 })
  grid = Grid.of(capsules)
  found = parallel.filled_by(legs.size, id => {
    grid.near(capsules[id])
      .filter_map(other => if id < other { cross(legs, id, other) } else { none })
  })

  found.flatten()
}

fn cross(legs: [Leg], first: Int, second: Int) -> Crossing? {
  (a, b) = (legs[first], legs[second])
  (along_a, along_b) = try fractions_at_crossing(a.from, a.to, b.from, b.to)
  Crossing {
    at: a.from.vector().toward(a.to.vector(), along_a),
    first: Passage { arriving: first, leaving: first, along: a.start + along_a * a.length() },
    second: Passage { arriving: second, leaving: second, along: b.start + along_b * b.length() },
  }
}

pub fn Pattern.find_links(self) -> List<Link> {
  var passes_of = List.filled(@straps.size, List<Pass>())
  for crossing in 0..@crossings.size {
    for side in Side.all {
      pass = Pass { crossing, side }
      passes_of[@leg_of(pass).strap].push(pass)
    }
  }

  var links = List<Link>()
  for id, strap in @straps {
    edit passes = passes_of[id]
    passes.sort_by(pass => @passage(pass).along)
    for index, from in passes {
      is_last = index + 1 == passes.size
      if is_last and not strap.is_closed { break }
      to = passes[if is_last { 0 } else { index + 1 }]
      length = @passage(to).along - @passage(from).along + if is_last { strap.length } else { 0.0 }

      // With three straps through one point, there's no telling which crossing comes first.
      if length <= F64(@snap) {
        message =
          "two crossings at {@crossings[from.crossing].at.label()} are too close to tell apart"
        fail Mistake { line_number: @leg_of(from).line_number, message }
      }

      links.push(Link { from, to })
    }
  }

  links
}
