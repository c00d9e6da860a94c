// Follows the network's edges through its nodes, to find the continuous straps. Only the geometry
// decides, so it makes no difference how the surveyor divided it into lines.
import ./geometry { Point, Vector }
import ./network { Network, steady_length }
import ./survey { Length, Mistake }

// A straight piece of a strap.
pub data Leg {
  from: Point,
  to: Point,
  heading: Vector,  // its direction in the survey, before snapping bent it
  measured: F64,    // the length of the surveyed piece that gives that direction
  width: Length,
  strap: Int,
  start: F64,      // how far along the strap it begins
  previous: Int?,  // the strap's neighboring legs
  next: Int?,
  line_number: Int,
}

pub fn Leg.length(self) -> F64 { @from.distance(@to) }
pub fn Leg.direction(self) -> Vector { @to.vector().minus(@from.vector()).unit() }

// A strap has the legs `first_leg..=last_leg`.
pub data Strap { first_leg: Int, last_leg: Int, length: F64, is_closed: Bool }

pub data Tracing { straps: List<Strap> = [], legs: List<Leg> = [] }

pub fn trace_all(network: Network) -> Tracing {
  partners = pair_arms(network)
  var tracing = Tracing {}, is_traced = List.filled(network.edges.size, false)

  // Open straps go first, each from one of its ends, so that all that's left is closed.
  for wants_open in [true, false] {
    for arm, partner in partners {
      if is_traced[arm / 2] or (partner is none) != wants_open { continue }
      tracing.follow(network, partners, arm, edit is_traced)
    }
  }

  tracing
}

fn Tracing.follow(
  edit self,
  network: Network,
  partners: [Int?],
  first_arm: Int,
  edit is_traced: [Bool],
) {
  first_leg = @legs.size
  var arm = first_arm, length = 0.0
  loop {
    is_traced[arm / 2] = true
    edge = network.edges[arm / 2]
    leg = Leg {
      from: network.point_of(arm),
      to: network.point_of(arm ^ 1),
      heading: piece(network, arm).unit(),
      measured: piece(network, arm).length(),
      width: edge.width,
      strap: @straps.size,
      start: length,
      previous: @legs.size - 1,
      next: @legs.size + 1,
      line_number: edge.line_number,
    }

    length += leg.length()
    @legs.push(leg)
    arm = partners[arm ^ 1] else break
    if arm == first_arm { break }
  }

  last_leg = @legs.size - 1
  is_closed = partners[first_arm] is not none
  @legs[first_leg].previous = if is_closed { last_leg } else { none }
  @legs[last_leg].next = if is_closed { first_leg } else { none }
  @straps.push(Strap { first_leg, last_leg, length, is_closed })
}

// Returns, for each arm, the arm that its strap goes on along, or none if the strap ends there.
fn pair_arms(network: Network) -> List<Int?> {
  var partners = List<Int?>.filled(2 * network.edges.size, none)
  arms_at = network.arms_around()
  for node, arms in arms_at {
    pairs: List<(Int, Int)> = match arms {
      [] | [_] => []
      [a, b] => [(a, b)]
      [_, _, _] => [straightest(network, arms_at, arms)]
      [a, b, c, d] => [(a, c), (b, d)]
      else => {
        line_number = network.edges[arms[0] / 2].line_number
        center = network.nodes[node].vector()
        message = "{arms.size} arms meet at {center.label()}, and a crossing has only 4"
        fail Mistake { line_number, message }
      }
    }

    for (a, b) in pairs { (partners[a], partners[b]) = (b, a) }
  }

  partners
}

// Returns the two of three arms that go on. If measuring error could have made those the
// straightest, it looks past their first pieces.
pub fn straightest(network: Network, arms_at: [List<Int>], arms: [Int]) -> (Int, Int) {
  pieces = arms.map(arm => piece(network, arm))
  angles = angles_between(pieces).sorted()
  error = 2.0 * pieces.sum(each => network.snap / each.length())
  is_sure = angles[2] - angles[1] > error
  directions = if is_sure { pieces } else { arms.map(arm => course(network, arms_at, arm)) }
  widest = angles_between(directions).find_max_by(angle => angle) else panic("there are three")
  (arms[widest], arms[(widest + 1) % 3])
}

// The angle from each direction to the next.
fn angles_between(directions: [Vector]) -> List<F64> {
  List.filled_by(
    directions.size,
    at => directions[at].angle_to(directions[(at + 1) % directions.size]),
  )
}

// The surveyed piece of line along which the arm leaves its node.
fn piece(network: Network, arm: Int) -> Vector {
  (from, to) = network.edges[arm / 2].surveyed
  (tail, tip) = if arm % 2 == 0 { (from, to) } else { (to, from) }
  tip.vector().minus(tail.vector())
}

// The arm's piece, or if that's short, a longer stretch of line that begins with it.
fn course(network: Network, arms_at: [List<Int>], first: Int) -> Vector {
  var left = steady_length * network.snap, total = Vector { x: 0.0, y: 0.0 }
  if piece(network, first).length() >= left { return piece(network, first) }
  for arm in network.follow(arms_at, first, left) {
    edge = network.point_of(arm ^ 1).vector().minus(network.point_of(arm).vector())
    length = min(edge.length(), left)
    total = total.plus(edge.unit().times(length))
    left -= length
  }

  total
}
