// Follows the network's edges through its nodes, to find the continuous straps. Only the geometry
// decides, so it makes no difference how the surveyor divided it into lines.
import ./geometry { Point, Vector }
import ./network { Network }
import ./survey { Length, Mistake }

// A straight piece of a strap.
pub data Leg {
  from: Point,
  to: Point,
  heading: Vector,  // its direction in the survey, before snapping bent it
  measured: F64,    // the length of the surveyed piece that gives that direction
  width: Length,
  strap: Int,
  start: F64,      // how far along the strap it begins
  previous: Int?,  // the strap's neighboring legs
  next: Int?,
  line_number: Int,
}

pub fn Leg.length(self) -> F64 { @from.distance(@to) }
pub fn Leg.direction(self) -> Vector { @to.vector().minus(@from.vector()).unit() }

// A strap has the legs `first_leg..=last_leg`.
pub data Strap { first_leg: Int, last_leg: Int, length: F64, is_closed: Bool }

pub data Tracing { straps: List<Strap> = [], legs: List<Leg> = [] }

pub fn trace_all(network: Network) -> Tracing {
  partners = pair_arms(network)
  var tracing = Tracing {}, is_traced = List.filled(network.edges.size, false)

  // Open straps go first, each from one of its ends, so that all that's left is closed.
  for wants_open in [true, false] {
    for arm, partner in partners {
      if is_traced[arm / 2] or (partner is none) != wants_open { continue }
      tracing.follow(network, partners, arm, edit is_traced)
    }
  }

  tracing
}

fn Tracing.follow(
  edit self,
  network: Network,
  partners: [Int?],
  first_arm: Int,
  edit is_traced: [Bool],
) {
  first_leg = @legs.size
  var arm = first_arm, length = 0.0
  loop {
    is_traced[arm / 2] = true
    edge = network.edges[arm / 2]
    leg = Leg {
      from: network.point_of(arm),
      to: network.point_of(arm ^ 1),
      heading: heading(network, arm),
      measured: edge.surveyed.0.distance(edge.surveyed.1),
      width: edge.width,
      strap: @straps.size,
      start: length,
      previous: @legs.size - 1,
      next: @legs.size + 1,
      line_number: edge.line_number,
    }

    length += leg.length()
    @legs.push(leg)
    arm = partners[arm ^ 1] else break
    if arm == first_arm { break }
  }

  last_leg = @legs.size - 1
  is_closed = partners[first_arm] is not none
  @legs[first_leg].previous = if is_closed { last_leg } else { none }
  @legs[last_leg].next = if is_closed { first_leg } else { none }
  @straps.push(Strap { first_leg, last_leg, length, is_closed })
}

// Returns, for each arm, the arm that its strap goes on along, or none if the strap ends there.
fn pair_arms(network: Network) -> List<Int?> {
  var partners = List<Int?>.filled(2 * network.edges.size, none)
  for node, arms in network.arms_around() {
    pairs: List<(Int, Int)> = match arms {
      [] | [_] => []
      [a, b] => [(a, b)]
      [a, b, c] => [straightest(network, [(a, b), (b, c), (c, a)])]
      [a, b, c, d] => [(a, c), (b, d)]
      else => {
        line_number = network.edges[arms[0] / 2].line_number
        center = network.nodes[node].vector()
        message = "{arms.size} arms meet at {center.label()}, and a crossing has only 4"
        fail Mistake { line_number, message }
      }
    }

    for (a, b) in pairs { (partners[a], partners[b]) = (b, a) }
  }

  partners
}

fn straightest(network: Network, pairs: [(Int, Int)]) -> (Int, Int) {
  pairs.min_by(((a, b)) => heading(network, a).dot(heading(network, b))) else panic("no pairs")
}

// The direction in which the arm was surveyed to leave its node.
fn heading(network: Network, arm: Int) -> Vector {
  (from, to) = network.edges[arm / 2].surveyed
  (tail, tip) = if arm % 2 == 0 { (from, to) } else { (to, from) }
  tip.vector().minus(tail.vector()).unit()
}
