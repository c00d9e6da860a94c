// Closely measured lines wobble, so at a shallow crossing snapping can also make them touch. Each
// meeting would count as a crossing, and each strap would be traced back along the other line. A
// corner that really pokes across a strap is different, since its lines cross at both meetings.
import ./geometry { Point, Segment, fractions_at_crossing }
import ./network { Edge, Network, shrink_limit }

// Between two meetings that measuring error and snapping made, the lines are no farther apart than
// the first of these many times `snap`. They're followed for as far as the second.
const widest_gap = 3.0
const farthest_meeting = 100.0

// Finds where two lines touch without crossing, and stay close until they meet again. Returns the
// edges that lie between the two meetings, each after an edge of the other line.
pub fn find(network: Network) -> List<(Edge, Edge)> {
  limit = farthest_meeting * network.snap
  arms_at = network.arms_around()
  var between = List<(Edge, Edge)>()
  for arms in arms_at {
    for (a, b) in facing_arms(network, arms) {
      (one, other) = (network.follow(arms_at, a, limit), network.follow(arms_at, b, limit))
      (one_size, other_size) = next_meeting(network, one, other, limit) else continue
      is_close = if one.last() == (b ^ 1) {
        is_tiny_loop(network, one)
      } else {
        stays_near(network, one[..one_size], other)
          and stays_near(network, other[..other_size], one)
      }

      if not is_close { continue }
      for arm in one[..one_size] { between.push((network.edges[b / 2], network.edges[arm / 2])) }
      for arm in other[..other_size] {
        between.push((network.edges[a / 2], network.edges[arm / 2]))
      }
    }
  }

  between
}

// Unless a line is seen to cross at a node, its two lines may only touch there. Returns the arms
// that may then face each other.
fn facing_arms(network: Network, arms: [Int]) -> List<(Int, Int)> {
  [a, b, c, d] = arms else return []
  onward = arms.map(arm => network.onward(arm, arms))
  if onward[0] == c or onward[1] == d { return [] }
  if onward[0] == b or onward[2] == d { return [(b, c), (d, a)] }
  if onward[1] == c or onward[3] == a { return [(a, b), (c, d)] }
  [(a, b), (b, c), (c, d), (d, a)]
}

// If two paths from one node meet again within `limit`, returns how many whole edges of each come
// before that.
fn next_meeting(network: Network, one: [Int], other: [Int], limit: F64) -> (Int, Int)? {
  start = network.point_of(one[0]).vector()
  for index, arm in one {
    (from, to) = ends(network, arm)
    for other_index, other_arm in other {
      (a, b) = ends(network, other_arm)
      if to == b and to.vector().distance(start) <= limit { return (index + 1, other_index + 1) }
      if fractions_at_crossing(from, to, a, b) is some((fraction, _))
          and from.vector().toward(to.vector(), fraction).distance(start) <= limit {
        return (index, other_index)
      }
    }
  }

  none
}

// A line can also touch itself, as it does in the point of a star.
fn is_tiny_loop(network: Network, path: [Int]) -> Bool {
  start = network.point_of(path[0])
  path.all(arm => network.point_of(arm).distance(start) <= shrink_limit * network.snap)
}

fn stays_near(network: Network, path: [Int], other: [Int]) -> Bool {
  path.all(arm => {
    place = network.point_of(arm ^ 1).vector()
    other.any(beside => {
      (from, to) = ends(network, beside)
      Segment { from: from.vector(), to: to.vector() }.distance(place) <= widest_gap * network.snap
    })
  })
}

fn ends(network: Network, arm: Int) -> (Point, Point) {
  (network.point_of(arm), network.point_of(arm ^ 1))
}
