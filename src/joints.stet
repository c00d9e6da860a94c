// Follows the survey's lines from end to end, so that a curve in pieces can count as one line.
import graph
import ./geometry { Point }
import ./network { Network }
import ./survey { Survey }

// Ends of lines are at one joint if they're joined to each other, or through lines that have
// vanished. Line n has the ends 2n and 2n + 1.
pub type Joints {
  of_end: List<Size>,
  pub readonly vanished: List<Int>,  // the lines that have no edge, by position in the survey
}

// Returns, for each end, the first of those that it's joined to, which may be itself. `meetings`
// numbers the ends that meet, two for each line in turn.
pub fn first_ends(survey: Survey, meetings: [Size]) -> List<Size> {
  var ends = List<Point>(), ends_at = Map<Point, Int>()
  for line in survey.lines {
    ends.extend([line.points[0], line.points[line.points.size - 1]])
  }

  for point in ends { ends_at.increment(point) }

  // Just two ends at the very same point are joined only to each other, whatever else they meet.
  var firsts = Map<(Size, Point?), Size>(), found = List<Size>()
  for end, point in ends {
    pair: Point? = if ends_at[point] == 2 { point } else { none }
    found.push(firsts.get_or_insert((meetings[end], pair), end))
  }

  found
}

pub fn Joints.of(survey: Survey, firsts: [Size], network: Network) -> Joints {
  var joints = graph.UnionFind.new()
  for end, first in firsts { _ = joints.union(first, end) }

  remaining = Set.of(network.edges.map(edge => edge.line))
  var vanished = List<Int>()
  for id in 0..survey.lines.size {
    if remaining.has(id) { continue }
    vanished.push(id)
    _ = joints.union(2 * id, 2 * id + 1)
  }

  Joints { of_end: joints.labels(firsts.size), vanished }
}

// The joint that a line has vanished into.
pub fn Joints.of_line(self, line: Int) -> Int { @of_end[2 * line] }

// The joint that the arm comes to. If its line goes on through the node, it's a negative number,
// which only that line's other arm has.
pub fn Joints.of_arm(self, network: Network, arm: Int) -> Int {
  line = network.edges[arm / 2].line
  onward = if arm % 2 == 0 { arm - 1 } else { arm + 1 }
  if network.edges.get(onward >> 1)?.line == line {
    -max(arm, onward)
  } else {
    @of_end[2 * line + arm % 2]
  }
}

// Returns those of a node's arms that come to the joint.
pub fn Joints.arms_to(self, network: Network, joint: Int, arms: [Int]) -> List<Int> {
  arms.filter(arm => @of_arm(network, arm) == joint)
}

// Returns the arm by which the line goes on from this one, unless it ends or could go on by
// several.
pub fn Joints.onward(self, network: Network, arm: Int, arms: [Int]) -> Int? {
  [a, b] = @arms_to(network, @of_arm(network, arm), arms) else return none
  if a == arm { b } else { a }
}
