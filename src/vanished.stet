// A curve may be entered one piece to a line, and a crossing can shrink a whole piece to nothing.
// That's harmless if its strap is still there, and crosses all that it did. So is a piece that's
// left out along a corner's straight side. Any other line that vanishes is refused.
import ./geometry { Point, fractions_at_crossing }
import ./grid { Capsule, Grid }
import ./joints { LineEnd }
import ./network { Network, shrink_limit }
import ./straps
import ./survey { Line, Mistake, Survey }

// What's left once the lines have vanished.
type Remains {
  network: read Network,
  arms_at: List<List<Int>>,
  grid: Grid,                        // of the edges
  swallowed: Map<Int, List<Point>>,  // the points of the lines that vanished at each node
  wobbled: Set<Size>,                // the nodes that a wobble has shrunk to
}

// `lines` are the positions of those that have vanished, and `wobbly` has a node of each wobble
// that has shrunk.
pub fn check(survey: Survey, network: Network, lines: [Size], wobbly: [Int]) {
  if lines.is_empty() { return }

  var swallowed = Map<Int, List<Point>>()
  for id in lines {
    swallowed.get_or_insert(network.start_of(id), []).extend(survey.lines[id].points)
  }

  remains = Remains {
    network,
    arms_at: network.arms_around(),
    grid: Grid.of(network.edges.map(edge => network.capsule(edge, 0.0))),
    swallowed,
    wobbled: Set.of(wobbly.map(node => network.kept[node])),
  }

  for id in lines {
    (line, node) = (survey.lines[id], network.start_of(id))
    is_harmless = network.spared_tips.has(node)
      or remains.is_within_limits(line, node) and remains.can_spare(id, line, node)
    if length(line) <= network.snap or not is_harmless {
      message = "this line is too short to tell from a point. Remove it, or lower snap"
      fail Mistake { line_number: line.line_number, message }
    }
  }
}

fn length(line: Line) -> F64 {
  List.filled_by(line.points.size - 1, at => line.points[at].distance(line.points[at + 1])).sum()
}

fn Remains.is_within_limits(self, line: Line, node: Int) -> Bool {
  line.points.all(point => {
    @swallowed[node].all(other => point.distance(other) <= shrink_limit * @network.snap)
  })
}

// Whether the node is a crossing, and the line's strap goes through it or ends there.
fn Remains.can_spare(self, id: Size, line: Line, node: Int) -> Bool {
  arms = @arms_at[node]
  if arms.size < 3 or @may_hide_crossing(node) { return false }
  joint = @network.joints.joint_of(LineEnd { line: id, is_last: false })
  joined = @network.tied_by(:joint(joint), arms)
  [last] = joined else return joined.size > 1

  // The strap went no farther than this line, so it mustn't go on along another's arm.
  if arms.size > 3 { return false }
  (a, b) = straps.straightest(@network, @arms_at, arms)
  last != a and last != b and not @crosses_elsewhere(line, node)
}

// Ends that could go on in several ways are taken for a touch, though they may have been a
// crossing.
fn Remains.may_hide_crossing(self, node: Int) -> Bool {
  arms = @arms_at[node]
  @wobbled.has(node) and arms.any(arm => @network.tied_by(@network.tie_of(arm), arms).size > 2)
}

// Whether the line crosses an edge that doesn't come to the node.
fn Remains.crosses_elsewhere(self, line: Line, node: Int) -> Bool {
  for at in 1..line.points.size {
    (from, to) = (line.points[at - 1], line.points[at])
    for id in @grid.near(Capsule { from: from.vector(), to: to.vector(), reach: 0.0 }) {
      edge = @network.edges[id]
      if edge.from == node or edge.to == node { continue }
      (a, b) = (@network.nodes[edge.from], @network.nodes[edge.to])
      if fractions_at_crossing(from, to, a, b) is not none { return true }
    }
  }

  false
}
