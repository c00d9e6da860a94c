// Joins the surveyed lines into one network, forgiving the small errors of a survey.
import graph
import ./geometry { Point, leftness, progress }
import ./grid { Capsule, Grid }
import ./joints { Joints, LineEnd }
import ./snapping
import ./survey { Length, Mistake, Survey }
import ./vanished
import ./wobbles

// A straight piece of a center line, between two different nodes.
pub data Edge {
  from: Int,
  to: Int,
  surveyed: (Point, Point),  // the piece of line that it's from, before snapping moved or bent it
  width: Length,
  line: Size,  // its line's position in the survey. Several lines may have one line number
  line_number: Int,
}

// Two edges may share a node, or cross away from their nodes, but they never touch in another way.
// Each line's edges follow one another in the list.
pub data Network {
  nodes: List<Point>,
  edges: List<Edge>,
  snap: F64,
  joints: Joints,
  first_nodes: List<Int>,  // where snapping put each line's first point
  spared_tips: Set<Int>,   // the nodes at the corners that snapping spares
  kept: List<Size> = [],   // the node that each node has shrunk to, which is usually itself
}

// The node where the survey's line begins, even if that's all that's left of it.
pub fn Network.start_of(self, line: Int) -> Int { @kept[@first_nodes[line]] }

// An arm is an edge as it's seen from one of its nodes. Edge n has the arms 2n and 2n + 1, so
// `arm ^ 1` is the other end of the same edge.
pub fn Network.node_of(self, arm: Int) -> Int {
  edge = @edges[arm / 2]
  if arm % 2 == 0 { edge.from } else { edge.to }
}

pub fn Network.point_of(self, arm: Int) -> Point { @nodes[@node_of(arm)] }

// Returns each node's arms, counterclockwise.
pub fn Network.arms_around(self) -> List<List<Int>> {
  var arms_at = List.filled(@nodes.size, List<Int>())
  for arm in 0..2 * @edges.size { arms_at[@node_of(arm)].push(arm) }
  for node, center in @nodes {
    arms_at[node].sort_with((a, b) => turns_earlier(center, @point_of(a ^ 1), @point_of(b ^ 1)))
  }

  arms_at
}

// Returns the arms that lead on from `first`, to a junction, an end or a node that's beyond
// `limit`.
pub fn Network.follow(self, arms_at: [List<Int>], first: Int, limit: F64) -> List<Int> {
  var path: List<Int> = [first], back = first ^ 1
  while arms_at[@node_of(back)] is [a, b] and @point_of(back).distance(@point_of(first)) <= limit {
    onward = if a == back { b } else { a }
    path.push(onward)
    back = onward ^ 1
  }

  path
}

// The lines that have no edge, by position in the survey.
fn Network.vanished_lines(self) -> List<Size> {
  var has_edge = List.filled(@first_nodes.size, false), lines = List<Size>()
  for edge in @edges { has_edge[edge.line] = true }
  for line, is_left in has_edge {
    if not is_left { lines.push(line) }
  }

  lines
}

// What ties an arm to others at its node. Either its line goes on there, into this edge from the
// one before, or it ends at a joint.
pub type Tie = within_line(edge: Int) | joint(Size)

pub fn Network.tie_of(self, arm: Int) -> Tie {
  (edge, is_last) = (arm / 2, arm % 2 == 1)
  (line, onward) = (@edges[edge].line, if is_last { edge + 1 } else { edge - 1 })
  if @edges.get(onward)?.line == line {
    :within_line(edge: max(edge, onward))
  } else {
    :joint(@joints.joint_of(LineEnd { line, is_last }))
  }
}

// Returns those of a node's arms that have this tie.
pub fn Network.tied_by(self, tie: Tie, arms: [Int]) -> List<Int> {
  arms.filter(arm => @tie_of(arm) == tie)
}

// Returns the arm by which the line goes on from this one, unless it ends or could go on by
// several.
pub fn Network.onward(self, arm: Int, arms: [Int]) -> Int? {
  [a, b] = @tied_by(@tie_of(arm), arms) else return none
  if a == arm { b } else { a }
}

// Whether a hand that turns counterclockwise about `center`, from the right, reaches `a` before
// `b`.
fn turns_earlier(center: Point, a: Point, b: Point) -> Bool {
  is_a_below = (a.y, a.x) < (center.y, center.x)
  is_b_below = (b.y, b.x) < (center.y, center.x)
  if is_a_below == is_b_below { leftness(center, a, b) > 0 } else { is_b_below }
}

// Lines that cross at a shallow angle stay within snapping distance for a while. If they share no
// more than this many times that distance, that stretch shrinks to one point.
pub const shrink_limit = 10.0

// This many times snapping distance is far enough along a shaky line to see which way it runs.
pub const steady_length = 20.0

pub fn join(survey: Survey) -> Network {
  snap = F64(survey.snap)
  var network = snapping.snap_lines(survey)
  network.split_at_nodes(snap)

  // Shrinking moves edges, which may land on other nodes or edges, and so make a stretch longer.
  var together = network.shared_edges(), wobbly = List<Int>()
  loop {
    network.shrink(together, shrink_limit * snap)
    network.split_at_nodes(0.0)
    var more = network.shared_edges()
    if more.is_empty() {
      gone = network.vanished_lines()
      for line in gone { network.joints.join_across(line) }
      more = wobbles.find(network)
      if more.is_empty() {
        vanished.check(survey, network, gone, wobbly)
        return network
      }

      wobbly.extend(more.map(((_, edge)) => edge.from))
    }

    together.extend(more)
  }
}

// Returns a capsule that holds every node that the edge may be rerouted through.
pub fn Network.capsule(self, edge: Edge, tolerance: F64) -> Capsule {
  (from, to) = (@nodes[edge.from], @nodes[edge.to])
  drift = max(from.distance(edge.surveyed.0), to.distance(edge.surveyed.1))
  reach = if tolerance > 0.0 { tolerance + drift } else { 0.0 }
  Capsule { from: from.vector(), to: to.vector(), reach }
}

// Whether the edge goes past the point, and was within `tolerance` of it before snapping moved it.
fn Network.was_beside(self, edge: Edge, point: Point, tolerance: F64) -> Bool {
  is_between(@nodes[edge.from], @nodes[edge.to], point)
    and is_beside(edge.surveyed.0, edge.surveyed.1, point, tolerance)
}

// Reroutes each edge through the nodes that are within `tolerance` of it. With any tolerance, it
// also goes through a strap's end that touched it in the survey, or their crossing would be lost.
fn Network.split_at_nodes(edit self, tolerance: F64) {
  grid = Grid.of(@edges.map(edge => @capsule(edge, tolerance)))
  var arms = List.filled(@nodes.size, 0)
  for edge in @edges {
    arms[edge.from] += 1
    arms[edge.to] += 1
  }

  var passed = List.filled(@edges.size, List<Int>())
  for id, node in @nodes {
    if arms[id] == 0 { continue }
    for index in grid.near(Capsule.around(node.vector(), 0.0)) {
      edge = @edges[index]
      if is_beside(@nodes[edge.from], @nodes[edge.to], node, tolerance)
          or tolerance > 0.0 and arms[id] == 1 and @was_beside(edge, node, tolerance) {
        passed[index].push(id)
      }
    }
  }

  var pieces = List<Edge>()
  for index, edge in @edges {
    passed[index].sort_by(id => progress(@nodes[edge.from], @nodes[edge.to], @nodes[id]))
    var from = edge.from
    for to in passed[index] {
      pieces.push(Edge { ..edge, from, to })
      from = to
    }

    pieces.push(Edge { ..edge, from })
  }

  @edges = pieces
}

fn is_between(from: Point, to: Point, point: Point) -> Bool {
  0 < progress(from, to, point) < progress(from, to, to)
}

// Whether the point is strictly between the segment's ends, and within `tolerance` of it.
fn is_beside(from: Point, to: Point, point: Point, tolerance: F64) -> Bool {
  is_between(from, to, point)
    and F64(leftness(from, to, point)).abs() <= tolerance * from.distance(to)
}

// Returns pairs of edges that join the same two nodes.
fn Network.shared_edges(self) -> List<(Edge, Edge)> {
  var first_between = Map<(Int, Int), Int>(), pairs = List<(Edge, Edge)>()
  for index, edge in @edges {
    first = first_between.get_or_insert((min(edge.from, edge.to), max(edge.from, edge.to)), index)
    if first != index { pairs.push((@edges[first], edge)) }
  }

  pairs
}

// Shrinks each stretch that two lines share to one of its nodes, if none moves beyond `limit`. The
// edges that have shrunk already are among `shared`, so that the limit is on a whole stretch.
fn Network.shrink(edit self, shared: [(Edge, Edge)], limit: F64) {
  var stretches = graph.UnionFind.new()
  for (_, edge) in shared { _ = stretches.union(edge.from, edge.to) }

  for (first, second) in shared {
    kept = @nodes[stretches.find(second.from)]
    if max(kept.distance(@nodes[second.from]), kept.distance(@nodes[second.to])) > limit {
      fail @running_together(first, second)
    }
  }

  @kept = stretches.labels(@nodes.size)
  for edit edge in @edges {
    edge.from = @kept[edge.from]
    edge.to = @kept[edge.to]
  }

  @edges.retain(edge => edge.from != edge.to)
}

fn Network.running_together(self, first: Edge, second: Edge) -> Mistake {
  middle = @nodes[second.from].vector().toward(@nodes[second.to].vector(), 0.5)
  other = if first.line_number == second.line_number {
    "itself"
  } else {
    "line {first.line_number}"
  }

  message = "this center line runs along {other} near {middle.label()}"
  Mistake { line_number: second.line_number, message }
}
