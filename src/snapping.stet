// Moves the points that are too close to tell apart onto one node, and cuts the lines into edges.
import ./corners { Corners }
import ./geometry { Point }
import ./grid { Capsule, Grid }
import ./joints { Joints, LineEnd }
import ./network { Edge, Network }
import ./survey { Line, Survey }

// The node that a point of a line has gone to, and where that point was in the survey.
data Landing { node: Int, surveyed: Point }

// Returns a network whose edges may still pass by nodes, or run along each other.
pub fn snap_lines(survey: Survey) -> Network {
  (snap, joints) = (F64(survey.snap), Joints.of(survey))
  spared = corners.find(survey, joints)
  var nodes = Nodes.new(snap, joints.end_count())

  // The tips are added first, since a stretch that shrinks keeps the earliest of its nodes.
  tip_nodes = spared.tips.map(tip => nodes.add(tip))

  var edges = List<Edge>(), first_nodes = List<Int>()
  for id, line in survey.lines {
    var landings = nodes.land_line(id, line, joints)
    move_to_tips(edit landings, id, spared, tip_nodes)
    landings.dedup_by(landing => landing.node)
    first_nodes.push(landings[0].node)
    for at in 1..landings.size {
      edges.push(nodes.edge(landings[at - 1], landings[at], id, line))
    }
  }

  Network {
    nodes: take nodes.points,
    edges,
    snap,
    joints,
    first_nodes,
    spared_tips: Set.of(tip_nodes),
  }
}

// The nodes so far.
type Nodes {
  points: List<Point>,
  snap: F64,
  grid: Grid,              // of those that later points may snap to
  of_cluster: List<Int?>,  // where each cluster of ends has gone
}

fn Nodes.new(snap: F64, cluster_count: Size) -> Nodes {
  of_cluster = List<Int?>.filled(cluster_count, none)
  Nodes { points: [], snap, grid: Grid.new(8.0 * snap), of_cluster }
}

fn Nodes.add(edit self, point: Point) -> Int {
  @points.push(point)
  @points.size - 1
}

fn Nodes.land_line(edit self, id: Size, line: Line, joints: Joints) -> List<Landing> {
  List.filled_by(line.points.size, index => {
    surveyed = line.points[index]
    node = if 0 < index < line.points.size - 1 {
      @land(surveyed)
    } else {
      @land_end(surveyed, joints.cluster_of(LineEnd { line: id, is_last: index > 0 }))
    }

    Landing { node, surveyed }
  })
}

// Returns the nearest earlier node within snapping distance, or else a new one.
fn Nodes.land(edit self, point: Point) -> Int {
  var nearby = @grid.near(Capsule.around(point.vector(), @snap))
  nearby.retain(id => @points[id].distance(point) <= @snap)
  if nearby.min_by(id => @points[id].distance(point)) is some(nearest) { return nearest }

  node = @add(point)
  @grid.add(node, Capsule.around(point.vector(), 0.0))
  node
}

// Ends that meet all go to one node, or a third point could pull them apart and break a strap.
fn Nodes.land_end(edit self, point: Point, cluster: Size) -> Int {
  node = @of_cluster[cluster] else @land(point)
  @of_cluster[cluster] = node
  node
}

// The points of a spared corner go to its tip. They've landed as usual first, so that every other
// point snaps just as it would if the corner weren't spared.
fn move_to_tips(edit landings: [Landing], line: Int, spared: Corners, tip_nodes: [Int]) {
  for index in 0..landings.size {
    point = spared.points.get((line, index)) else continue
    landings[index] = Landing { node: tip_nodes[point.corner], surveyed: point.origin }
  }
}

fn Nodes.edge(self, from: Landing, to: Landing, id: Size, line: Line) -> Edge {
  // A line that gives its end twice has no direction there.
  surveyed = if from.surveyed == to.surveyed {
    (@points[from.node], @points[to.node])
  } else {
    (from.surveyed, to.surveyed)
  }

  Edge {
    from: from.node,
    to: to.node,
    surveyed,
    width: line.width,
    line: id,
    line_number: line.line_number,
  }
}
