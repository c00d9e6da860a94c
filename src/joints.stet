// Which ends of the survey's lines are joined to each other, so that a curve that's entered in
// pieces can count as one line.
import graph
import ./geometry { Point }
import ./grid { Capsule, Grid }
import ./survey { Survey }

// The first or the last point of the line that has this position in the survey.
pub data LineEnd { line: Size, is_last: Bool }

pub fn LineEnd.both(line: Size) -> [LineEnd; 2] {
  [LineEnd { line, is_last: false }, LineEnd { line, is_last: true }]
}

pub fn LineEnd.other(self) -> LineEnd { LineEnd { ..self, is_last: not @is_last } }

fn LineEnd.point(self, survey: Survey) -> Point {
  points = survey.lines[@line].points
  points[if @is_last { points.size - 1 } else { 0 }]
}

// Its position among all the ends, which are listed a line at a time.
fn LineEnd.position(self) -> Size {
  2 * @line + if @is_last { 1 } else { 0 }
}

// Ends that are within `snap` of each other are one cluster, and all snap to one node. They're also
// at one joint, except that just two ends at the very same point have a joint to themselves.
data Membership { cluster: Size, joint: Size }

pub type Joints {
  memberships: List<Membership>,  // of each end
  ends_at: List<List<LineEnd>>,   // each joint's ends
}

pub fn Joints.of(survey: Survey) -> Joints {
  var ends = List<LineEnd>()
  for line in 0..survey.lines.size { ends.extend(LineEnd.both(line)) }

  points = ends.map(end => end.point(survey))
  twins = find_twins(points)
  var joints = Joints { memberships: [], ends_at: [] }
  var joint_of_cluster = List<Size?>.filled(ends.size, none)
  for position, cluster in find_clusters(points, F64(survey.snap)) {
    joint: Size = match twins[position] {
      some(twin) if twin < position => joints.memberships[twin].joint
      some(_) => joints.ends_at.size
      none => {
        shared: Size = joint_of_cluster[cluster] else joints.ends_at.size
        joint_of_cluster[cluster] = shared
        shared
      }
    }

    joints.ends_at.grow_to(joint + 1, [])
    joints.ends_at[joint].push(ends[position])
    joints.memberships.push(Membership { cluster, joint })
  }

  joints
}

// Returns, for each point, the position of the other that's the very same, if there's just one.
fn find_twins(points: [Point]) -> List<Size?> {
  var twins = List<Size?>.filled(points.size, none), seen = Map<Point, (Size, Int)>()
  for position, point in points {
    edit entry = seen.get_or_insert(point, (position, 0))
    entry.1 += 1
    (first, count) = entry
    if count == 2 {
      (twins[first], twins[position]) = (position, first)
    } else if twins[first] is some(second) {
      (twins[first], twins[second]) = (none, none)
    }
  }

  twins
}

// Numbers the points so that any two within `snap` of each other have the same number.
fn find_clusters(points: [Point], snap: F64) -> List<Size> {
  var clusters = graph.UnionFind.new(), grid = Grid.new(8.0 * snap)
  for id, point in points {
    for other in grid.near(Capsule.around(point.vector(), snap)) {
      if points[other].distance(point) <= snap { _ = clusters.union(other, id) }
    }

    grid.add(id, Capsule.around(point.vector(), 0.0))
  }

  clusters.labels(points.size)
}

// No cluster's number is as high as this.
pub fn Joints.end_count(self) -> Size { @memberships.size }

pub fn Joints.cluster_of(self, end: LineEnd) -> Size { @memberships[end.position()].cluster }

pub fn Joints.joint_of(self, end: LineEnd) -> Size { @memberships[end.position()].joint }

// The other end at this one's joint, if it has just two.
pub fn Joints.partner(self, end: LineEnd) -> LineEnd? {
  [a, b] = @ends_at[@joint_of(end)] else return none
  if a == end { b } else { a }
}

// Makes one joint of those at the two ends of a line, once the line has shrunk to nothing.
pub fn Joints.join_across(edit self, line: Size) {
  [first, last] = LineEnd.both(line)
  (a, b) = (@joint_of(first), @joint_of(last))
  if a == b { return }

  (smaller, larger) = if @ends_at[a].size < @ends_at[b].size { (a, b) } else { (b, a) }
  moved = replace(edit @ends_at[smaller], [])
  for end in moved { @memberships[end.position()].joint = larger }
  @ends_at[larger].extend(moved)
}
