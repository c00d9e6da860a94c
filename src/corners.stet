// Near a sharp corner each side is within `snap` of the other, so snapping would pull the points
// along them out of line, and the miter with them. This finds the corners that are spared.
import parallel
import ./chains { Chain, Spot }
import ./geometry { Point, Segment, Vector }
import ./grid { Capsule, Grid }
import ./joints { Joints }
import ./polygon { hairline }
import ./survey { Survey }

// Each side has to be straight to within this many micrometers, for this many times `snap`.
const straightness = 10.0
const side_length = 10.0
const sharpest_degrees = 12.0

// Along a smooth curve every point has sides that straight. At a corner, one side ends at least
// this many micrometers from where the other points.
const least_turn = 20.0 * straightness

// A point that goes to a corner's tip. Its side begins at `origin`, within `snap` of that.
pub data Spared { corner: Int, origin: Point }

pub data Corners {
  tips: List<Point> = [],
  points: Map<Spot, Spared> = Map(),  // all that go to a tip, including its own
}

// The stops `origin..=far` of a chain, which may count down. Only the last is beyond `stretch`.
data CornerSide { origin: Int, far: Int, step: Int, stretch: Segment }

data Corner { chain: Int, sides: [CornerSide; 2] }

fn CornerSide.heading(self) -> Vector { @stretch.to.minus(@stretch.from).unit() }

fn CornerSide.stops(self) -> List<Int> {
  List.filled_by((@far - @origin).abs() + 1, count => @origin + count * @step)
}

fn Corner.angle(self) -> F64 { @sides[0].heading().angle_to(@sides[1].heading()) }

pub fn find(survey: Survey, joints: Joints) -> Corners {
  snap = F64(survey.snap)
  all = chains.follow(survey, joints)
  var found = parallel.filled_by(all.size, id => straight_corners(all[id], id, snap)).flatten()
  var corners = Corners {}
  if found.is_empty() { return corners }

  // A point that's just beside a tip may pass for a corner too, but for a blunter one.
  found.sort_by(corner => corner.angle())
  pieces = Pieces.of(survey)
  var tips = Set<Spot>()
  for corner in found {
    chain = all[corner.chain]
    own_tips = corner.sides.map(side => chain.stop(side.origin))
    left_out = corner.sides.map(side => to_leave_out(chain, side).map(at => chain.stop(at).spot))
    if own_tips.any(tip => corners.points.has(tip.spot))
        or left_out.flatten().any(spot => tips.has(spot))
        or not pieces.are_clear_of(chain, corner, snap) {
      continue
    }

    for index, tip in own_tips {
      tips.add(tip.spot)
      for spot in left_out[index] {
        corners.points[spot] = Spared { corner: corners.tips.size, origin: tip.at }
      }
    }

    // Where two lines meet, the earlier one's end is the tip, as it would be without the points.
    corners.tips.push(own_tips[if own_tips[0].spot < own_tips[1].spot { 0 } else { 1 }].at)
  }

  corners
}

// Finds the corners that have straight sides, and a point along either of them.
fn straight_corners(chain: Chain, id: Int, snap: F64) -> List<Corner> {
  length = side_length * snap
  var corners = List<Corner>()
  for at in 0..chain.size() {
    if chain.is_joint_before(at) { continue }
    leaving = if chain.is_joint_before(at + 1) { at + 1 } else { at }
    back = CornerSide.of(chain, at, -1, length) else continue
    ahead = CornerSide.of(chain, leaving, 1, length) else continue
    if back.far == at - 1 and ahead.far == leaving + 1 { continue }

    corner = Corner { chain: id, sides: [back, ahead] }
    turn = back.heading().times(-1.0).angle_to(ahead.heading())
    if turn * length >= least_turn
        and corner.angle() + 2.0 * straightness / length >= sharpest_degrees.to_radians()
        and corner.sides.all(side => is_straight(chain, side)) {
      corners.push(corner)
    }
  }

  corners
}

// Returns none if the chain ends too soon, or is plainly not straight. Rounding may leave a side a
// micrometer short, and points that are very close make the way along it longer than the side.
fn CornerSide.of(chain: Chain, origin: Int, step: Int, length: F64) -> CornerSide? {
  tip = chain.place(origin)
  var far = try chain.first_beyond(origin, step, length - 1.0)
  while chain.place(far).distance(tip) < length - 1.0 {
    if not chain.is_within(origin, far - origin, 2.0 * length) or not chain.has(far + step) {
      return none
    }

    far += step
  }

  (inside, outside) = (chain.place(far - step), chain.place(far))
  fraction = (length - inside.distance(tip)) / (outside.distance(tip) - inside.distance(tip))
  stretch = Segment { from: tip, to: inside.toward(outside, min(fraction, 1.0)) }
  if stretch.length() < length / 2.0 { return none }
  CornerSide { origin, far, step, stretch }
}

// Whether it keeps its width and never turns back, and some line from the tip is near all of it.
fn is_straight(chain: Chain, side: CornerSide) -> Bool {
  (heading, tolerance) = (side.heading(), straightness + hairline)
  var steepest = tolerance / side.stretch.length(), flattest = -steepest, reached = 0.0
  var at = side.origin + side.step
  while at != side.far {
    offset = chain.place(at).minus(side.stretch.from)
    (ahead, aside) = (heading.dot(offset), heading.cross(offset))
    if ahead < reached - tolerance { return false }
    reached = max(reached, max(ahead, hairline))
    steepest = min(steepest, (aside + tolerance) / reached)
    flattest = max(flattest, (aside - tolerance) / reached)
    if flattest > steepest { return false }
    at += side.step
  }

  side.stops().all(each => chain.stop(each).width == chain.stop(side.origin).width)
}

// Returns the stops that go to the tip. A bend just inside the stretch hardly shows in it, but has
// to stay, or the piece beyond would swing aside. And two ends that meet mustn't be parted.
fn to_leave_out(chain: Chain, side: CornerSide) -> List<Int> {
  chord = Segment { from: side.stretch.from, to: chain.place(side.far) }
  var kept = side.far
  if chord.distance(chain.place(kept - side.step)) > 5.0 * straightness { kept -= side.step }
  if chain.is_joint_before(max(kept, kept - side.step)) { kept -= side.step }
  CornerSide { ..side, far: kept - side.step }.stops()
}

// The straight pieces of all the lines, each with the spots of its two ends.
type Pieces { all: List<(Segment, [Spot; 2])>, grid: Grid }

fn Pieces.of(survey: Survey) -> Pieces {
  var all = List<(Segment, [Spot; 2])>()
  for id, line in survey.lines {
    for at in 1..line.points.size {
      segment = Segment { from: line.points[at - 1].vector(), to: line.points[at].vector() }
      all.push((segment, [(id, at - 1), (id, at)]))
    }
  }

  grid = Grid.of(all.map(((piece, _)) => Capsule { from: piece.from, to: piece.to, reach: 0.0 }))
  Pieces { all, grid }
}

// Whether all that's within `snap` of each side is the corner itself, or that side going on.
fn Pieces.are_clear_of(self, chain: Chain, corner: Corner, snap: F64) -> Bool {
  corner.sides.all(side => {
    var own = Set.of(corner.sides.flat_map(each => each.stops()).map(at => chain.stop(at).spot))
    var at = side.far
    while side.stretch.distance(chain.place(at)) <= snap and chain.has(at + side.step) {
      at += side.step
      own.add(chain.stop(at).spot)
    }

    @grid.near(Capsule { from: side.stretch.from, to: side.stretch.to, reach: snap }).all(id => {
      (piece, ends) = @all[id]
      ends.all(end => own.has(end)) or piece.gap_to(side.stretch) > snap
    })
  })
}
