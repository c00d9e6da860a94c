// A slow model of the picture, from the rules in NOTES.md. It starts from the center lines and the
// weave, and uses nothing that bands, overlaps, edges or scene work out.
import ./geometry { Segment, Vector }
import ./pattern { Crossing, Pattern, Side, Tuck }
import ./scene { Tone }
import ./straps { Leg, Strap }
import ./weave { Basis, Weave }

// A convex shape. Its sides go counterclockwise, and its rims are those that aren't joints.
data Shape { sides: List<Segment>, rims: List<Segment> }

fn Shape.of(corners: [Vector], rims: [Segment]) -> Shape {
  var sides =
    List.filled_by(corners.size, i => between(corners[i], corners[(i + 1) % corners.size]))
  sides.retain(side => course(side).length() > 0.001)
  Shape { sides, rims }
}

fn between(from: Vector, to: Vector) -> Segment { Segment { from, to } }
fn turned_round(side: Segment) -> Segment { between(side.to, side.from) }
fn course(side: Segment) -> Vector { side.to.minus(side.from) }

// How far the place is to the left of the side's line.
fn inset(side: Segment, place: Vector) -> F64 { course(side).unit().cross(place.minus(side.from)) }

fn moved_out(side: Segment, distance: F64) -> Segment {
  shift = course(side).unit().left().times(-distance)
  Segment { from: side.from.plus(shift), to: side.to.plus(shift) }
}

// It's negative outside.
fn Shape.depth(self, place: Vector) -> F64 {
  @sides.map(side => inset(side, place)).min() else -F64.infinity()
}

fn center_line(leg: Leg) -> Segment { Segment { from: leg.from.vector(), to: leg.to.vector() } }

// Where a band narrows, the wider piece goes on for a border.
fn body(pattern: Pattern, leg: Leg) -> Shape {
  narrows =
    [leg.previous, leg.next].map(other => other is some(id) and pattern.legs[id].width < leg.width)
  shoulders = narrows.map(has_one => if has_one { F64(pattern.border) / leg.length() } else { 0.0 })
  line = between(center_line(leg).at(-shoulders[0]), center_line(leg).at(1.0 + shoulders[1]))
  (right, left) = (moved_out(line, F64(leg.width) / 2.0), moved_out(line, F64(leg.width) / -2.0))

  var rims: List<Segment> = [right, turned_round(left)]
  if leg.previous is none or narrows[0] { rims.push(between(left.from, right.from)) }
  if leg.next is none or narrows[1] { rims.push(between(right.to, left.to)) }
  Shape.of([right.from, right.to, left.to, left.from], rims)
}

// Carries the outer edges on until they meet. If the widths differ too much for that, the corner
// has the narrower one.
fn miter(leg: Leg, next: Leg, border: F64) -> Shape? {
  turn = course(center_line(leg)).cross(course(center_line(next)))
  if turn == 0.0 { return none }

  narrower = min(leg.width, next.width)
  for (first_width, second_width) in [(leg.width, next.width), (narrower, narrower)] {
    first = moved_out(center_line(leg), turn.sign() * F64(first_width) / 2.0)
    second = moved_out(center_line(next), turn.sign() * F64(second_width) / 2.0)
    tip = first.at(second.from.minus(first.from).cross(course(second)) / turn)
    past =
      min(tip.minus(first.to).dot(leg.direction()), second.from.minus(tip).dot(next.direction()))
    if past <= 0.0 { continue }

    // Where the width changes, the border may step in as far as the narrower piece's.
    var rims =
      [leg, next].map(each => moved_out(center_line(each), turn.sign() * F64(narrower) / 2.0))
    var corners: List<Vector> = [leg.to.vector(), first.to, tip, second.from]
    limit = 5.0 * F64(max(leg.width, next.width))
    if past > limit {
      cut = between(first.at(1.0 + limit / leg.length()), second.at(-limit / next.length()))
      corners = [leg.to.vector(), first.to, cut.from, cut.to, second.from]

      // The border across a cut may be up to a tenth thicker.
      rims.push(moved_out(cut, -turn.sign() * border / 10.0))
    }

    if turn > 0.0 { return Shape.of(corners, rims) }
    return Shape.of(corners.reversed(), rims.map(turned_round))
  }

  none
}

pub type Model { pattern: Pattern, weave: Weave, shapes: List<List<Shape>>, border: F64 }

// A tuck is drawn like a crossing that's plain, with the strap that goes on above the one that
// ends.
pub fn Model.of(take pattern: Pattern, take weave: Weave) -> Model {
  for tuck in pattern.tucks {
    pattern.crossings.push(Crossing { at: tuck.at, first: tuck.upper, second: tuck.lower })
    weave.tops.push(if tuck.upper.arriving != tuck.upper.leaving { :first } else { :second })
    weave.bases.push(:surveyed)
  }

  border = F64(pattern.border)
  shapes = pattern.legs.map(leg => {
    var own: List<Shape> = [body(pattern, leg)]
    if leg.next is some(next) and miter(leg, pattern.legs[next], border) is some(corner) {
      own.push(corner)
    }

    own
  })

  Model { pattern, weave, shapes, border }
}

pub fn Model.sides(self) -> List<Segment> { @shapes.flatten().flat_map(shape => shape.sides) }

fn Model.depth(self, leg: Int, place: Vector) -> F64 {
  @shapes[leg].map(shape => shape.depth(place)).max() else panic("a leg has a body")
}

// The program's pieces lap over their joints, so its outline may be this many micrometers off.
const slack = 3.0

// Whether these legs together have an edge within `reach` of the place. Cracks that are narrower
// than `gap` don't count.
fn Model.has_edge_near(self, legs: [Int], place: Vector, reach: F64, gap: F64) -> Bool {
  shapes = legs.flat_map(leg => @shapes[leg])
  sides = shapes.flat_map(shape => shape.sides)
  sides.map(side => moved_out(side, gap)).any(outer => {
    if outer.distance(place) >= reach { return false }
    var cuts = sides.map(side => {
      before = inset(side, outer.from) + gap / 2.0
      before / (inset(side, outer.from) - inset(side, outer.to))
    })

    cuts = (cuts.filter(cut => 0.0 < cut < 1.0) + [0.0, 1.0]).sorted()
    List
      .filled_by(cuts.size - 1, i => Segment { from: outer.at(cuts[i]), to: outer.at(cuts[i + 1]) })
      .any(part => {
        part.distance(place) < reach and shapes.all(shape => shape.depth(part.at(0.5)) < -gap / 2.0)
      })
  })
}

// Each time that a strap comes within a border of the place is a run of its legs.
fn Model.runs_near(self, place: Vector) -> List<List<Int>> {
  var left = List.filled_by(@shapes.size, leg => leg), runs = List<List<Int>>()
  left.retain(leg => @depth(leg, place) > -@border - slack)
  while left.pop() is some(start) {
    var run: List<Int> = [start]
    while left.find_where(leg => run.any(other => @are_neighbors(leg, other))) is some(at) {
      run.push(left.remove(at))
    }

    runs.push(run)
  }

  runs
}

fn Model.are_neighbors(self, a: Int, b: Int) -> Bool {
  @pattern.legs[a].next == b or @pattern.legs[b].next == a
}

fn goes_through(run: [Int], crossing: Crossing, side: Side) -> Bool {
  run.has(crossing.passage(side).arriving) or run.has(crossing.passage(side).leaving)
}

fn cross_at(a: [Int], b: [Int], crossing: Crossing) -> Bool {
  Side.all.any(side => goes_through(a, crossing, side) and goes_through(b, crossing, side.other()))
}

fn Model.cross(self, a: [Int], b: [Int]) -> Bool {
  @pattern.crossings.any(crossing => cross_at(a, b, crossing))
}

// Whether a strap crosses itself here, and has a joint so near that the two runs may also join.
fn Model.are_knotted(self, a: [Int], b: [Int]) -> Bool {
  @strap_of(a) == @strap_of(b) and a.size > 1 and @cross(a, b)
}

// Whether the run has both sides of a loop here, nearer to the crossing that closes it than to each
// other. They may then be layered as they are at that crossing.
fn Model.is_in_loop(self, run: [Int]) -> Bool {
  strap = @pattern.straps[@strap_of(run)]
  legs = run.map(id => @pattern.legs[id])
  @pattern.crossings.any(crossing => {
    passages = [crossing.first, crossing.second]
    passages.all(passage => @pattern.legs[passage.leaving].strap == @strap_of(run))
      and legs.any(a => legs.any(b => {
        apart = min(way_to(strap, a, b.start), way_to(strap, a, b.start + b.length()))
        way_to(strap, a, crossing.first.along) + way_to(strap, b, crossing.second.along) < apart
      }))
  })
}

// How much strap there is between a leg and a place along it.
fn way_to(strap: Strap, leg: Leg, along: F64) -> F64 {
  laps: List<F64> = if strap.is_closed { [-strap.length, 0.0, strap.length] } else { [0.0] }
  ways =
    laps.map(lap => (along + lap - (along + lap).clamp(leg.start, leg.start + leg.length())).abs())
  ways.min() else panic("there's a lap")
}

// The angles at the run's joints.
fn Model.turns(self, run: [Int]) -> List<F64> {
  run.filter_map(id => {
    next = try @pattern.legs[id].next
    (before, after) = (@pattern.legs[id].direction(), @pattern.legs[next].direction())
    if run.has(next) { some(before.cross(after).atan2(before.dot(after))) } else { none }
  })
}

// Whether the run turns so far that it may come back over itself, around a hole.
fn Model.is_curled(self, run: [Int]) -> Bool {
  turns = @turns(run)
  max(turns.sum(turn => max(turn, 0.0)), turns.sum(turn => max(-turn, 0.0))) > F64(181).to_radians()
}

fn Model.strap_of(self, run: [Int]) -> Int { @pattern.legs[run[0]].strap }

fn Model.legs_of_strap(self, run: [Int]) -> List<Int> {
  List.filled_by(@shapes.size, leg => leg).filter(leg => @pattern.legs[leg].strap == @strap_of(run))
}

// Whether the place is within a border of the line that's halfway between two crossings.
pub fn is_halfway(a: Crossing, b: Crossing, place: Vector, border: F64) -> Bool {
  a != b
    and place.minus(a.at.toward(b.at, 0.5)).dot(b.at.minus(a.at).unit()).abs()
      <= border / 2.0 + slack
}

// On the inside of a turn the border is mitered, so it may be dark a little farther from the
// outline, where each piece has its own border.
fn Model.is_in_every_border(self, run: [Int], place: Vector) -> Bool {
  run.flat_map(leg => @shapes[leg]).all(shape => {
    shape.depth(place) < 0.0 or shape.rims.any(rim => inset(rim, place) < @border + slack)
  })
}

// The crossings that could decide which of these runs is on top, nearest first.
fn Model.crossings_between(self, runs: [List<Int>], place: Vector) -> List<Int> {
  straps = runs.map(run => @legs_of_strap(run))
  var found = List<Int>()
  for id, crossing in @pattern.crossings {
    for index, strap in straps {
      if straps[..index].any(other => cross_at(strap, other, crossing)) { found.push_unique(id) }
    }
  }

  found.sorted_by(id => @pattern.crossings[id].at.distance(place))
}

// The nearest crossing surely decides if its own legs cover the place. It also does if one strap's
// center line has stayed on the other's band since that crossing.
fn Model.decider(self, crossings: [Int], runs: [List<Int>], place: Vector) -> Int? {
  nearest = try crossings.first()
  crossing = @pattern.crossings[nearest]
  if @may_be_hidden(nearest, runs) { return none }

  covering = runs.flatten().filter(leg => @depth(leg, place) > 0.0)
  if cross_at(covering, covering, crossing) { return nearest }

  [one, other] = runs else return none
  if cross_at(one, other, crossing) and (@turns_on(one, other) or @turns_on(other, one)) {
    nearest
  } else {
    none
  }
}

// A crossing may be hidden where one of its straps is tucked under a third band, and so may a tuck
// whose upper strap is. lids.tests checks that a frame does hide them.
fn Model.may_be_hidden(self, id: Int, runs: [List<Int>]) -> Bool {
  crossing = @pattern.crossings[id]
  is_tuck =
    @pattern.tucks.has(Tuck { at: crossing.at, upper: crossing.first, lower: crossing.second })
  sides: List<Side> = if is_tuck { [@weave.tops[id]] } else { Side.all.list() }
  straps = sides.map(side => @pattern.legs[crossing.passage(side).leaving].strap)
  runs.size > 2 and @pattern.tucks.any(tuck => {
    straps.has(@pattern.legs[tuck.lower.leaving].strap)
      and runs.any(run => @strap_of(run) == @pattern.legs[tuck.upper.leaving].strap)
  })
}

// Whether the other run is a single leg, and all of this run's joints lie on it.
fn Model.turns_on(self, run: [Int], other: [Int]) -> Bool {
  [under] = other else return false
  run.all(id => {
    leg = @pattern.legs[id]
    not (leg.next is some(next) and run.has(next)) or @depth(under, leg.to.vector()) > slack
  })
}

// Runs of one strap that don't cross may be one band, as in a hairpin.
fn Model.may_show_face(self, upper: [Int], near: [List<Int>], place: Vector) -> Bool {
  band = near.filter(run => @strap_of(run) == @strap_of(upper) and not @cross(run, upper))
  not @has_edge_near(band.flatten(), place, @border - slack, slack)
}

fn Model.may_show_border(self, upper: [Int], place: Vector) -> Bool {
  @has_edge_near(upper, place, @border + slack, 0.01) or @is_in_every_border(upper, place)
}

// Where three bands pile up, the one that shows may change at the edge of any of them. The line
// that's then drawn lies on two of them at least. A run that turns back may be two of the three.
fn Model.may_be_divided(self, near: [List<Int>], covering: [List<Int>], place: Vector) -> Bool {
  bands = near.size + near.count(run => @turns(run).sum(turn => turn.abs()) > F64(90).to_radians())
  covering.size >= 2
    and bands >= 3
    and near.flatten().any(leg => @has_edge_near([leg], place, @border + slack, 0.01))
}

pub table face(basis: Basis) -> Tone {
  :surveyed => :plaster
  :inferred => :inferred
  :guessed  => :guessed
}

// The tones that the rules allow at a place. It's nearly always just one.
pub fn Model.allowed(self, place: Vector) -> List<Tone> {
  near = @runs_near(place)
  if near.flatten().any(leg => @depth(leg, place).abs() < slack) { return Tone.all.list() }
  covering = near.filter(run => run.any(leg => @depth(leg, place) > 0.0))
  if covering.is_empty() { return [:ground] }

  // In a knot, the rules don't say where one layer ends and the next begins.
  var tones = Basis.all.map(face)
  is_knot = near.any(run => {
    @is_curled(run) or @is_in_loop(run) or near.any(other => @are_knotted(run, other))
  })

  if is_knot { return tones + [:border] }

  crossings = @crossings_between(covering, place)
  var uppers = copy covering, deciders = crossings, rivals = copy crossings
  if crossings.is_empty() { tones = [:plaster] }
  if @decider(crossings, covering, place) is some(id) {
    uppers.retain(run => goes_through(run, @pattern.crossings[id], @weave.tops[id]))
    deciders = [id]
    tones = [face(@weave.bases[id])]

    // No border divides two crossings that have the same band on top. If its strap covers the place
    // twice, they may have different folds of it on top.
    if uppers is [upper] and covering.count(run => @strap_of(run) == @strap_of(upper)) == 1 {
      rivals.retain(rival => not goes_through(upper, @pattern.crossings[rival], @weave.tops[rival]))
    }
  }

  is_on_seam = deciders.any(a => {
    rivals.any(b => is_halfway(@pattern.crossings[a], @pattern.crossings[b], place, @border))
  })

  if not uppers.any(upper => @may_show_face(upper, near, place)) { tones.clear() }
  if is_on_seam
      or @may_be_divided(near, covering, place)
      or uppers.any(upper => @may_show_border(upper, place)) {
    tones.push(:border)
  }

  tones
}
