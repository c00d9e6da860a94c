// Panels whose true straps and crossings are known, and surveys of them that have measuring error.
// Nothing here calls the code that joins, traces or crosses center lines.
import random
import ./geometry { Segment, Vector }
import ./pattern { Link, Pass, Side }
import ./samples { heading_of, mm }

// Each measurement is off by up to this many micrometers, so two of one point are within `snap`.
pub const measuring_error = 249.0

// Corners and crossings are this far apart, so that the error can't change what the panel is.
pub const spacing = 12_000.0
const clearance = 3000.0
const shallowest_degrees = 20.0

// Each strap has its own width, which names it.
pub data TrueStrap { pieces: List<Segment>, is_closed: Bool, width: Int }

// A strap's way through a crossing. An arm that it lacks is taken to go straight on.
pub data Visit { strap: Int, piece: Int, fraction: F64, arms: [Vector; 2] }

pub data TrueCrossing { at: Vector, visits: [Visit; 2] }

pub data Panel { straps: List<TrueStrap> = [], crossings: List<TrueCrossing> = [] }

// Up to five straps. Some end on another, and some have a corner just where they cross it.
pub fn Panel.draw(edit rng: random.Rng) -> Panel {
  var panel = Panel {}
  for _ in 0..20 {
    if panel.straps.size == 5 { break }
    straps = panel.straps + [panel.draw_strap(edit rng)]
    larger = Panel { straps, crossings: true_crossings(straps) }
    if larger.is_clear() { panel = larger }
  }

  panel
}

// A frame and up to six straps. Most of their ends are on the frame, or on an earlier strap.
pub fn Panel.draw_framed(edit rng: random.Rng) -> Panel {
  corners = [mm(0.0, 0.0), mm(300.0, 0.0), mm(300.0, 300.0), mm(0.0, 300.0)]
  var panel = Panel { straps: [TrueStrap.through(corners, true, 8)] }
  for _ in 0..40 {
    if panel.straps.size == 7 { break }
    var points = List<Vector>()
    for _ in 0..rng.between(2, 4) { points.push(mm(300.0 * rng.float(), 300.0 * rng.float())) }

    // The ends are on different pieces, or the strap could run along one.
    var pieces = panel.pieces()
    rng.shuffle(edit pieces)
    for index, end in [0, points.size - 1] {
      if rng.chance(0.8) { points[end] = pieces[index].at(rng.float()) }
    }

    straps = panel.straps + [TrueStrap.through(points, false, 8 + panel.straps.size)]
    larger = Panel { straps, crossings: true_crossings(straps) }
    if larger.is_clear() { panel = larger }
  }

  panel
}

fn Panel.draw_strap(self, edit rng: random.Rng) -> TrueStrap {
  var points = List<Vector>()
  for _ in 0..rng.between(2, 5) { points.push(mm(300.0 * rng.float(), 300.0 * rng.float())) }
  if rng.chance(0.6) and rng.choice(@pieces()) is some(piece) {
    points[rng.below(points.size)] = piece.at(rng.float())
  }

  TrueStrap.through(points, points.size > 2 and rng.chance(0.5), 8 + @straps.size)
}

fn TrueStrap.through(points: [Vector], is_closed: Bool, width: Int) -> TrueStrap {
  pieces = List.filled_by(if is_closed { points.size } else { points.size - 1 }, index => {
    Segment { from: points[index], to: points[(index + 1) % points.size] }
  })

  TrueStrap { pieces, is_closed, width }
}

fn Panel.pieces(self) -> List<Segment> { @straps.flat_map(strap => strap.pieces) }

fn course(piece: Segment) -> Vector { piece.to.minus(piece.from) }

// Tries every pair of pieces.
fn true_crossings(straps: [TrueStrap]) -> List<TrueCrossing> {
  var crossings = List<TrueCrossing>(), earlier = List<(Int, Int)>()
  for id, strap in straps {
    for index, piece in strap.pieces {
      for (other_id, other_index) in earlier {
        other = straps[other_id].pieces[other_index]
        first = visit(strap, id, index, other) else continue
        second = visit(straps[other_id], other_id, other_index, piece) else continue
        crossings.push(TrueCrossing { at: piece.at(first.fraction), visits: [first, second] })
      }

      earlier.push((id, index))
    }
  }

  crossings
}

// Where a piece meets the line through `other`. A corner belongs to the piece that begins there.
fn visit(strap: TrueStrap, id: Int, piece: Int, other: Segment) -> Visit? {
  (own, count) = (strap.pieces[piece], strap.pieces.size)
  fraction = course(other).cross(other.from.minus(own.from)) / course(other).cross(course(own))
  is_last = piece == count - 1 and not strap.is_closed
  if not (-1e-9 < fraction < if is_last { 1.0 + 1e-9 } else { 1.0 - 1e-9 }) { return none }

  is_corner = fraction < 1e-9 and (piece > 0 or strap.is_closed)
  before = if is_corner { strap.pieces[(piece + count - 1) % count] } else { own }
  Visit {
    strap: id,
    piece,
    fraction,
    arms: [course(own).unit(), course(before).unit().times(-1.0)],
  }
}

// Whether everything either meets or keeps well apart, and straps that meet really cross.
fn Panel.is_clear(self) -> Bool {
  pieces = @pieces()
  marks = pieces.flat_map(piece => [piece.from, piece.to]) + @crossings.map(crossing => crossing.at)
  pieces.all(piece => course(piece).length() >= spacing)
    and marks.all(mark => marks.all(other => not (1e-6 < mark.distance(other) < spacing)))
    and marks.all(mark => pieces.all(piece => not (1e-6 < piece.distance(mark) < clearance)))
    and @crossings.all(crossing => crossing.is_clear())
}

fn TrueCrossing.is_clear(self) -> Bool {
  [first, second] = @visits
  first.arms[0].cross(second.arms[0]) * first.arms[1].cross(second.arms[0]) < 0.0
    and first.arms.all(arm => {
      second.arms.all(other => arm.angle_to(other) >= shallowest_degrees.to_radians())
    })
}

pub fn Panel.visit(self, pass: Pass) -> Visit { @crossings[pass.crossing].visits[Int(pass.side)] }

// Whether the strap has only one arm there.
pub fn Panel.ends_at(self, pass: Pass) -> Bool {
  strap = @straps[@visit(pass).strap]
  ends = [strap.pieces[0].from, strap.pieces[strap.pieces.size - 1].to]
  not strap.is_closed and ends.any(end => end.distance(@crossings[pass.crossing].at) < 1.0)
}

// A strap's crossings, in order.
fn Panel.passes_of(self, strap: Int) -> List<Pass> {
  List
    .filled_by(2 * @crossings.size, n => Pass { crossing: n / 2, side: Side.all[n % 2] })
    .filter(pass => @visit(pass).strap == strap)
    .sorted_by(pass => (@visit(pass).piece, @visit(pass).fraction))
}

pub fn Panel.links(self) -> List<Link> {
  var links = List<Link>()
  for id, strap in @straps {
    passes = @passes_of(id)
    for index, from in passes {
      if index + 1 < passes.size or strap.is_closed {
        links.push(Link { from, to: passes[(index + 1) % passes.size] })
      }
    }
  }

  links
}

// The crossing that's at a measured place. The error moves a shallow crossing the farthest.
pub fn Panel.crossing_at(self, place: Vector) -> Int? {
  @crossings.find_where(crossing => {
    [first, second] = crossing.visits
    sine = first.arms.map(arm => arm.cross(second.arms[0]).abs()).min() else panic("it has arms")
    crossing.at.distance(place) <= 5.0 * measuring_error / sine
  })
}

// Half of the measurements are as far off as they can be.
pub fn measure(place: Vector, edit rng: random.Rng, worst: F64 = measuring_error) -> Text {
  error = worst * min(2.0 * rng.float(), 1.0)
  place.plus(heading_of(rng.below(360)).times(error)).label()
}

// A line through these corners, with more points between them. Those are up to 2 mm apart.
pub fn close_line(
  corners: [Vector],
  worst: F64,
  edit rng: random.Rng,
  least_step: F64 = 200.0,
) -> Text {
  step = least_step + (1300.0 - least_step) * rng.float()
  var line = "line"
  for index in 1..corners.size {
    piece = Segment { from: corners[index - 1], to: corners[index] }
    var along = 0.0
    while along < course(piece).length() {
      line.add(" {measure(piece.at(along / course(piece).length()), edit rng, worst)}")
      along += step * (1.0 + 0.5 * rng.float())
    }
  }

  "{line} {measure(corners[corners.size - 1], edit rng, worst)}\n"
}

// Two closely measured straight lines, which cross at 0,0 and reach 20 mm each way.
pub data Saltire { headings: [Vector; 2], text: Text }

// Half of them cross at less than 35 degrees, where the lines stay close for the longest.
pub fn Saltire.draw(worst: F64, edit rng: random.Rng) -> Saltire {
  (first, angle) = (rng.below(360), rng.between(20, if rng.chance(0.5) { 35 } else { 90 }))
  headings = [heading_of(first), heading_of(first + angle * (2 * rng.below(2) - 1))]
  var text = ""
  for heading in headings {
    ends = [heading.times(-20_000.0), heading.times(20_000.0)]
    text.add(close_line(if rng.chance(0.5) { ends } else { [ends[1], ends[0]] }, worst, edit rng))
  }

  Saltire { headings, text }
}

// The center lines, cut into pieces, in any order and direction.
pub fn Panel.survey(self, edit rng: random.Rng) -> Text {
  var lines = List<Text>()
  for id, strap in @straps {
    points = @points_to_measure(id, edit rng)
    var first = 0
    for last in 1..points.size {
      if last + 1 < points.size and rng.chance(0.6) { continue }
      var words = List<Text>()
      for point in points[first..=last] { words.push(measure(point, edit rng)) }
      if rng.chance(0.5) { words.reverse() }
      lines.push("width {strap.width}\nline {words.join(" ")}\n")
      first = last
    }
  }

  rng.shuffle(edit lines)
  lines.join("")
}

// The center lines, without any error.
pub fn Panel.exact_lines(self) -> Text {
  @straps
    .map(strap => {
      points = [strap.pieces[0].from] + strap.pieces.map(piece => piece.to)
      "width {strap.width}\nline {points.map(point => point.label()).join(" ")}\n"
    })
    .join("")
}

// A strap's corners, and often a point at a crossing, or within 2 mm of it.
fn Panel.points_to_measure(self, strap: Int, edit rng: random.Rng) -> List<Vector> {
  pieces = @straps[strap].pieces
  visits = @passes_of(strap).map(pass => @visit(pass))
  var points: List<Vector> = [pieces[0].from]
  for index, piece in pieces {
    for each in visits {
      if each.piece != index or not (1e-9 < each.fraction < 1.0 - 1e-9) { continue }
      if rng.chance(0.3) { continue }
      past = if rng.chance(0.3) { 0.0 } else { 2000.0 * (rng.float() - rng.float()) }
      points.push(piece.at(each.fraction + past / course(piece).length()))
    }

    points.push(piece.to)
  }

  points
}

test "the panels have plenty of crossings, of every kind" {
  var rng = random.new(1), visits = List<Visit>()
  for _ in 0..30 {
    visits.extend(Panel.draw(edit rng).crossings.map(each => each.visits[0]))
  }

  at_corners = visits.count(each => each.arms[0].dot(each.arms[1]) > -0.999)
  at_ends = visits.count(each => not (1e-9 < each.fraction < 1.0 - 1e-9)) - at_corners
  expect visits.size >= 120 and at_corners >= 3 and at_ends >= 3
}
