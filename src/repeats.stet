// Fills each loss that has a `copy` line, by adding center lines after the survey's own. Snapping
// moves later points to earlier ones, so in that order it's the copy that gives way.
import ./courses { Piece }
import ./geometry { Coordinate, Point, Vector }
import ./network { shrink_limit }
import ./outline { Outline }
import ./pattern { Pattern }
import ./polygon { hairline }
import ./splices
import ./survey { Length, Line, Mistake, Repeat, Survey }

// Returns the pattern of the survey's lines and of all its copies.
pub fn rebuild(survey: Survey) -> Pattern {
  // A copy only adds. Whatever is traced begins with all of my lines, as I gave them.
  claim before Pattern.of(traced) { begins_with(traced, survey) }
  claim if succeeds {
    last Pattern.of(_) returned traced and identical(result, traced)
  }

  var whole = copy survey, pattern = Pattern.of(survey)
  for loss in survey.losses {
    repeat = loss.repeat else continue
    whole.lines.append(copied_lines(pattern, loss.outline, repeat, whole.lines.size))
    pattern = Pattern.of(whole) catch e { fail blame(repeat, e) }
  }

  pattern
}

spec fn begins_with(whole: Survey, mine: Survey) -> Bool {
  whole.snap == mine.snap
    and whole.lines.size >= mine.lines.size
    and every index, line in mine.lines { whole.lines[index] == line }
}

// The lines were accepted without this copy, so the mistake is the copy's, wherever it was found.
fn blame(repeat: Repeat, mistake: Mistake) -> Mistake {
  if mistake.line_number == repeat.line_number { return mistake }
  message = "this copy clashes with line {mistake.line_number}: {mistake.message}"
  Mistake { line_number: repeat.line_number, message }
}

// `position` is where the first of them will be in the survey.
fn copied_lines(mine: Pattern, outline: Outline, repeat: Repeat, position: Size) -> List<Line> {
  laid = courses.lay(mine, repeat)
  snap = F64(mine.snap)
  pieces = splices.join(laid.flat_map(course => course.pieces_inside(outline)), mine.ends(), snap)
    .filter(piece => piece.is_spliced() or not is_sliver(piece, outline))

  var lines = List<Line>()
  for of_course in pieces.chunks_by(piece => piece.course.strap) {
    lines.append(linked_lines(of_course, snap, repeat.line_number, position + lines.size))
  }

  lines
}

// Returns the lines of one course's pieces, each with the one that it leads to. Where the outline
// only clips a corner, snapping may join two pieces again, so those count as leading on.
fn linked_lines(pieces: [Piece], snap: F64, line_number: Int, position: Int) -> List<Line> {
  var lines = List<Line>()
  for index, piece in pieces {
    for line in lines_of(piece, snap, line_number) {
      lines.push(Line { ..line, leads_to: position + lines.size + 1 })
    }

    is_last = index + 1 == pieces.size
    resumes = if is_last { pieces[0].start + piece.course.length } else { pieces[index + 1].start }
    edit leads_to = lines[lines.size - 1].leads_to
    if is_last {
      leads_to = if piece.course.is_closed { position } else { none }
    }

    if not piece.stays_by_end(resumes, shrink_limit * snap) { leads_to = none }
  }

  lines
}

// Whether it stays within half its own width of the outline.
fn is_sliver(piece: Piece, outline: Outline) -> Bool {
  piece.runs().all(run => outline.stays_near(run.segment, F64(run.width) / 2.0 + hairline))
}

// Returns a line for each width that the piece has in turn.
fn lines_of(piece: Piece, snap: F64, line_number: Int) -> List<Line> {
  points = piece.waypoints(snap)
  var lines = List<Line>()
  for index in 1..points.size {
    (from, to) = (points[index - 1], points[index])
    width = main_width(piece, from.along, to.along)
    if lines.last()?.width != width {
      lines.push(Line { points: [rounded(from.at, line_number)], width, line_number })
    }

    lines[lines.size - 1].points.push(rounded(to.at, line_number))
  }

  lines
}

// The width may have changed at a point that was dropped, so the longest run decides.
fn main_width(piece: Piece, start: F64, end: F64) -> Length {
  piece.course.between(start, end).max_by(run => run.end - run.start)?.width
    else panic("a piece's points are apart")
}

fn rounded(place: Vector, line_number: Int) -> Point {
  if place.x.round().to_int() is some(x)
      and place.y.round().to_int() is some(y)
      and Coordinate.of(x) is some(across)
      and Coordinate.of(y) is some(up) {
    return Point { x: across, y: up }
  }

  message = "{place.label()} isn't two numbers from -500000 to 500000 mm"
  fail Mistake { line_number, message }
}
