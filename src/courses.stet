// My straps as a copy lays them down, and the pieces of them that fall inside a loss.
import ./geometry { Segment, Vector }
import ./outline { Outline }
import ./pattern { Pattern }
import ./polygon { hairline }
import ./survey { Length, Repeat }

// A straight part of a course, which goes from `start` to `end` along it.
pub data Run { segment: Segment, heading: Vector, width: Length, start: F64, end: F64 }

// A whole strap. Along one that's closed, distances go on round in both directions.
pub data Course { strap: Int, runs: List<Run>, length: F64, is_closed: Bool }

// A piece's end moves off its course by `distance`, to an end of mine.
pub data Splice { to: Vector, distance: F64 }

// A part of a course. Only a loop, which is a whole closed course, has no ends.
pub data Piece {
  course: read Course,
  start: F64,
  end: F64,
  is_loop: Bool = false,
  start_splice: Splice? = none,
  end_splice: Splice? = none,
}

pub fn lay(pattern: Pattern, repeat: Repeat) -> List<Course> {
  List.filled_by(pattern.straps.size, id => {
    strap = pattern.straps[id]
    runs = pattern.legs[strap.first_leg..=strap.last_leg].map(leg => Run {
      segment: Segment {
        from: place(repeat, leg.from.vector()),
        to: place(repeat, leg.to.vector()),
      },
      heading: turn(repeat, leg.heading),
      width: leg.width,
      start: leg.start,
      end: leg.start + leg.length(),
    })

    Course { strap: id, runs, length: strap.length, is_closed: strap.is_closed }
  })
}

fn place(repeat: Repeat, source: Vector) -> Vector {
  repeat.onto.at.plus(turn(repeat, source.minus(repeat.from.at)))
}

fn turn(repeat: Repeat, direction: Vector) -> Vector {
  (ahead, aside) = (repeat.from.heading.dot(direction), repeat.from.heading.cross(direction))
  onward = repeat.onto.heading
  onward.times(ahead).plus(onward.left().times(if repeat.is_mirrored { -aside } else { aside }))
}

pub fn Course.pieces_inside(self, outline: Outline) -> List<Piece> {
  var pieces = List<Piece>()
  for run in @runs {
    for (enters, leaves) in outline.parts_inside(run.segment) {
      (start, end) = (run.along(enters), run.along(leaves))
      if edit pieces.last() is some(last)
          and last.end + hairline > start
          and outline.contains(run.segment.at(enters)) {
        last.end = end
      } else {
        pieces.push(Piece { course: self, start, end })
      }
    }
  }

  // A closed course may begin in the middle of a piece.
  if @is_closed
      and pieces.first() is some(first)
      and first.start < hairline
      and pieces[pieces.size - 1].end + hairline > @length
      and outline.contains(@runs[0].segment.from) {
    if pieces.size == 1 { return [Piece { ..first, is_loop: true }] }
    pieces[pieces.size - 1].end += pieces[0].end
    pieces.remove(0)
  }

  pieces
}

// How far along the course the place is that's this fraction of the way along the run.
pub fn Run.along(self, fraction: F64) -> F64 { @start + fraction * (@end - @start) }

// Returns what there is of the course between two distances along it.
pub fn Course.between(self, start: F64, end: F64) -> List<Run> {
  var found = List<Run>()
  for round in @round_at(start)..=@round_at(end) {
    offset = F64(round) * @length
    for run in @runs[@runs.partition_point(each => each.end + offset <= start)..] {
      (first, size) = (run.start + offset, run.end - run.start)
      if first >= end { break }
      (from, to) = (max(first, start), min(first + size, end))
      segment = run.segment.part((from - first) / size, (to - first) / size)
      if to - from >= hairline { found.push(Run { ..run, segment, start: from, end: to }) }
    }
  }

  found
}

// How many times a closed course has been gone round, at this distance along it.
fn Course.round_at(self, along: F64) -> Int {
  if not @is_closed { return 0 }
  (along / @length).floor().to_int() else panic("a strap has a length")
}

pub fn Piece.runs(self) -> List<Run> { @course.between(@start, @end) }

pub fn Piece.is_spliced(self) -> Bool { @start_splice is not none or @end_splice is not none }

// Whether the course stays within `reach` of the piece's end, until it's this far along.
pub fn Piece.stays_by_end(self, until: F64, reach: F64) -> Bool {
  gap = @course.between(@end, until)
  gap.all(run => run.segment.to.distance(gap[0].segment.from) <= reach)
}

// A point of a piece, and how far along its course that is.
pub data Waypoint { at: Vector, along: F64 }

// Returns the points that the piece is drawn through.
pub fn Piece.waypoints(self, snap: F64) -> List<Waypoint> {
  runs = @runs()
  (low, high) = (@start + margin(@start_splice, snap), @end - margin(@end_splice, snap))
  corners = runs[1..]
    .map(run => Waypoint { at: run.segment.from, along: run.start })
    .filter(point => @is_loop or low < point.along < high)
  first = Waypoint { at: @start_splice?.to else runs[0].segment.from, along: @start }
  last = Waypoint { at: @end_splice?.to else runs[runs.size - 1].segment.to, along: @end }
  [first] + corners + [last]
}

// Points this near an end are dropped. They could leave a spike, or a line that's too short.
fn margin(splice: Splice?, snap: F64) -> F64 {
  if splice is some(made) { max(2.0 * made.distance + hairline, snap) } else { snap }
}

// Whether joining has shortened it to nothing, or dropped its other end.
pub fn Piece.is_spent(self, snap: F64) -> Bool {
  match (@start_splice, @end_splice) {
    (none, none) => false
    (some(_), some(_)) => @end - @start < 1.0
    (some(only), none) | (none, some(only)) => @end - @start <= margin(only, snap)
  }
}
