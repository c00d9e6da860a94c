// Strings my lines together where just two of their ends meet, before anything has been snapped.
import ./geometry { Point, Vector }
import ./joints { Joints, LineEnd }
import ./survey { Length, Survey }

// A line's position in the survey, and a point's position in that line.
pub type Spot = (Int, Int)

pub data Stop { spot: Spot, at: Point, width: Length, along: F64, begins_line: Bool }

// Where two lines are joined, each has a stop. On a closed chain, the stops' numbers go on round
// once more in both directions.
pub type Chain { stops: List<Stop> = [], perimeter: F64? = none }

pub fn Chain.size(self) -> Size { @stops.size }

pub fn Chain.has(self, at: Int) -> Bool {
  if @perimeter is none { 0 <= at < @stops.size } else { -@stops.size <= at < 2 * @stops.size }
}

pub fn Chain.stop(self, at: Int) -> Stop { @stops[at.floor_mod(@stops.size)] }

pub fn Chain.place(self, at: Int) -> Vector { @stop(at).at.vector() }

fn Chain.along(self, at: Int) -> F64 {
  if @perimeter is some(perimeter) {
    @stop(at).along + perimeter * F64(at.floor_div(@stops.size))
  } else {
    @stops[at].along
  }
}

pub fn Chain.is_joint_before(self, at: Int) -> Bool {
  @has(at - 1) and @has(at) and @stop(at).begins_line
}

// Returns the first stop that's at least `distance` along the chain, going by `step`.
pub fn Chain.first_beyond(self, origin: Int, step: Int, distance: F64) -> Int? {
  var short = 0, long = 1
  while @is_within(origin, step * long, distance) { (short, long) = (long, 2 * long) }
  while long - short > 1 {
    middle = (short + long) / 2
    if @is_within(origin, step * middle, distance) { short = middle } else { long = middle }
  }

  if @has(origin + step * long) { origin + step * long } else { none }
}

// Whether there's a stop at this offset, and it's less than `distance` along the chain.
pub fn Chain.is_within(self, origin: Int, offset: Int, distance: F64) -> Bool {
  @has(origin + offset) and (@along(origin + offset) - @along(origin)).abs() < distance
}

// Copied lines are in no chain.
pub fn follow(survey: Survey, joints: Joints) -> List<Chain> {
  copies = survey.copies()
  is_copied = survey.lines.map(line => copies.has(line.line_number))
  var is_done = copy is_copied, found = List<Chain>()

  // Open chains go first, each from one of its ends, so that all that's left is closed.
  for wants_open in [true, false] {
    for line in 0..survey.lines.size {
      for first in LineEnd.both(line) {
        goes_on = joints.partner(first) is some(partner) and not is_copied[partner.line]
        if is_done[line] or goes_on == wants_open { continue }
        var chain = Chain {}, next: LineEnd? = first
        while next is some(end) and not is_done[end.line] {
          is_done[end.line] = true
          chain.add_line(survey, end)
          next = joints.partner(end.other())
        }

        if not wants_open { chain.perimeter = chain.along_to(chain.stops[0].at) }
        found.push(chain)
      }
    }
  }

  found
}

fn Chain.add_line(edit self, survey: Survey, from: LineEnd) {
  line = survey.lines[from.line]
  for count in 0..line.points.size {
    index = if from.is_last { line.points.size - 1 - count } else { count }
    at = line.points[index]
    along = @along_to(at)
    @stops.push(Stop {
      spot: (from.line, index),
      at,
      width: line.width,
      along,
      begins_line: count == 0,
    })
  }
}

// How far along the chain this point would be, if it came next.
fn Chain.along_to(self, point: Point) -> F64 {
  last = @stops.last() else return 0.0
  last.along + last.at.distance(point)
}
