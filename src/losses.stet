// Counts what's inside a loss, and finds the ends that are loose there.
import ./geometry { Point, Segment }
import ./outline { Outline }
import ./pattern { Pattern }
import ./polygon { hairline }
import ./survey { Length }

// An end that's outside a loss is still loose if it's within this many of its widths.
const loose_widths = 2.0

// The length of center line.
pub fn length_inside(pattern: Pattern, outline: Outline) -> F64 {
  pattern.legs.sum(leg => {
    parts = outline.parts_inside(Segment { from: leg.from.vector(), to: leg.to.vector() })
    parts.sum(((start, end)) => (end - start) * leg.length())
  })
}

pub fn crossings_inside(pattern: Pattern, outline: Outline) -> Int {
  pattern.crossings.count(crossing => outline.contains(crossing.at))
}

// Returns where they are, from the top down, and then from the left.
pub fn loose_ends(pattern: Pattern, loss: Int, outline: Outline) -> List<Point> {
  claim every strap in pattern.straps {
    if not strap.is_closed and pattern.legs.get(strap.first_leg) is some(first) {
      is_listed_if_loose(result, first.from, first.width, outline)
    }
  }

  claim every strap in pattern.straps {
    if not strap.is_closed and pattern.legs.get(strap.last_leg) is some(last) {
      is_listed_if_loose(result, last.to, last.width, outline)
    }
  }

  claim every end in pattern.misjoins {
    (if end.loss == loss { result.has(end.at) })
      and is_listed_if_loose(result, end.at, end.width, outline)
  }

  ends = pattern.ends().filter(end => is_loose(end.at, end.width, outline))
  misjoined =
    pattern.misjoins.filter(end => end.loss == loss or is_loose(end.at, end.width, outline))
  (ends.map(end => end.at) + misjoined.map(end => end.at)).sorted_by(at => (-at.y, at.x))
}

fn is_loose(at: Point, width: Length, outline: Outline) -> Bool {
  outline.contains(at.vector())
    or outline.is_near(at.vector(), loose_widths * F64(width) + hairline)
}

spec fn is_listed_if_loose(listed: [Point], at: Point, width: Int, outline: Outline) -> Bool {
  if outline.contains(at.vector()) or outline.is_near(at.vector(), 2.0 * F64(width) + hairline) {
    listed.has(at)
  }
}
