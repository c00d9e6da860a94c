// Counts what's inside a loss, and finds the ends that are loose there.
import ./geometry { Point, Segment }
import ./outline { Outline }
import ./pattern { Pattern, StrapEnd }
import ./polygon { hairline }

// An end that's outside a loss is still loose if it's within this many of its widths.
const loose_widths = 2.0

// The length of center line.
pub fn length_inside(pattern: Pattern, outline: Outline) -> F64 {
  pattern.legs.sum(leg => {
    parts = outline.parts_inside(Segment { from: leg.from.vector(), to: leg.to.vector() })
    parts.sum(((start, end)) => (end - start) * leg.length())
  })
}

pub fn crossings_inside(pattern: Pattern, outline: Outline) -> Int {
  pattern.crossings.count(crossing => outline.contains(crossing.at))
}

// Returns them from the top down, and then from the left.
pub fn loose_ends(pattern: Pattern, outline: Outline) -> List<StrapEnd> {
  claim every strap in pattern.straps {
    if not strap.is_closed and pattern.legs.get(strap.first_leg) is some(first) {
      is_listed_if_loose(result, first.from, first.width, outline)
    }
  }

  claim every strap in pattern.straps {
    if not strap.is_closed and pattern.legs.get(strap.last_leg) is some(last) {
      is_listed_if_loose(result, last.to, last.width, outline)
    }
  }

  pattern.ends().filter(end => is_loose(end, outline)).sorted_by(end => (-end.at.y, end.at.x))
}

fn is_loose(end: StrapEnd, outline: Outline) -> Bool {
  outline.contains(end.at.vector())
    or outline.is_near(end.at.vector(), loose_widths * F64(end.width) + hairline)
}

spec fn is_listed_if_loose(listed: [StrapEnd], at: Point, width: Int, outline: Outline) -> Bool {
  if outline.contains(at.vector()) or outline.is_near(at.vector(), 2.0 * F64(width) + hairline) {
    any end in listed { end.at == at }
  }
}
