// Decides which overlaps to report, in a way that doesn't depend on the order of the lines. A miter
// is in the overlaps of the leg before it, so it can matter which way its strap was traced. If that
// went by the order of the lines, the strays are found with the strap turned to run a fixed way.
import parallel
import ./bands { Band }
import ./geometry { Segment, Vector, resolution }
import ./overlaps { Overlaps, Stray }
import ./overpasses { Overpass }
import ./pattern { Pattern }
import ./straps { Leg, Strap }
import ./weave { Weave }

// Returns the overlaps as they're drawn, and the strays to report.
pub fn sort_out(pattern: Pattern, bands: [Band], woven: Weave) -> (Overlaps, List<Stray>) {
  all = overpasses.list(pattern, woven)
  needs_turning = pattern.straps.map(strap => is_traced_backward(pattern, strap))
  if not needs_turning.has(true) {
    overlaps = Overlaps.of(pattern, bands, all)
    strays = copy overlaps.strays
    return (overlaps, strays)
  }

  (overlaps, found) = parallel.both_complete(
    () => Overlaps.of(pattern, bands, all),
    () => Overlaps.of(pattern, turned_bands(pattern, needs_turning), all).strays,
  )

  drawing = Drawing { legs: pattern.legs, overpasses: all, bands, overlaps }
  strays = drawing.describe(found)
  (overlaps, strays)
}

// A strap that's one line of mine runs as I gave it. In any other, the leftmost leg should run to
// the right, or else up.
fn is_traced_backward(pattern: Pattern, strap: Strap) -> Bool {
  legs = pattern.legs[strap.first_leg..=strap.last_leg]
  line = legs[0].line_number
  if legs.all(leg => leg.line_number == line) and not pattern.copy_lines.has(line) { return false }

  ends = legs.map(leg => ((leg.from.x, leg.from.y), (leg.to.x, leg.to.y)))
  (from, to) = ends.min_by(((a, b)) => (min(a, b), max(a, b))) else panic("a strap has legs")
  to < from
}

// The legs keep their numbers, but in a strap that's turned, each has the miter at its start.
fn turned_bands(pattern: Pattern, needs_turning: [Bool]) -> List<Band> {
  legs = pattern.legs.map(leg => {
    if not needs_turning[leg.strap] { return leg }
    Leg { ..leg, from: leg.to, to: leg.from, previous: leg.next, next: leg.previous }
  })

  Band.all_of(Pattern { ..pattern, legs })
}

// What the picture is made from.
type Drawing { legs: [Leg], overpasses: [Overpass], bands: [Band], overlaps: read Overlaps }

// Nearly always the picture has the same strays, and then they keep its order and its places.
fn Drawing.describe(self, found: [Stray]) -> List<Stray> {
  var own = Map.of(@overlaps.strays, stray => (stray.overlap, stray)), strays = List<Stray>()
  for stray in found {
    drawn = @as_drawn(stray)
    strays.push(own.swap_remove(drawn.overlap) else drawn)
  }

  strays.sorted_by(stray => stray.overlap else @overlaps.all.size)
}

// The picture may layer a stray along with a crossing, and then that decides which strap is on top.
fn Drawing.as_drawn(self, stray: Stray) -> Stray {
  (a, b) = (@leg_at(stray.upper, stray.at), @leg_at(stray.lower, stray.at))
  some(:layered(overlap, leader)) = @overlaps.contact(a, b)
    else return Stray { ..stray, overlap: none }

  follower = if leader == a { b } else { a }
  anchors = @overlaps.all[overlap].anchors
  nearest = anchors.min_by(anchor => @overpasses[anchor.overpass].at.distance(stray.at))
  if nearest is some(anchor) and @overpasses[anchor.overpass].top != anchor.leading {
    Stray { at: stray.at, upper: follower, lower: leader, overlap }
  } else {
    Stray { at: stray.at, upper: leader, lower: follower, overlap }
  }
}

// The picture draws the miter at a leg's start with the leg before.
fn Drawing.leg_at(self, leg: Int, place: Vector) -> Int {
  point = Segment { from: place, to: place }
  is_own = @bands[leg].outline.any(polygon => polygon.is_near(point, resolution))
  if not is_own and @legs[leg].previous is some(previous) { previous } else { leg }
}
