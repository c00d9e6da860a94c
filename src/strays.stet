// Finds the overlaps to report, in a way that doesn't depend on the order of the lines. A miter is
// in the overlaps of the leg before it, so it can matter which way its strap was traced. If that
// went by the order of the lines, the strays are found with the strap turned to run a fixed way.
import parallel
import ./bands { Band }
import ./geometry { Segment, Vector, resolution }
import ./overlaps { Overlaps, Pair }
import ./overpasses { Overpass }
import ./pattern { Pattern }
import ./polygon { intersections }
import ./straps { Leg, Strap }
import ./weave { Weave }

// A place where two legs overlap by more than a border, with no crossing to put them in order.
pub data Stray { at: Vector, upper: Int, lower: Int }

// Returns the overlaps as they're drawn, and the strays. Both come from here so that a second
// search can run beside the first, or be left out if no strap is turned.
pub fn sort_out(pattern: Pattern, bands: [Band], woven: Weave) -> (Overlaps, List<Stray>) {
  all = overpasses.list(pattern, woven)
  needs_turning = pattern.straps.map(strap => is_traced_backward(pattern, strap))
  if not needs_turning.has(true) {
    overlaps = Overlaps.of(pattern, bands, all)
    strays = find(overlaps, bands)
    return (overlaps, strays)
  }

  (overlaps, found) = parallel.both_complete(
    () => Overlaps.of(pattern, bands, all),
    () => {
      turned = turned_bands(pattern, needs_turning)
      find(Overlaps.of(pattern, turned, all), turned)
    },
  )

  strays = Drawing { legs: pattern.legs, overpasses: all, bands, overlaps }.describe(found)
  (overlaps, strays)
}

// An overlap has one stray at most.
fn find(overlaps: Overlaps, bands: [Band]) -> List<Stray> {
  pairs = unanchored_pairs(overlaps)
  parallel
    .filled_by(pairs.size, at => stray_among(pairs.value_at(at), bands))
    .filter_map(stray => stray)
}

// Returns the pairs of each overlap that has no anchor.
fn unanchored_pairs(overlaps: Overlaps) -> Map<Int, List<Pair>> {
  var pairs = Map<Int, List<Pair>>()
  if not overlaps.all.any(overlap => overlap.anchors.is_empty()) { return pairs }
  overlaps.for_each_pair(pair => {
    if overlaps.all[pair.overlap].anchors.is_empty() {
      pairs.get_or_insert(pair.overlap, []).push(pair)
    }
  })

  pairs
}

// Either band may reach the other's face, though a point only does so one way round.
fn stray_among(pairs: [Pair], bands: [Band]) -> Stray? {
  for is_upper_face in [false, true] {
    for pair in pairs {
      (upper, lower) = (pair.leader, pair.follower)
      (reaching, reached) = if is_upper_face { (lower, upper) } else { (upper, lower) }
      shared = intersections(bands[reaching].outline, bands[reached].face)
      if shared.first() is some(part) { return Stray { at: part.middle(), upper, lower } }
    }
  }

  none
}

// Whether the strap has to be turned, so that its leftmost leg runs to the right, or else up.
fn is_traced_backward(pattern: Pattern, strap: Strap) -> Bool {
  // A strap that's one line of mine is traced as I gave it, in any order of the lines, so its way
  // is fixed already. A copy's lines only look like one, since they share a line number.
  legs = pattern.legs[strap.first_leg..=strap.last_leg]
  line = legs[0].line_number
  if legs.all(leg => leg.line_number == line) and not pattern.copy_lines.has(line) { return false }

  ends = legs.map(leg => ((leg.from.x, leg.from.y), (leg.to.x, leg.to.y)))
  (from, to) = ends.min_by(((a, b)) => (min(a, b), max(a, b))) else panic("a strap has legs")
  to < from
}

// The legs keep their numbers, but in a strap that's turned, each has the miter at its start.
fn turned_bands(pattern: Pattern, needs_turning: [Bool]) -> List<Band> {
  legs = pattern.legs.map(leg => {
    if not needs_turning[leg.strap] { return leg }
    Leg { ..leg, from: leg.to, to: leg.from, previous: leg.next, next: leg.previous }
  })

  Band.all_of(Pattern { ..pattern, legs })
}

// What the picture is made from.
type Drawing { legs: [Leg], overpasses: [Overpass], bands: [Band], overlaps: read Overlaps }

// Tells of each stray as the picture has it, in the order of the picture's overlaps. Nearly always
// it's in one that has no anchor, and the first stray there is named by that overlap's own place.
fn Drawing.describe(self, found: [Stray]) -> List<Stray> {
  var unnamed = unanchored_pairs(@overlaps), layered = List<(Int, Stray)>(), merged = List<Stray>()
  for stray in found {
    (a, b) = (@leg_at(stray.upper, stray.at), @leg_at(stray.lower, stray.at))
    if @overlaps.pair(a, b) is some(pair) {
      pairs = unnamed.swap_remove(pair.overlap) else []
      layered.push((pair.overlap, stray_among(pairs, @bands) else @stacked(pair, stray.at)))
    } else {
      merged.push(stray)
    }
  }

  layered.sorted_by(entry => entry.0).map(entry => entry.1) + merged
}

// The picture may layer a stray along with a crossing, and then that decides which strap is on top.
fn Drawing.stacked(self, pair: Pair, at: Vector) -> Stray {
  anchors = @overlaps.all[pair.overlap].anchors
  nearest = anchors.min_by(anchor => @overpasses[anchor.overpass].at.distance(at))
    else return Stray { at, upper: pair.leader, lower: pair.follower }
  (upper, lower) = pair.stacked_by(@overpasses[nearest.overpass], nearest.leading)
  Stray { at, upper, lower }
}

// The picture draws the miter at a leg's start with the leg before.
fn Drawing.leg_at(self, leg: Int, place: Vector) -> Int {
  point = Segment { from: place, to: place }
  is_own = @bands[leg].outline.any(polygon => polygon.is_near(point, resolution))
  if not is_own and @legs[leg].previous is some(previous) { previous } else { leg }
}
