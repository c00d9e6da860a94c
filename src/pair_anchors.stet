// Keeps a crossing the right way round where a strap overlaps itself, as in a rope ring. An overlap
// carries a crossing's sides along the strap, and may bring them back swapped. So which side leads
// is decided again for each two legs, by the way along the strap from the crossing to them.
import ./geometry { Segment, resolution }
import ./near_anchors { NearAnchors }
import ./overlaps { Anchor, Overlaps, Pair, way_to }
import ./overpasses { Overpass }
import ./pattern { Pattern, Side }
import ./straps { Leg, Strap }

// An anchor as it holds for one leader and one follower. It's roundabout if the strap goes a long
// way round to reach either of them, so that they aren't the overpass's own two runs.
pub data PairAnchor { overpass: Int, leading: Side, is_roundabout: Bool = false }

fn unturned(anchor: Anchor) -> PairAnchor {
  PairAnchor { overpass: anchor.overpass, leading: anchor.leading }
}

pub type PairAnchors {
  of_overlap: List<List<PairAnchor>>,
  of_pair: Map<(Int, Int), List<PairAnchor>>,  // for a leader and a follower, if theirs differ
  pub readonly swapped: Set<Int>,              // the legs for which an anchor has changed sides
}

pub fn PairAnchors.get(self, pair: Pair) -> [PairAnchor] {
  @of_pair.get((pair.leader, pair.follower)) else @of_overlap[pair.overlap]
}

// Only the near anchors are turned, or a ring would take time for each crossing at each pair.
pub fn PairAnchors.of(
  pattern: Pattern,
  overpasses: [Overpass],
  overlaps: Overlaps,
  near: NearAnchors,
) -> PairAnchors {
  var of_pair = Map<(Int, Int), List<PairAnchor>>(), swapped = Set<Int>()
  for legs, anchors in near { of_pair[legs] = anchors.map(unturned) }

  overlaps.for_each_pair(pair => {
    (overlap, leader, follower) = (pair.overlap, pair.leader, pair.follower)
    (a, b) = (pattern.legs[leader], pattern.legs[follower])
    if a.strap != b.strap { return }

    anchors: [Anchor] = near.get((leader, follower)) else overlaps.all[overlap].anchors
    (ring, is_twisted) = (as_ring(pattern, a.strap), overlaps.twisted.has(overlap))
    own = anchors.map(
      anchor => turned(anchor, overpasses[anchor.overpass], ring, (a, b), is_twisted)
    )
    if own.map(anchor => anchor.leading) != anchors.map(anchor => anchor.leading) {
      swapped.extend([leader, follower])
    }

    if own != anchors.map(unturned) { of_pair[(leader, follower)] = own }
  })

  of_overlap = overlaps.all.map(overlap => overlap.anchors.map(unturned))
  PairAnchors { of_overlap, of_pair, swapped }
}

// A ring may have a break, so the way along a strap may also go straight from one end to the other.
fn as_ring(pattern: Pattern, id: Int) -> Strap {
  strap = pattern.straps[id]
  across = pattern.legs[strap.last_leg].to.distance(pattern.legs[strap.first_leg].from)
  Strap { ..strap, length: strap.length + across, is_closed: true }
}

// Two legs swap the sides if that's the shorter way, and they're on the overpass's own runs. A
// twisted overlap has to swap them somewhere, so there the shorter way always decides.
fn turned(
  anchor: Anchor,
  overpass: Overpass,
  ring: Strap,
  legs: (Leg, Leg),
  is_twisted: Bool,
) -> PairAnchor {
  as_is = Way.of(ring, overpass, anchor.leading, legs)
  swapped = Way.of(ring, overpass, anchor.leading.other(), legs)
  swaps = swapped.length + resolution < as_is.length and (is_twisted or swapped.is_direct)
  way = if swaps { swapped } else { as_is }
  PairAnchor { overpass: anchor.overpass, leading: way.leading, is_roundabout: not way.is_direct }
}

// The two stretches of strap that go from an overpass to a leader, by the side `leading`, and to a
// follower by the other.
data Way { leading: Side, length: F64, is_direct: Bool }

// A leg is on a run from an overpass if the strap gets there in this many times the distance.
const longest_detour = 2.0

fn Way.of(ring: Strap, overpass: Overpass, leading: Side, legs: (Leg, Leg)) -> Way {
  var way = Way { leading, length: 0.0, is_direct: true }
  for (leg, side) in [(legs.0, leading), (legs.1, leading.other())] {
    length = way_to(ring, leg, overpass.passage(side))
    distance = Segment { from: leg.from.vector(), to: leg.to.vector() }.distance(overpass.at)
    way.length += length
    if length > longest_detour * distance + resolution { way.is_direct = false }
  }

  way
}
