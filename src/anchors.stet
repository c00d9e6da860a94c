// A tight rope is one overlap, with any number of crossings. Each two of its legs only need those
// that could be the nearest to a place that they share, or could put a seam there. Where a strap
// overlaps itself, which side of a crossing leads also depends on the two legs.
part of scene

// It's as quick to weigh this many anchors as to choose among them.
const few_anchors = 2

// Two layered legs, and a rectangle that holds all that their bands share.
data Patch { leader: Int, follower: Int, bounds: Bounds }

pub data LocalAnchors {
  of_pair: Map<(Int, Int), List<Anchor>> = Map(),  // for a leader and a follower
  swapped: Set<Int> = Set(),                       // the legs for which an anchor has changed sides
}

// Most pairs just have the anchors of their overlap.
fn Scene.anchors_of(self, overlap: Int, leader: Int, follower: Int) -> [Anchor] {
  @local_anchors.of_pair.get((leader, follower)) else @overlaps.all[overlap].anchors
}

// Returns the anchors that each pair needs, in the overlaps that have many.
fn Scene.find_near_anchors(self) -> Map<(Int, Int), List<Anchor>> {
  var patches_of = Map<Int, List<Patch>>()
  @overlaps.for_each_layered((overlap, leader, follower) => {
    if @overlaps.all[overlap].anchors.size <= few_anchors { return }
    bounds = @bands[leader].bounds().shared_with(@bands[follower].bounds())
    patches_of.get_or_insert(overlap, []).push(Patch { leader, follower, bounds })
  })

  var local = Map<(Int, Int), List<Anchor>>()
  for overlap, patches in patches_of {
    along_strap = patches.sorted_by(patch => (patch.leader, patch.follower))
    @share_out(@overlaps.all[overlap].anchors, along_strap, edit local)
  }

  local
}

// Keeps the anchors that any of the patches needs, and then does the same for each half of them.
fn Scene.share_out(
  self,
  anchors: [Anchor],
  patches: [Patch],
  edit local: Map<(Int, Int), List<Anchor>>,
) {
  var bounds = Bounds.empty()
  for patch in patches { bounds = bounds.joined_with(patch.bounds) }
  needed = @needed_in(bounds, anchors)
  if needed.size <= few_anchors or patches.size == 1 {
    for patch in patches { local[(patch.leader, patch.follower)] = needed }
    return
  }

  @share_out(needed, patches[..patches.size / 2], edit local)
  @share_out(needed, patches[patches.size / 2..], edit local)
}

// A crossing neither wins nor makes a seam where another is nearer by more than a border. Such
// places form a convex area, so it's enough to try the corners.
fn Scene.needed_in(self, bounds: Bounds, anchors: [Anchor]) -> List<Anchor> {
  corners = bounds.corners()
  places = anchors
    .filter(anchor => @is_hidden_by_lids(anchor.overpass))
    .map(anchor => @overpasses[anchor.overpass].at)
  rivals = corners.filter_map(corner => places.min_by(place => place.distance(corner)))
  anchors.filter(anchor => {
    at = @overpasses[anchor.overpass].at

    // One that a lid doesn't hide may win where all the nearer ones are hidden.
    not @is_hidden_by_lids(anchor.overpass) or not rivals.any(rival => {
      corners.all(corner => corner.distance(rival) + @border + resolution < corner.distance(at))
    })
  })
}

// Where a strap overlaps itself, gives each pair the anchors as they hold for it.
fn Scene.orient_anchors(edit self, pattern: Pattern) {
  var changed = List<((Int, Int), List<Anchor>)>(), swapped = Set<Int>()
  @overlaps.for_each_layered((overlap, leader, follower) => {
    (a, b) = (pattern.legs[leader], pattern.legs[follower])
    if a.strap != b.strap { return }

    anchors = @anchors_of(overlap, leader, follower)
    (ring, is_twisted) = (as_ring(pattern, a.strap), @overlaps.twisted.has(overlap))
    own = anchors.map(anchor => @oriented(anchor, ring, (a, b), is_twisted))
    if own.map(anchor => anchor.leading) != anchors.map(anchor => anchor.leading) {
      swapped.extend([leader, follower])
    }

    if own != anchors { changed.push(((leader, follower), own)) }
  })

  for (pair, own) in take changed { @local_anchors.of_pair[pair] = own }
  @local_anchors.swapped = swapped
}

// A ring may have a break, so the way along a strap may also go straight from one end to the other.
fn as_ring(pattern: Pattern, id: Int) -> Strap {
  strap = pattern.straps[id]
  across = pattern.legs[strap.last_leg].to.distance(pattern.legs[strap.first_leg].from)
  Strap { ..strap, length: strap.length + across, is_closed: true }
}

// An overlap carries a crossing's sides along the strap, and may bring them back the other way
// round. So two legs swap them if that's the shorter way, and they're on the crossing's own runs.
// A twisted overlap has to swap them somewhere, so there the shorter way always decides.
fn Scene.oriented(self, anchor: Anchor, ring: Strap, legs: (Leg, Leg), is_twisted: Bool) -> Anchor {
  overpass = @overpasses[anchor.overpass]
  as_is = Way.of(ring, overpass, anchor.leading, legs)
  swapped = Way.of(ring, overpass, anchor.leading.other(), legs)
  if swapped.length + resolution < as_is.length and (is_twisted or swapped.is_direct) {
    Anchor { ..anchor, leading: anchor.leading.other(), is_roundabout: not swapped.is_direct }
  } else {
    Anchor { ..anchor, is_roundabout: not as_is.is_direct }
  }
}

// The two stretches of strap that lead from a crossing's passages to a leader and a follower.
data Way { length: F64, is_direct: Bool }

// A leg is on a run from a crossing if the strap gets there in this many times the distance.
const longest_detour = 2.0

fn Way.of(ring: Strap, overpass: Overpass, leading: Side, legs: (Leg, Leg)) -> Way {
  var way = Way { length: 0.0, is_direct: true }
  for (leg, side) in [(legs.0, leading), (legs.1, leading.other())] {
    length = overlaps.way_to(ring, leg, overpass.passage(side))
    distance = Segment { from: leg.from.vector(), to: leg.to.vector() }.distance(overpass.at)
    way.length += length
    if length > longest_detour * distance + resolution { way.is_direct = false }
  }

  way
}
