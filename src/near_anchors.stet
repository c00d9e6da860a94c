// Keeps a tight rope quick to draw. It's one overlap, with any number of crossings, but each two of
// its legs only need those that could be the nearest to a place that they share, or could put a
// seam there. Leaving out the rest makes no difference to the picture.
import ./bands { Band }
import ./bounds { Bounds }
import ./geometry { resolution }
import ./lids { Lids }
import ./overlaps { Anchor, Overlaps }
import ./overpasses { Overpass }

// It's as quick to weigh this many anchors as to choose among them.
const few_anchors = 2

// The anchors that a leader and a follower need. A pair that isn't here needs all of its overlap's.
pub type NearAnchors = Map<(Int, Int), List<Anchor>>

// Two layered legs, and a rectangle that holds all that their bands share.
data Patch { leader: Int, follower: Int, bounds: Bounds }

// What decides whether an anchor is needed.
type Search { overpasses: [Overpass], lids: read Lids, border: F64 }

pub fn find(
  overpasses: [Overpass],
  bands: [Band],
  overlaps: Overlaps,
  lids: Lids,
  border: F64,
) -> NearAnchors {
  var patches_of = Map<Int, List<Patch>>()
  overlaps.for_each_pair(pair => {
    if overlaps.all[pair.overlap].anchors.size <= few_anchors { return }
    (leader, follower) = (pair.leader, pair.follower)
    bounds = bands[leader].bounds().shared_with(bands[follower].bounds())
    patches_of.get_or_insert(pair.overlap, []).push(Patch { leader, follower, bounds })
  })

  search = Search { overpasses, lids, border }
  var near: NearAnchors = Map()
  for overlap, patches in patches_of {
    along_strap = patches.sorted_by(patch => (patch.leader, patch.follower))
    search.share_out(overlaps.all[overlap].anchors, along_strap, edit near)
  }

  near
}

// Keeps the anchors that any of the patches needs, and then does the same for each half of them.
fn Search.share_out(self, anchors: [Anchor], patches: [Patch], edit near: NearAnchors) {
  var bounds = Bounds.empty()
  for patch in patches { bounds = bounds.joined_with(patch.bounds) }
  needed = @needed_in(bounds, anchors)
  if needed.size <= few_anchors or patches.size == 1 {
    for patch in patches { near[(patch.leader, patch.follower)] = needed }
    return
  }

  @share_out(needed, patches[..patches.size / 2], edit near)
  @share_out(needed, patches[patches.size / 2..], edit near)
}

// A crossing neither wins nor makes a seam where another is nearer by more than a border. Such
// places form a convex area, so it's enough to try the corners.
fn Search.needed_in(self, bounds: Bounds, anchors: [Anchor]) -> List<Anchor> {
  corners = bounds.corners()
  places = anchors
    .filter(anchor => @lids.hides(anchor.overpass))
    .map(anchor => @overpasses[anchor.overpass].at)
  rivals = corners.filter_map(corner => places.min_by(place => place.distance(corner)))
  anchors.filter(anchor => {
    at = @overpasses[anchor.overpass].at

    // One that a lid doesn't hide may win where all the nearer ones are hidden.
    not @lids.hides(anchor.overpass) or not rivals.any(rival => {
      corners.all(corner => corner.distance(rival) + @border + resolution < corner.distance(at))
    })
  })
}
