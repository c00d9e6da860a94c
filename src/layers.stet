// Decides which of the bands that cover a place is on top. Each two that are layered bid for one of
// them, once for each of their anchors, and the nearest overpass's bid wins. So each crossing shows
// its own upper strap, however crowded the bands are.
import ./bands { Band }
import ./covers { Cover }
import ./geometry { Vector }
import ./lids { Lids }
import ./near_anchors
import ./overlaps { Overlaps }
import ./overpasses { Overpass }
import ./pair_anchors { PairAnchors }
import ./pattern { Pattern }

pub data Layers { overpasses: List<Overpass>, overlaps: Overlaps, lids: Lids, anchors: PairAnchors }

// A lid can hide the nearest crossing, so the lids decide which anchors are needed. Those are then
// turned for each pair of legs.
pub fn Layers.of(
  pattern: Pattern,
  bands: [Band],
  take overpasses: List<Overpass>,
  take overlaps: Overlaps,
) -> Layers {
  lids = Lids.of(overpasses, bands, overlaps)
  near = near_anchors.find(overpasses, bands, overlaps, lids, F64(pattern.border))
  anchors = PairAnchors.of(pattern, overpasses, overlaps, near)
  Layers { overpasses, overlaps, lids, anchors }
}

pub inline fn Layers.are_layered(self, a: Int, b: Int) -> Bool { @overlaps.are_layered(a, b) }

// A bid to put one leg over another. An overlap with no anchor bids from infinitely far away.
pub data Bid {
  distance: F64,
  overpass: Int? = none,
  at: Vector,
  upper: Int,
  lower: Int,
  is_own: Bool = false,  // whether `upper` itself goes through the overpass
  is_roundabout: Bool = false,
}

pub fn Bid.beats(self, other: Bid) -> Bool { @rank() < other.rank() }

// The lowest rank wins.
inline fn Bid.rank(self) -> (F64, Int, Bool, Bool, Int) {
  (
    @distance,         // The nearest overpass decides,
    @overpass else 0,  // or the first of those that are as near. Several pairs may bid for it.
    not @is_own,       // If a strap is folded over itself, the fold that goes through it shows.
    @is_roundabout,    // In a ring, its own runs beat a pair that has come the long way round.
    @upper,            // This only keeps the order of the covers from making a difference.
  )
}

// Visits the bids that have a say. Which those are depends on the covers, and not on the place.
pub fn Layers.for_each_bid(self, covers: [Cover], place: Vector, visit: fn(Bid)) {
  var is_decided = false
  if covers.size > 2 and not @lids.is_empty() {
    @for_all_bids(covers, place, bid => {
      if @is_buried(bid, covers) { return }
      is_decided = true
      visit(bid)
    })
  }

  // In a ring of straps that each end under the next, every bid is buried, so they all count.
  if not is_decided { @for_all_bids(covers, place, visit) }
}

// Whether a lid among these covers takes away the bid's say.
fn Layers.is_buried(self, bid: Bid, covers: [Cover]) -> Bool {
  id = bid.overpass else return false
  if @overpasses[id].kind is :tuck { return @lids.is_over(bid.upper, covers) }
  @lids.hides(id) and (@lids.is_over(bid.upper, covers) or @lids.is_over(bid.lower, covers))
}

fn Layers.for_all_bids(self, covers: [Cover], place: Vector, visit: fn(Bid)) {
  for index, one in covers {
    for other in covers[..index] {
      pair = @overlaps.pair(one.leg, other.leg) else continue
      anchors = @anchors.get(pair)
      if anchors.is_empty() {
        visit(Bid { distance: F64.infinity(), at: place, upper: pair.leader, lower: pair.follower })
      }

      for anchor in anchors {
        overpass = @overpasses[anchor.overpass]
        (upper, lower) = pair.stacked_by(overpass, anchor.leading)
        top = overpass.passage(overpass.top)
        visit(Bid {
          distance: overpass.at.distance(place),
          overpass: anchor.overpass,
          at: overpass.at,
          upper,
          lower,
          is_own: upper == top.arriving or upper == top.leaving,
          is_roundabout: anchor.is_roundabout,
        })
      }
    }
  }
}

// The overpasses that have a say among these bands, in order.
pub fn Layers.bidders(self, covers: [Cover]) -> List<Int> {
  var found = List<Int>()
  @for_each_bid(covers, Vector { x: 0.0, y: 0.0 }, bid => {
    if bid.overpass is some(overpass) { found.push(overpass) }
  })

  found.sort()
  found.dedup()
  found
}
