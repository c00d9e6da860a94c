// Decides what shows at a place, given the bands that cover it.
part piles

import parallel
import ./bands { Band }
import ./covers { Cover, outline_bit, toggle_cover }
import ./edges { BareEdges }
import ./geometry { Segment, Vector, resolution, to_halfway, to_halfway_by_distances }
import ./grid { Capsule, Grid }
import ./lids { Lids }
import ./near_anchors
import ./outline { Outline }
import ./overlaps { Overlaps }
import ./overpasses { Kind, Overpass }
import ./pair_anchors { PairAnchors }
import ./pattern { Pattern }
import ./polygon { Polygon, hairline }
import ./straps { Leg }
import ./weave { Weave }

pub type Tone = ground | border | plaster | inferred | guessed | lost_ground | rebuilt

// What a tone becomes inside a loss.
pub table in_loss(tone: Tone) -> Tone {
  :ground      => :lost_ground
  :border      => :border
  :plaster     => :rebuilt
  :inferred    => :inferred
  :guessed     => :guessed
  :lost_ground => :lost_ground
  :rebuilt     => :rebuilt
}

// Nothing in a loss has the color of surviving plaster, or of the ground around it.
claim every tone: Tone { in_loss(tone) is not :plaster | :ground }

// A surveyed crossing is drawn as it was seen, like the rest of its strap, and so is a tuck.
fn tint(kind: Kind) -> Tone {
  match kind {
    :crossing(:surveyed) | :tuck => :plaster
    :crossing(:inferred) => :inferred
    :crossing(:guessed) => :guessed
  }
}

pub data Scene {
  overpasses: List<Overpass>,
  bands: List<Band>,
  bare_edges: List<BareEdges>,  // of each leg
  overlaps: Overlaps,
  border: F64,
  losses: List<Outline>,
  lids: Lids,
  anchors: PairAnchors,
  dividers: List<Divider> = [],
}

pub fn Scene.of(
  pattern: Pattern,
  take bands: List<Band>,
  take overlaps: Overlaps,
  weave: Weave,
) -> Scene {
  border = F64(pattern.border)
  bare_edges = edges.find_bare(bands, overlaps, border)
  all = overpasses.list(pattern, weave)
  lids = Lids.of(all, bands, overlaps)
  near = near_anchors.find(all, bands, overlaps, lids, border)
  anchors = PairAnchors.of(pattern, all, overlaps, near)
  var scene = Scene {
    overpasses: all,
    lids,
    anchors,
    bands,
    bare_edges,
    overlaps,
    border,
    losses: pattern.losses,
  }

  scene.dividers = scene.find_dividers(pattern.legs)
  scene
}

pub data View {
  tone: Tone,
  leg: Int?,       // the one that's on top
  clearance: F64,  // the tone is the same for at least this far, if the covers and dividers are
}

// An overlap's bid to put a leg on top. Where there are several, the nearest crossing's wins, so
// each crossing shows its own upper strap however crowded the bands are.
data Bid {
  distance: F64,
  overpass: Int? = none,
  at: Vector,
  upper: Int,
  lower: Int,
  is_own: Bool = false,  // whether `upper` itself goes through the crossing
  is_roundabout: Bool = false,
}

// `dividers` are those that cover the place. Their order makes no difference, and nor does that of
// the covers. The tone is for a place outside the losses. A large picture takes a tenth longer if
// the sweep has to call this.
pub inline fn Scene.look(self, covers: [Cover], dividers: [Int], place: Vector) -> View {
  if covers.is_empty() {
    return View { tone: :ground, leg: none, clearance: F64.infinity() }
  }

  var best: Bid? = none, is_crowded = false
  @for_each_bid(covers, place, bid => {
    if best is some(held) and held.overpass != bid.overpass { is_crowded = true }
    if best is not some(held) or bid.beats(held) { best = bid }
  })

  upper = best?.upper else covers.min_by(cover => cover.leg)?.leg else panic("there's a cover")
  is_face = covers.any(cover => cover.is_face() and not @overlaps.are_layered(cover.leg, upper))
  seam = if is_crowded and best is some(winner) {
    @find_seam(covers, place, winner)
  } else {
    Seam {}
  }

  past_border = if is_face and not @bare_edges[upper].segments.is_empty() {
    @distance_to_edge(covers, place, upper) - @border
  } else {
    F64.infinity()
  }

  is_divided = dividers.any(id => @dividers[id].darkens(covers, upper))
  tone: Tone = if not is_face or past_border < 0.0 or seam.is_here or is_divided {
    :border
  } else if best?.overpass is some(id) {
    tint(@overpasses[id].kind)
  } else {
    :plaster
  }

  View { tone, leg: upper, clearance: min(seam.clearance, past_border.abs()) }
}

// How far a place is from the nearest bare edge of the band that's on top there.
fn Scene.distance_to_edge(self, covers: [Cover], place: Vector, upper: Int) -> F64 {
  var distance = @bare_edges[upper].distance(place)
  if distance >= @border or not @bare_edges[upper].is_knotted { return distance }

  // A knotted leg's edges may include a joint. That's no edge if another leg on top goes through.
  for cover in covers {
    is_on_top = covers.all(other => {
      @overlaps.are_layered(cover.leg, other.leg) == @overlaps.are_layered(upper, other.leg)
    })

    if is_on_top {
      distance = max(distance, @bare_edges[cover.leg].distance(place))
    }
  }

  distance
}

fn Bid.beats(self, other: Bid) -> Bool {
  (@distance, @overpass else 0, not @is_own, @is_roundabout, @upper)
    < (other.distance, other.overpass else 0, not other.is_own, other.is_roundabout, other.upper)
}

// Visits the bids that have a say. Which those are depends on the covers, and not on the place.
fn Scene.for_each_bid(self, covers: [Cover], place: Vector, visit: fn(Bid)) {
  var is_decided = false
  if covers.size > 2 and not @lids.is_empty() {
    @for_all_bids(covers, place, bid => {
      if @is_buried(bid, covers) { return }
      is_decided = true
      visit(bid)
    })
  }

  // In a ring of straps that each end under the next, every bid is buried, so they all count.
  if not is_decided { @for_all_bids(covers, place, visit) }
}

// Whether a lid among these covers takes away the bid's say.
fn Scene.is_buried(self, bid: Bid, covers: [Cover]) -> Bool {
  id = bid.overpass else return false
  if @overpasses[id].kind is :tuck { return @lids.is_over(bid.upper, covers) }
  @lids.hides(id) and (@lids.is_over(bid.upper, covers) or @lids.is_over(bid.lower, covers))
}

fn Scene.for_all_bids(self, covers: [Cover], place: Vector, visit: fn(Bid)) {
  for index, one in covers {
    for other in covers[..index] {
      some(:layered(overlap, leader)) = @overlaps.contact(one.leg, other.leg) else continue
      follower = if leader == one.leg { other.leg } else { one.leg }
      anchors = @anchors.get(overlap, leader, follower)
      if anchors.is_empty() {
        visit(Bid { distance: F64.infinity(), at: place, upper: leader, lower: follower })
      }

      for anchor in anchors {
        overpass = @overpasses[anchor.overpass]
        is_leader_upper = overpass.top == anchor.leading
        (upper, lower) = if is_leader_upper { (leader, follower) } else { (follower, leader) }
        top = overpass.passage(overpass.top)
        visit(Bid {
          distance: overpass.at.distance(place),
          overpass: anchor.overpass,
          at: overpass.at,
          upper,
          lower,
          is_own: upper == top.arriving or upper == top.leaving,
          is_roundabout: anchor.is_roundabout,
        })
      }
    }
  }
}

// Where one crossing's upper strap gives way to another's, halfway between them, neither band has
// an edge of its own. So a border is drawn there, though never as far as a crossing.
type Seam { is_here: Bool = false, clearance: F64 = F64.infinity() }

fn Scene.find_seam(self, covers: [Cover], place: Vector, winner: Bid) -> Seam {
  var seam = Seam {}
  @for_each_bid(covers, place, rival => {
    if rival.overpass is none or rival.overpass == winner.overpass { return }
    apart = rival.at.distance(winner.at)
    to_middle = to_halfway_by_distances(winner.distance, rival.distance, apart)
    to_border = to_middle - min(@border / 2.0, apart / 4.0)
    if to_border < 0.0 and @overlaps.are_layered(rival.upper, winner.upper) { seam.is_here = true }
    seam.clearance = min(seam.clearance, min(to_middle, to_border.abs()))
  })

  seam
}
