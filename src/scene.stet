// Decides what shows at a place, given the bands that cover it.
import ./bands { Band }
import ./covers { Cover }
import ./edges { BareEdges }
import ./geometry { Vector, to_halfway_by_distances }
import ./layers { Bid, Layers }
import ./outline { Outline }
import ./overlaps { Overlaps }
import ./overpasses { Kind }
import ./pattern { Pattern }
import ./piles { Divider }
import ./weave { Weave }

pub type Tone = ground | border | plaster | inferred | guessed | lost_ground | rebuilt

// What a tone becomes inside a loss.
pub table in_loss(tone: Tone) -> Tone {
  :ground      => :lost_ground
  :border      => :border
  :plaster     => :rebuilt
  :inferred    => :inferred
  :guessed     => :guessed
  :lost_ground => :lost_ground
  :rebuilt     => :rebuilt
}

// Nothing in a loss has the color of surviving plaster, or of the ground around it.
claim every tone: Tone { in_loss(tone) is not :plaster | :ground }

// A surveyed crossing is drawn as it was seen, like the rest of its strap, and so is a tuck.
fn tint(kind: Kind) -> Tone {
  match kind {
    :crossing(:surveyed) | :tuck => :plaster
    :crossing(:inferred) => :inferred
    :crossing(:guessed) => :guessed
  }
}

pub data Scene {
  bands: List<Band>,
  bare_edges: List<BareEdges>,  // of each leg
  layers: Layers,
  dividers: List<Divider>,
  border: F64,
  losses: List<Outline>,
}

pub fn Scene.of(
  pattern: Pattern,
  take bands: List<Band>,
  take overlaps: Overlaps,
  weave: Weave,
) -> Scene {
  border = F64(pattern.border)
  bare_edges = edges.find_bare(bands, overlaps, border)
  layers = Layers.of(pattern, bands, overpasses.list(pattern, weave), overlaps)
  dividers = piles.find_dividers(pattern, bands, layers)
  Scene { bands, bare_edges, layers, dividers, border, losses: pattern.losses }
}

pub data View {
  tone: Tone,
  leg: Int?,       // the one that's on top
  clearance: F64,  // the tone is the same for at least this far, if the covers and dividers are
}

// `dividers` are those that cover the place. Their order makes no difference, and nor does that of
// the covers. The tone is for a place outside the losses. A large picture takes a tenth longer if
// the sweep has to call this.
pub inline fn Scene.look(self, covers: [Cover], dividers: [Int], place: Vector) -> View {
  if covers.is_empty() {
    return View { tone: :ground, leg: none, clearance: F64.infinity() }
  }

  var best: Bid? = none, is_crowded = false
  @layers.for_each_bid(covers, place, bid => {
    if best is some(held) and held.overpass != bid.overpass { is_crowded = true }
    if best is not some(held) or bid.beats(held) { best = bid }
  })

  upper = best?.upper else covers.min_by(cover => cover.leg)?.leg else panic("there's a cover")
  is_face = covers.any(cover => cover.is_face() and not @layers.are_layered(cover.leg, upper))
  seam = if is_crowded and best is some(winner) {
    @find_seam(covers, place, winner)
  } else {
    Seam {}
  }

  past_border = if is_face and not @bare_edges[upper].segments.is_empty() {
    @distance_to_edge(covers, place, upper) - @border
  } else {
    F64.infinity()
  }

  is_divided = dividers.any(id => @dividers[id].darkens(covers, upper))
  tone: Tone = if not is_face or past_border < 0.0 or seam.is_here or is_divided {
    :border
  } else if best?.overpass is some(id) {
    tint(@layers.overpasses[id].kind)
  } else {
    :plaster
  }

  View { tone, leg: upper, clearance: min(seam.clearance, past_border.abs()) }
}

// How far a place is from the nearest bare edge of the band that's on top there.
fn Scene.distance_to_edge(self, covers: [Cover], place: Vector, upper: Int) -> F64 {
  var distance = @bare_edges[upper].distance(place)
  if distance >= @border or not @bare_edges[upper].is_knotted { return distance }

  // A knotted leg's edges may include a joint. That's no edge if another leg on top goes through.
  for cover in covers {
    is_on_top = covers.all(other => {
      @layers.are_layered(cover.leg, other.leg) == @layers.are_layered(upper, other.leg)
    })

    if is_on_top {
      distance = max(distance, @bare_edges[cover.leg].distance(place))
    }
  }

  distance
}

// Where one crossing's upper strap gives way to another's, halfway between them, neither band has
// an edge of its own. So a border is drawn there, though never as far as a crossing.
type Seam { is_here: Bool = false, clearance: F64 = F64.infinity() }

fn Scene.find_seam(self, covers: [Cover], place: Vector, winner: Bid) -> Seam {
  var seam = Seam {}
  @layers.for_each_bid(covers, place, rival => {
    if rival.overpass is none or rival.overpass == winner.overpass { return }
    apart = rival.at.distance(winner.at)
    to_middle = to_halfway_by_distances(winner.distance, rival.distance, apart)
    to_border = to_middle - min(@border / 2.0, apart / 4.0)
    if to_border < 0.0 and @layers.are_layered(rival.upper, winner.upper) { seam.is_here = true }
    seam.clearance = min(seam.clearance, min(to_middle, to_border.abs()))
  })

  seam
}
