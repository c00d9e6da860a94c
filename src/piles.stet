// Where three bands pile up, the nearest crossing decides which one shows. But a crossing only has
// a say where both of its bands are, so the band that shows can change at the edge of a hidden one,
// which has no border to be seen. This finds those changes, and lays a line along each.
import parallel
import ./bands { Band }
import ./covers { Cover, outline_bit, toggle_cover }
import ./edges
import ./geometry { Segment, Vector, resolution, to_halfway }
import ./grid { Capsule, Grid }
import ./layers { Bid, Layers }
import ./pattern { Pattern }
import ./polygon { Polygon, hairline }

// A part of such a line. It keeps other faces a border away from the band that shows across it.
pub data Divider { polygon: Polygon, across: List<Int> }

// A face is never within a border of its band's outline, so the line needn't go beyond that band.
pub fn Divider.darkens(self, covers: [Cover], upper: Int) -> Bool {
  not @across.has(upper) and covers.any(cover => @across.has(cover.leg))
}

// The bands on one side of a segment, and the bid that wins there.
data Stack { covers: List<Cover>, winner: Bid }

// A segment that has two bands or more on each side, and the same ones on top all the way along.
data Cut { segment: Segment, left: Stack, right: Stack }

fn Cut.reversed(self) -> Cut {
  Cut { segment: @segment.part(1.0, 0.0), left: @right, right: @left }
}

// What the search reads.
type Piles { bands: [Band], layers: read Layers, border: F64 }

pub fn find_dividers(pattern: Pattern, bands: [Band], layers: Layers) -> List<Divider> {
  // Every pile has a crowded leg. Finely surveyed curves have many legs, and seldom one of those.
  var layerings = layers.overlaps.layerings(bands.size)

  // A leg that has swapped sides for some of its pairs is on both sides of its overlap. So, as with
  // any crowded leg, the band that shows over it can change where one of those pairs ends.
  for leg in layers.anchors.swapped { layerings[leg] = :crowded }
  if not layerings.has(:crowded) { return [] }

  piles = Piles { bands, layers, border: F64(pattern.border) }
  capsules = parallel.filled_by(bands.size, id => bands[id].capsule(pattern.legs[id]))
  grid = Grid.of(capsules)
  found = parallel.filled_by(bands.size, leg => {
    if layerings[leg] is :bare { return [] }
    nearby = grid.near(capsules[leg])
    if not nearby.any(other => layerings[other] is :crowded) { return [] }
    bands[leg].sides()
      .flat_map(side => piles.cuts_along(side, nearby))
      .flat_map(cut => piles.parts_to_line(cut))
  })

  cuts = found.flatten()
  if cuts.is_empty() { return [] }
  merged = layers.overlaps.merged_legs(bands.size)
  near = Grid.of(layers.overpasses.map(each => Capsule.around(each.at, 2.0 * piles.border)))
  parallel.map(cuts, cut => piles.dividers_for(cut, near, merged)).flatten()
}

fn Piles.is_change(self, cut: Cut) -> Bool {
  @layers.are_layered(cut.left.winner.upper, cut.right.winner.upper)
}

// Returns the parts of a cut that need a line on their left. Along a band's side, that puts the
// line just where its border would be.
fn Piles.parts_to_line(self, cut: Cut) -> List<Cut> {
  if @is_change(cut) { return [cut] }
  if @layers.bidders(cut.left.covers) == @layers.bidders(cut.right.covers) { return [] }
  @beside_clipped_seams(cut) + @beside_clipped_seams(cut.reversed())
}

// The seam between two crossings is only drawn where both of them bid, so a cut can take off part
// of its thickness. Returns the parts that do that to a seam on their left.
fn Piles.beside_clipped_seams(self, cut: Cut) -> List<Cut> {
  (winner, beyond) = (cut.left.winner, @layers.bidders(cut.right.covers))
  var parts = List<Cut>()
  @layers.for_each_bid(cut.left.covers, winner.at, rival => {
    overpass = rival.overpass else return
    if overpass == winner.overpass or not @layers.are_layered(rival.upper, winner.upper) { return }

    if beyond.has(overpass) and cut.right.winner.overpass == winner.overpass { return }

    // How far each end is short of the seam.
    start = to_halfway(cut.segment.from, winner.at, rival.at) - @border / 2.0
    end = to_halfway(cut.segment.to, winner.at, rival.at) - @border / 2.0
    if min(start, end) >= 0.0 { return }
    limit = start / (start - end)
    segment =
      cut.segment.part(if start < 0.0 { 0.0 } else { limit }, if end < 0.0 { 1.0 } else { limit })
    if segment.length() >= resolution { parts.push(Cut { ..cut, segment }) }
  })

  parts
}

// Cuts the segment wherever the bands beside it change, or the nearest of their crossings does.
fn Piles.cuts_along(self, segment: Segment, legs: [Int]) -> List<Cut> {
  var cuts = List<Cut>()
  length = segment.length()
  if length < resolution { return cuts }

  var left = List<Cover>(), right = List<Cover>(), reached = 0.0
  for toggle in @toggles_along(segment, legs) {
    if left.size > 1 and right.size > 1 and (toggle.fraction - reached) * length >= resolution {
      cuts.append(@cuts_between(segment.part(reached, toggle.fraction), left, right))
    }

    if toggle.is_left { toggle_cover(edit left, toggle.cover) }
    if toggle.is_right { toggle_cover(edit right, toggle.cover) }
    reached = toggle.fraction
  }

  cuts
}

// Where a polygon begins or ends along a segment, and which sides of the segment it's on.
data Toggle { fraction: F64, cover: Cover, is_left: Bool, is_right: Bool }

fn Piles.toggles_along(self, segment: Segment, legs: [Int]) -> List<Toggle> {
  (left, right) = (segment.moved_left(hairline), segment.moved_left(-hairline))
  var toggles = List<Toggle>()
  for leg in legs {
    for index, polygon in @bands[leg].outline {
      // A polygon that crosses the segment begins on both sides at once, or it would make a change.
      (on_left, on_right) = (polygon.part_of(left), polygon.part_of(right))
      (enters, leaves) = on_left else on_right else continue
      cover = Cover { leg, shapes: outline_bit(index) }
      for fraction in [enters, leaves] {
        toggles.push(Toggle {
          fraction,
          cover,
          is_left: on_left is not none,
          is_right: on_right is not none,
        })
      }
    }
  }

  toggles.sort_by(toggle => toggle.fraction)
  toggles
}

// Like `cuts_along`, for a segment that has the same bands beside it all the way.
fn Piles.cuts_between(self, segment: Segment, left: [Cover], right: [Cover]) -> List<Cut> {
  ends = (@handovers(segment, left) + @handovers(segment, right) + [0.0, 1.0]).sorted()
  var cuts = List<Cut>()
  for at in 1..ends.size {
    piece = segment.part(ends[at - 1], ends[at])
    if piece.length() < resolution { continue }
    on_left = @stack_at(left, piece.at(0.5)) else continue
    on_right = @stack_at(right, piece.at(0.5)) else continue
    cuts.push(Cut { segment: piece, left: on_left, right: on_right })
  }

  cuts
}

fn Piles.stack_at(self, covers: [Cover], place: Vector) -> Stack? {
  var best: Bid? = none
  @layers.for_each_bid(covers, place, bid => {
    if best is not some(held) or bid.beats(held) { best = bid }
  })

  Stack { covers, winner: try best }
}

// Returns how far along the segment each crossing of these bands takes over as the nearest.
fn Piles.handovers(self, segment: Segment, covers: [Cover]) -> List<F64> {
  places = @layers.bidders(covers).map(overpass => @layers.overpasses[overpass].at)
  along = segment.to.minus(segment.from)
  var fractions = List<F64>()
  var nearest = places.min_by(place => place.distance(segment.from)) else return []
  loop {
    ahead = places.filter(place => place.minus(nearest).dot(along.unit()) > hairline)
    rivals = ahead.map(place => {
      toward = place.minus(nearest)
      (nearest.toward(place, 0.5).minus(segment.from).dot(toward) / along.dot(toward), place)
    })

    (fraction, next) = rivals.min_by(rival => rival.0) else return fractions
    if 0.0 < fraction < 1.0 { fractions.push(fraction) }
    if fraction >= 1.0 { return fractions }
    nearest = next
  }
}

// A line goes at most halfway to a crossing. What it loses on the left it makes up on the right,
// unless the band on the left ends here, and so has its own border.
fn Piles.dividers_for(self, cut: Cut, grid: Grid, merged: [List<Int>]) -> List<Divider> {
  (left, right) = (cut.left.winner.upper, cut.right.winner.upper)
  can_shift =
    @is_change(cut) and cut.right.covers.any(cover => not @layers.are_layered(cover.leg, left))
  var dividers = List<Divider>(), waiting: List<Segment> = [cut.segment]
  while waiting.pop() is some(piece) {
    (left_depth, right_room) = @room_beside(piece, cut, grid)
    right_depth = if can_shift { min(@border - left_depth, right_room) } else { 0.0 }

    // If the whole line won't fit, only the part that's near the crossing need be thin.
    if left_depth + right_depth < @border - resolution and piece.length() > @border / 2.0 {
      waiting.extend([piece.part(0.0, 0.5), piece.part(0.5, 1.0)])
      continue
    }

    backward = piece.part(1.0, 0.0)
    for (base, depth, across) in [(piece, left_depth, right), (backward, right_depth, left)] {
      if depth < resolution { continue }
      band = edges.stretch_around(across, @bands, @layers.overlaps, merged, @border)
      dividers.push(Divider { polygon: Polygon.beside(base, depth), across: band.legs })
    }
  }

  dividers
}

// How far a line may reach to the left of a piece of the cut, and to its right.
fn Piles.room_beside(self, piece: Segment, cut: Cut, grid: Grid) -> (F64, F64) {
  var left_room = @border, right_room = @border
  for id in grid.near(Capsule { from: piece.from, to: piece.to, reach: 0.0 }) {
    at = @layers.overpasses[id].at
    offset = piece.to.minus(piece.from).unit().cross(at.minus(piece.from))

    // One that's on the cut, as it is at a strap's end, belongs to the side that it shows on.
    shows_on_right = cut.right.winner.overpass == id and cut.left.winner.overpass != id
    is_on_right = if offset.abs() > 2.0 * resolution { offset < 0.0 } else { shows_on_right }
    edit room = if is_on_right { right_room } else { left_room }
    room = min(room, piece.distance(at) / 2.0)
  }

  (left_room, right_room)
}
