// Finds the edges that a band's pieces leave bare. Each piece keeps its face a border away from its
// own sides, but runs it right up to its joints. A short neighbor may not cover a joint, or may
// end less than a border beyond it, so the faces are checked against the outline of the whole band.
import parallel
import ./bands { Band, lap }
import ./geometry { Segment, Vector }
import ./overlaps { Overlaps }
import ./polygon { Polygon, hairline }

// The legs that are one band with a given leg, as far as a border away from it.
pub data Stretch {
  legs: List<Int>,
  is_knotted: Bool = false,  // whether the strap turns so tightly that it crosses the leg here
}

// The parts of a band's outline that are less than a border from one of its legs, and from a face.
// Most legs have none.
pub data BareEdges {
  segments: List<Segment>,
  is_knotted: Bool,  // if so, they may include the joint with the piece that crosses the leg
}

pub fn BareEdges.distance(self, place: Vector) -> F64 {
  var nearest = F64.infinity()
  for segment in @segments { nearest = min(nearest, segment.distance(place)) }
  nearest
}

// Returns those of each leg.
pub fn find_bare(bands: [Band], overlaps: Overlaps, border: F64) -> List<BareEdges> {
  merged = overlaps.merged_legs(bands.size)
  stretches =
    parallel.filled_by(bands.size, leg => stretch_around(leg, bands, overlaps, merged, border))
  own = parallel.filled_by(bands.size, leg => bare_sides(leg, stretches[leg], bands, border))
  parallel.filled_by(bands.size, leg => {
    stretch = stretches[leg]
    edges = stretch.legs.flat_map(piece => {
      // Except in a knot, a piece has the same edges whichever leg they're seen from. Finding them
      // just once keeps a finely surveyed curve quick.
      is_same = piece == leg or not (stretch.is_knotted or stretches[piece].is_knotted)
      if is_same { own[piece] } else { bare_sides(piece, stretch, bands, border) }
    })

    segments = edges.filter(edge => is_near(edge, bands[leg].outline, border))
    BareEdges { segments, is_knotted: stretch.is_knotted }
  })
}

// Where a strap crosses itself, the other layer is left out, so that it hides none of these edges.
pub fn stretch_around(
  leg: Int,
  bands: [Band],
  overlaps: Overlaps,
  merged: [List<Int>],
  border: F64,
) -> Stretch {
  var stretch = Stretch { legs: [leg] }, tried = Set.of([leg]), followed = 0
  while stretch.legs.get(followed) is some(piece) {
    for other in merged[piece] {
      if tried.has(other) { continue }
      tried.add(other)
      if overlaps.are_layered(leg, other) {
        stretch.is_knotted = true
      } else if piece == leg
          or bands[other].sides().any(side => is_near(side, bands[leg].outline, border)) {
        stretch.legs.push(other)
      }
    }

    followed += 1
  }

  stretch
}

// Returns the parts of a piece's sides that the stretch leaves uncovered, and too near to a face.
fn bare_sides(piece: Int, stretch: Stretch, bands: [Band], border: F64) -> List<Segment> {
  // A face laps over its joints, which doesn't count as thinning the border.
  reach = border - 2.0 * lap
  bands[piece].sides()
    .flat_map(side => uncovered(side, bands, stretch.legs))
    .filter(edge => stretch.legs.any(leg => is_near(edge, bands[leg].face, reach)))
}

fn is_near(segment: Segment, polygons: [Polygon], reach: F64) -> Bool {
  polygons.any(polygon => polygon.is_near(segment, reach))
}

// Returns the parts of a polygon's side that have none of the pieces just outside of them.
fn uncovered(side: Segment, bands: [Band], pieces: [Int]) -> List<Segment> {
  length = side.from.distance(side.to)
  if length < hairline { return [] }
  outward = side.from.minus(side.to).left().times(hairline / length)
  outside = Segment { from: side.from.plus(outward), to: side.to.plus(outward) }

  var covered = List<(F64, F64)>()
  for piece in pieces {
    for polygon in bands[piece].outline {
      if polygon.part_of(outside) is some(part) { covered.push(part) }
    }
  }

  covered.sort()
  covered.push((1.0, 1.0))
  var parts = List<Segment>(), reached = 0.0
  for (start, end) in covered {
    if (start - reached) * length > hairline {
      parts.push(Segment { from: side.at(reached), to: side.at(start) })
    }

    reached = max(reached, end)
  }

  parts
}
