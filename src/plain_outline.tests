// Random outlines, and a slow way to tell what's in them. Nothing here calls the real outline.
import math { pi }
import random
import ./geometry { Segment, Vector }
import ./samples { heading_of }

pub data PlainOutline { sides: List<Segment> }

// A ragged outline that goes once round `center`, either way, and is up to `radius` mm from it.
pub fn PlainOutline.draw(center: Vector, radius: F64, edit rng: random.Rng) -> PlainOutline {
  (count, first) = (rng.between(3, 12), rng.below(360))
  var corners = List<Vector>()
  for index in 0..count {
    reach = 1000.0 * radius * (0.4 + 0.6 * rng.float())
    corner = center.plus(heading_of(first + index * 360 / count).times(reach))
    corners.push(Vector { x: corner.x.round(), y: corner.y.round() })
  }

  if rng.chance(0.5) { corners.reverse() }
  PlainOutline {
    sides: List.filled_by(count, at => Segment {
      from: corners[at],
      to: corners[(at + 1) % count],
    }),
  }
}

// Its points, as a survey gives them.
pub fn PlainOutline.text(self) -> Text { @sides.map(side => side.from.label()).join(" ") }

// From a place that's inside, the sides take up a whole turn.
pub fn PlainOutline.encloses(self, place: Vector) -> Bool {
  angle = @sides.sum(side => {
    (from, to) = (side.from.minus(place), side.to.minus(place))
    from.cross(to).atan2(from.dot(to))
  })

  angle.abs() > pi
}

pub fn PlainOutline.distance(self, place: Vector) -> F64 {
  @sides.map(side => side.distance(place)).min() else panic("it has sides")
}
