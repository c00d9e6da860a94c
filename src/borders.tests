// Checks that a band is dark all along its outline, and nowhere else without a reason.
import random
import ./geometry { Segment, Vector }
import ./pattern { Pattern }
import ./plain_bands { is_halfway }
import ./samples {
  Remnant, Scribble, crossings_and_tucks, heading_of, legs_at, mm, pattern_of, plain_look, scene_of,
}
import ./scene { Scene }

// Returns each side of each leg's outline, moved `outward` by that many micrometers.
fn sides_of(scene: Scene, outward: F64) -> List<(Int, Segment)> {
  var sides = List<(Int, Segment)>()
  for leg, band in scene.bands {
    for polygon in band.outline {
      polygon.for_each_side((from, to) => {
        shift = from.minus(to).unit().left().times(outward)
        sides.push((leg, Segment { from: from.plus(shift), to: to.plus(shift) }))
      })
    }
  }

  sides
}

// Wherever a face shows, its band has to go on for a border's width in every direction. The ground
// doesn't count as the band, and nor does another strap, or a part of its own that it lies over.
pub fn check_borders(lines: Str, seed: u32) {
  pattern = pattern_of(lines) catch _ { return }
  scene = scene_of(lines)
  var rng = random.new(seed)
  for (_, side) in sides_of(scene, 0.5) {
    for _ in 0..12 {
      beyond = side.at(rng.float())
      distance = (scene.border - 5.0) * min(2.0 * rng.float(), 1.0)
      place = beyond.plus(heading_of(rng.below(360)).times(distance))
      view = plain_look(scene, place)
      if view.tone is :ground | :border { continue }

      top = view.leg else panic("a face shows")
      hidden = legs_at(scene, place).filter(leg => scene.layers.are_layered(leg, top))
      expect legs_at(scene, beyond)
        .any(leg => pattern.legs[leg].strap == pattern.legs[top].strap and not hidden.has(leg))
    }
  }
}

test "no face shows within a border of its band's outline" (remnant: Remnant, scribble: Scribble) {
  check_borders(remnant.text(), remnant.seed)
  check_borders(scribble.text(), scribble.seed)
}

// Whether the band that `top` is a piece of has an edge within a border of the place. It cuts each
// side wherever the line of another meets it, so that it can't miss even a pinhole.
fn has_edge_near(scene: Scene, pattern: Pattern, top: Int, place: Vector) -> Bool {
  reach = scene.border + 1.0
  sides = sides_of(scene, 0.0)
  sides_of(scene, 0.01).any(((owner, outer)) => {
    if outer.distance(place) >= reach { return false }
    var cuts = sides.map(((_, side)) => {
      along = side.to.minus(side.from)
      along.cross(side.from.minus(outer.from)) / along.cross(outer.to.minus(outer.from))
    })

    cuts = (cuts.filter(cut => 0.0 < cut < 1.0) + [0.0, 1.0]).sorted()
    parts = List.filled_by(cuts.size - 1, i => Segment {
      from: outer.at(cuts[i]),
      to: outer.at(cuts[i + 1]),
    })

    parts.any(part => {
      part.distance(place) < reach and legs_at(scene, part.at(0.5)).all(leg => {
        pattern.legs[leg].strap != pattern.legs[top].strap
          or scene.layers.are_layered(leg, top)
          or scene.layers.are_layered(leg, owner)
      })
    })
  })
}

// Crowded crossings are also divided by a border. That takes two of them, both among the straps
// that cover the place, and a place that's halfway between them.
fn is_between_crossings(scene: Scene, pattern: Pattern, place: Vector) -> Bool {
  straps = legs_at(scene, place).map(leg => pattern.legs[leg].strap)
  crossings = crossings_and_tucks(pattern).filter(crossing => {
    first = pattern.legs[crossing.first.leaving].strap
    second = pattern.legs[crossing.second.leaving].strap
    if first == second {
      straps.count(strap => strap == first) > 1
    } else {
      straps.has(first) and straps.has(second)
    }
  })

  crossings.any(a => crossings.any(b => is_halfway(a, b, place, scene.border)))
}

// Whether three pieces are within a border of the place, and one of them is layered with the two
// others in different ways. The strap that shows may then change at any of their sides.
fn is_by_pile(scene: Scene, place: Vector) -> Bool {
  beside = sides_of(scene, 0.0)
    .filter(((_, side)) => side.distance(place) < scene.border + 1.0)
    .map(each => each.0)
  legs = Set.of(beside + legs_at(scene, place)).keys()
  not beside.is_empty() and legs.any(middle => legs.any(a => legs.any(b => {
    some(:layered(one, one_leader)) = scene.layers.overlaps.contact(middle, a) else return false
    some(:layered(other, other_leader)) = scene.layers.overlaps.contact(middle, b) else return false
    one != other
      or (one_leader == middle) != (other_leader == middle)
      or scene.layers.are_layered(a, b)
  })))
}

pub fn check_faces(lines: Str, seed: u32) {
  pattern = pattern_of(lines) catch _ { return }
  scene = scene_of(lines)
  var rng = random.new(seed)
  for id, leg in pattern.legs {
    for _ in 0..40 {
      // Half of the places are on a joint.
      along = leg.length() * (2.0 * rng.float() - 0.5).clamp(0.0, 1.0)
      aside = (F64(leg.width) - 2.0 * scene.border) * (rng.float() - 0.5)
      from_start = leg.start + along
      if min(from_start, pattern.straps[leg.strap].length - from_start) <= scene.border { continue }

      place = leg.from.vector()
        .plus(leg.direction().times(along))
        .plus(leg.direction().left().times(aside))
      view = plain_look(scene, place)
      top = view.leg else panic("the leg covers it")
      if scene.layers.are_layered(id, top) { continue }
      expect view.tone != :border
        or has_edge_near(scene, pattern, top, place)
        or is_between_crossings(scene, pattern, place)
        or is_by_pile(scene, place)
    }
  }
}

test "between its side borders, a strap is only dark near its outline or a pile" (
  remnant: Remnant,
  scribble: Scribble,
) {
  check_faces(remnant.text(), remnant.seed)
  check_faces(scribble.text(), scribble.seed)
}

// A generated case found this. The fold's pieces leave a hole of 12 micrometers in the upper layer.
test "even a pinhole in a knot has its border" {
  lines = "width 8\nline 8,18 10.113,21.973\nwidth 7\nline 10.113,21.973 8.505,27.233 10.004,27.259 8.513,-1.202"
  (pattern, scene, place) = (pattern_of(lines), scene_of(lines), mm(8.51, 26.925))
  expect plain_look(scene, place).tone == :border and has_edge_near(scene, pattern, 1, place)
}

// The first and last pieces cross, and the middle one joins them both.
test "a knot's joint gets no line where the face goes on through it" {
  scene = scene_of(
    "border 2\nline 5,3 -0.985,2.581\nwidth 12\nline -0.985,2.581 -0.95,0.582 21.566,13.582"
  )
  view = plain_look(scene, mm(0.265, -2.083))
  expect view.tone == :plaster
  expect view.leg is some(top) and scene.bare_edges[top].distance(mm(0.265, -2.083)) < scene.border
}

// A straight strap's corners are all square, so its border reaches no farther than their diagonal.
test "however its width changes, no line crosses a straight strap's face" (seed: u32) {
  var rng = random.new(seed), lines = "", length = 0
  for _ in 0..8 {
    end = length + rng.between(6, 25)
    lines.add("width {rng.between(3, 20)}\nline {F64(length) / 10.0},0 {F64(end) / 10.0},0\n")
    length = end
  }

  scene = scene_of(lines)
  for _ in 0..200 {
    place = mm(F64(length) / 10.0 * rng.float(), 10.0 * rng.float())
    if plain_look(scene, place).tone != :border { continue }

    // The pieces' ends are on tenths of a millimeter, so these steps miss no gap between them.
    around = List.filled_by(41, step => place.plus(mm(F64(step - 20) / 20.0, 1.0)))
    expect around.any(near => legs_at(scene, near).is_empty())
  }
}

// The runs are 14 mm wide, so they overlap by up to 2.9 mm.
test "a strap that doubles back by less than two borders keeps the line between its runs" {
  apart = each(11.1, 12.0, 12.5, 13.9)
  step = each(30, 2)
  xs = List.filled_by(30 / step + 1, index => index * step)
  points = xs.map(x => "{x},0") + xs.reversed().map(x => "{x},{apart}")
  scene = scene_of("width 14\nborder 1.5\nline {points.join(" ")}")
  for x in 2..=23 {
    tones = [5.45, apart / 2.0, apart - 5.45].map(y => plain_look(scene, mm(F64(x), y)).tone)
    expect tones == [:plaster, :border, :plaster]
  }
}
