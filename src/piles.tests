import random
import ./plain_bands { is_halfway }
import ./samples {
  Pile, Remnant, Scribble, crossings_and_tucks, heading_of, mm, partly_seen_scene, pattern_of,
  plain_look, scene_of, star,
}
import ./scene { View }

fn show_two_straps(pattern: Pattern, one: View, other: View) -> Bool {
  (some(a), some(b)) = (one.leg, other.leg) else return false
  pattern.legs[a].strap != pattern.legs[b].strap
}

// How thick a line has to be here. It may be thinner to avoid a crossing, and so may one that's
// halfway between two which are less than two borders apart. Its rounded ends are polygons.
fn least_thickness(pattern: Pattern, place: Vector) -> F64 {
  border = F64(pattern.border)
  all = crossings_and_tucks(pattern)
  near = all.count(each => each.at.distance(place) < 3.0 * border)
  is_on_thin_seam = all.any(a => all.any(b => {
    a.at.distance(b.at) < 2.0 * border and is_halfway(a, b, place, 2.0 * border)
  }))

  if near > 1 or is_on_thin_seam { 20.0 } else if near == 1 { 0.45 * border } else { 0.97 * border }
}

// Walks about the crossings, and closes in on each place where the strap that shows changes. Faces
// have to be a line apart across it, in every direction.
pub fn check_changes(lines: Str, seed: u32) {
  pattern = pattern_of(lines) catch _ { return }
  var rng = random.new(seed)
  scene = partly_seen_scene(pattern, edit rng)
  for _ in 0..60 {
    crossing = rng.choice(scene.layers.overpasses) else return
    var from = crossing.at.plus(heading_of(rng.below(360)).times(10_000.0 * rng.float()))
    var to = from.plus(heading_of(rng.below(360)).times(5000.0))
    start = plain_look(scene, from)
    if not show_two_straps(pattern, start, plain_look(scene, to)) { continue }
    while from.distance(to) > 1.0 {
      middle = from.toward(to, 0.5)
      if show_two_straps(pattern, start, plain_look(scene, middle)) {
        to = middle
      } else {
        from = middle
      }
    }

    gap = least_thickness(pattern, from)
    for _ in 0..8 {
      across = heading_of(rng.below(360)).times(gap)
      near = from.minus(across.times(rng.float()))
      views = [plain_look(scene, near), plain_look(scene, near.plus(across))]
      expect views.any(view => view.tone is :border)
        or not show_two_straps(pattern, views[0], views[1])
    }
  }
}

test "the faces of two straps have a whole border between them" (
  pile: Pile,
  scribble: Scribble,
  remnant: Remnant,
) {
  check_changes(pile.text(), pile.seed)
  check_changes(scribble.text(), scribble.seed)
  check_changes(remnant.text(), remnant.seed)
}

// In a regular star, the lines halfway between crossings often lie just along the bands' sides.
test "the faces of a star's straps have a whole border between them" (seed: u32) {
  var rng = random.new(seed)
  (points, skip) =
    rng.choice([(8, 2), (9, 3), (10, 4), (12, 3), (12, 4)]) else panic("there are five")
  check_changes("width {rng.between(6, 30)}\n{star(points, skip)}", seed)
}

// The upright strap ends under the level one, which lies under the slanting one from there on.
test "a line that would cover a crossing's point moves to the other side, and is as thick" {
  scene = scene_of("""
    width 14
    line -60,0 60,0
    line 0,-60 0,0
    line -44,-14 56,26
    over 0,0 toward 60,0
    over -9,0 toward 56,26
    """)
  views = [-0.05, 0.05, 0.95, 1.05].map(y => plain_look(scene, mm(0.0, y)))
  expect views.map(view => view.tone) == [:plaster, :border, :border, :plaster]
  expect views[0].leg != views[3].leg
}
