import random
import ./layers { Layers }
import ./pair_anchors { PairAnchors }
import ./pattern { Pattern }
import ./piles { find_dividers }
import ./samples {
  Lay, Rope, covers_at, heading_of, mm, partly_seen_scene, pattern_of, plain_look, scene_of,
}
import ./scene { Scene }

// Each place in the picture costs as much as the crossings that are weighed there. If those stay
// few, the time grows in step with the rope's length.
test "however long a rope is, only a few of its crossings are weighed at any place" (rope: Rope) {
  var rng = random.new(rope.seed)
  scene = scene_of(rope.text(rng.between(20, 60)))
  for crossing in scene.layers.overpasses {
    place = crossing.at.plus(heading_of(rng.below(360)).times(10_000.0 * rng.float()))
    expect scene.layers.bidders(covers_at(scene, place)).size <= 12
  }
}

// The same scene, but with all of an overlap's crossings weighed at every place in it.
fn unshortened(scene: Scene, pattern: Pattern) -> Scene {
  anchors = PairAnchors.of(pattern, scene.layers.overpasses, scene.layers.overlaps, Map())
  layers = Layers { ..scene.layers, anchors }
  Scene { ..scene, layers, dividers: find_dividers(pattern, scene.bands, layers) }
}

test "the crossings of a rope that aren't weighed at a place would make no difference there" (
  rope: Rope,
) {
  var rng = random.new(rope.seed)
  third = "line {mm(-50.0, 0.0).label()} {heading_of(rng.between(0, 9)).times(200_000.0).label()}"
  pattern = pattern_of(
    "border {rng.between(1, 3)}\n{rope.text(rng.between(5, 12))}{third}"
  ) catch _ {
    return
  }

  scene = partly_seen_scene(pattern, edit rng)
  slow = unshortened(scene, pattern)
  for _ in 0..200 {
    leg = pattern.legs[rng.below(pattern.legs.size)]
    place = leg.from.vector().plus(heading_of(rng.below(360)).times(10_000.0 * rng.float()))
    (view, expected) = (plain_look(scene, place), plain_look(slow, place))
    expect view.tone == expected.tone and view.leg == expected.leg
  }
}

test "most ropes are accepted, and have no ground between their strands" {
  lay = each(Lay.all)
  var tight = 0
  for seed in 0..u32(20) {
    scene = scene_of(Rope { seed, lay }.text(7)) catch _ { continue }
    if scene.layers.overlaps.all.any(overlap => overlap.anchors.size >= 6) { tight += 1 }
  }

  expect tight >= 12
}
