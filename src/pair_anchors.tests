import random
import ./geometry { Vector }
import ./layers { check_crossings }
import ./pattern { Pass }
import ./samples { Rope, heading_of, legs_at, pattern_of, plain_look, some_seen, star, woven_scene }
import ./weaver { weave_pattern }

// The legs that a strap goes along from a crossing, until it's halfway to the next one each way.
fn run_through(pattern: Pattern, pass: Pass) -> List<Int> {
  (passage, strap) = (pattern.passage(pass), pattern.straps[pattern.leg_of(pass).strap])
  var run = List<Int>()
  for is_onward in [true, false] {
    var left = strap.length
    for link in pattern.links {
      if pass != (if is_onward { link.from } else { link.to }) { continue }
      length = pattern.passage(link.to).along - pattern.passage(link.from).along
      left = (if length > 0.0 { length } else { length + strap.length }) / 2.0
    }

    var id = if is_onward { passage.leaving } else { passage.arriving }
    var at = pattern.crossings[pass.crossing].at
    while left > 0.0 {
      run.push(id)
      leg = pattern.legs[id]
      (end, next) = if is_onward { (leg.to, leg.next) } else { (leg.from, leg.previous) }
      left -= at.distance(end.vector())
      at = end.vector()
      id = next else break
    }
  }

  run
}

// Rule 1 of NOTES.md, for each crossing's whole part of the picture: the places that are nearest to
// it. Its lower run never shows over its upper one. With just two strands, nor does anything else.
fn check_runs(lines: Str, seed: u32, has_two_strands: Bool) {
  pattern = pattern_of(lines) catch _ { return }
  var rng = random.new(seed)
  seen = some_seen(pattern, edit rng)
  weave = weave_pattern(pattern, seen)
  scene = woven_scene(pattern, weave)
  for _ in 0..300 {
    leg = pattern.legs[rng.below(pattern.legs.size)]
    aside = heading_of(rng.below(360)).times(F64(leg.width) * rng.float() / 2.0)
    place = leg.from.vector().toward(leg.to.vector(), rng.float()).plus(aside)
    crossing = pattern.crossings.find_min_by(each => each.at.distance(place)) else return
    side = seen[crossing] else weave.tops[crossing]
    upper = run_through(pattern, Pass { crossing, side })
    lower = run_through(pattern, Pass { crossing, side: side.other() })
    shown = plain_look(scene, place).leg else continue
    is_upper_hidden = not upper.has(shown)
      and legs_at(scene, place).any(id => upper.has(id) and scene.layers.are_layered(id, shown))
    expect not (is_upper_hidden and (has_two_strands or lower.has(shown)))
  }
}

fn check_rope(rope: Rope) {
  crossings = 3 + rope.seed % 9
  lines = rope.text(crossings)

  // Two breaks part a rope, so what's beyond either of them goes by its own part's crossings.
  check_runs(lines, rope.seed, rope.lay is not :broken_ring or crossings % 2 == 1)
  check_crossings(lines, rope.seed)
}

test "in a rope, each upper run stays on top until halfway to the next crossing" (seed: u32) {
  check_rope(Rope { seed, lay: :straight })
}

test "in a rope ring of one strap or two, each upper run stays on top until halfway" (seed: u32) {
  check_rope(Rope { seed, lay: :ring })
}

test "in a rope ring that has a break, each upper run stays on top until halfway" (seed: u32) {
  check_rope(Rope { seed, lay: :broken_ring })
}

test "no part of a crossing is reversed in a star of one strap, however wide" (seed: u32) {
  var rng = random.new(seed)
  (points, skip) =
    rng.choice([(5, 2), (7, 2), (7, 3), (8, 3), (9, 2), (10, 3)]) else panic("there are six")
  check_runs("width {rng.between(6, 30)}\n{star(points, skip)}", seed, false)
}

// One strap that goes round `laps` times, and swings out and in `swings` times on the way.
fn coil(laps: Int, swings: Int, steps: Int, swing: F64) -> Text {
  points = List.filled_by(steps, step => {
    angle = F64(360 * step).to_radians() / F64(steps)
    heading = Vector { x: (F64(laps) * angle).cos(), y: (F64(laps) * angle).sin() }
    heading.times(40_000.0 + swing * (F64(swings) * angle).cos()).label()
  })

  "loop {points.join(" ")}"
}

test "no part of a crossing is reversed in a ring of three strands that are one strap" (seed: u32) {
  var rng = random.new(seed)
  swings = rng.choice([4, 5, 7]) else panic("there are three")
  check_runs(
    coil(3, swings, swings * rng.between(6, 18), 2000.0 + 6000.0 * rng.float()),
    seed,
    false,
  )
}

// The runs cross at -40,0. At 40,0 they're 6 mm apart, so the middle of the ring is on both faces.
test "in a ring with only one crossing, the runs change places on the far side, across a border" {
  pattern = pattern_of("snap 0.05\n{coil(2, 1, 50, 3000.0)}")
  scene = woven_scene(pattern, weave_pattern(pattern, [some(each(Side.all))]))
  dark = List.filled_by(1440, step => F64(step - 720) / 4.0).filter(degrees => {
    heading = Vector { x: degrees.to_radians().cos(), y: degrees.to_radians().sin() }
    plain_look(scene, heading.times(39_700.0)).tone == :border
  })

  expect not dark.is_empty() and dark.all(degrees => degrees.abs() < 25.0)
}
