import random
import ./panels { Saltire, measuring_error }
import ./pattern { Pass, Side }
import ./plain_bands { face }
import ./samples {
  Pile, Scribble, heading_of, legs_at, mm, pattern_of, plain_look, scene_of, some_seen, woven_scene,
}
import ./strays
import ./weaver { weave_pattern }

// A generated case found this. The zigzag's three legs all share one overlap with the other strap.
test "a strap that folds over itself shows the right fold at each crossing" {
  zigzag = "line 36,194 21,121 25,177 28,10"
  scene = scene_of("{zigzag}\nline 9,162 193,189\nover 25.227,164.381 toward 28,10")
  expect plain_look(scene, mm(25.227, 164.381)).leg == 2
}

// The loop is narrower than its band, so its two sides are merged all the way to the crossing.
test "a strap that's on top of a narrow loop has its border, in however many pieces" {
  lines = each(
    "line -40,-20 16,8 24,0 16,-8 -40,20",
    "line -40,-20 -20,-10 -2,-1 2,1 16,8 24,0 16,-8 2,-1 -2,1 -20,10 -40,20",
  )
  scene = scene_of("width 20\n{lines}\nover 0,0 toward 16,8")
  expect [-8.0, -9.5, -11.0].map(x => plain_look(scene, mm(x, -x / 2.0).times(1.118)).tone)
    == [:plaster, :border, :plaster]
}

// A strap that comes up from the left, crosses itself at 0,0 and leaves to the upper left. Each of
// its sides is cut into a few pieces or many.
fn looped_line(degrees: Int, width: F64, edit rng: random.Rng) -> Text {
  (rising, falling) = (heading_of(degrees), heading_of(-degrees))
  size = width * (0.5 + 2.0 * rng.float())
  corners = [
    rising.times(-60_000.0),
    rising.times(size),
    Vector { x: size * (1.0 + rng.float()), y: 0.0 },
    falling.times(size),
    falling.times(-60_000.0),
  ]

  var line = "line {corners[0].label()}"
  for index in 1..corners.size {
    (from, to) = (corners[index - 1], corners[index])
    count = rng.between(1, (from.distance(to) / 3000.0).to_int_clamped(1, 20))
    for cut in 1..=count {
      line.add(" {from.toward(to, F64(cut) / F64(count)).label()}")
    }
  }

  line
}

test "whatever its loop, a strap's tail goes under the border of the part on top" (seed: u32) {
  var rng = random.new(seed)
  (degrees, width) = (rng.between(15, 45), 1000.0 * F64(rng.between(8, 24)))
  side = 2 * rng.below(2) - 1
  (upper, lower) = (heading_of(side * degrees), heading_of(-side * degrees))
  scene = scene_of("""
    snap 0.1
    width {width / 1000.0}
    {looped_line(degrees, width, edit rng)}
    over 0,0 toward {upper.times(-30_000.0).label()}
    """)

  // The upper band's face, its border, and the tail's face beyond. Snapping may shift them a
  // little.
  tones = [-2000.0, -500.0, 1000.0].map(past_edge => {
    along = (width / 2.0 + past_edge) / lower.cross(upper).abs()
    plain_look(scene, lower.times(-along)).tone
  })

  expect tones == [:plaster, :border, :plaster]
}

// A generated case found this. Snapping makes these lines touch 3 mm from where they cross.
test "lines that wobble where they cross still show the surveyed strap on top" {
  scene = scene_of("""
    line 50,5.3 2.57,0.4 1.7,-0.03 0.82,0.1 -0.41,-0.13 -1.07,0.08 -2.01,-0.41 -2.92,-0.36 -50,-5.3
    line 45,22 2.69,1.52 1.8,1.09 1.15,0.75 0.21,0.1 -0.88,-0.19 -1.35,-0.76 -2.68,-1.07 -45,-22
    over 0,0 toward -45,-22
    """)
  for step in -100..=100 {
    expect plain_look(scene, mm(0.45, 0.22).times(F64(step) / 2.0)).tone == :plaster
  }
}

// The bands' edges are rough, so this keeps to the middle 4 mm of the upper one.
fn check_shaky_overlap(seed: u32) {
  var rng = random.new(seed)
  pattern = pattern_of(Saltire.draw(measuring_error, edit rng).text) catch _ { return }
  top = Pass { crossing: 0, side: Side.all[rng.below(2)] }
  weave = weave_pattern(pattern, [some(top.side)])
  scene = woven_scene(pattern, weave)

  // A spike of one band may reach the other, away from where the crossing's overlap has them both.
  for stray in strays.sort_out(pattern, scene.bands, weave).1 {
    legs = legs_at(scene, stray.at)
    expect pattern.legs[stray.upper].strap != pattern.legs[stray.lower].strap
    expect legs.all(
      a => legs.all(b => scene.layers.overlaps.contact(a, b) is not some(:layered(0, _)))
    )
  }

  upper = pattern.straps[pattern.leg_of(top).strap]
  (start, end) =
    (pattern.legs[upper.first_leg].from.vector(), pattern.legs[upper.last_leg].to.vector())
  for _ in 0..50 {
    aside = end.minus(start).unit().left().times(4000.0 * (rng.float() - 0.5))
    place = start.toward(end, 0.2 + 0.6 * rng.float()).plus(aside)
    expect plain_look(scene, place).tone == :plaster
  }
}

test "shaky lines overlap only at their crossing, and the upper one's face is clean" (seed: u32) {
  check_shaky_overlap(seed)
}

// A generated case found this.
test "shaky lines may also overlap where a spike really reaches across" {
  check_shaky_overlap(23_479)
}

// Some crossings are surveyed at random, so the weave has conflicts, and many bands are crowded.
pub fn check_crossings(lines: Str, seed: u32) {
  pattern = pattern_of(lines) catch _ { return }
  var rng = random.new(seed)
  seen = some_seen(pattern, edit rng)
  weave = weave_pattern(pattern, seen)
  scene = woven_scene(pattern, weave)
  for id, crossing in pattern.crossings {
    top = Pass { crossing: id, side: seen[id] else weave.tops[id] }
    upper = pattern.leg_of(top)

    // If a strap ends here, the crossing is on its very edge, so step 10 micrometers into it.
    ending = [crossing.first, crossing.second].first_where(passage => {
      leg = pattern.legs[passage.leaving]
      leg.from.vector() == crossing.at and leg.previous is none or leg.to.vector() == crossing.at
    })

    var place = crossing.at
    if ending is some(passage) {
      leg = pattern.legs[passage.leaving]
      place = place.toward(leg.from.vector().toward(leg.to.vector(), 0.5), 20.0 / leg.length())
    }

    view = plain_look(scene, place)
    shown = view.leg else panic("nothing shows")
    expect pattern.legs[shown].strap == upper.strap
    expect not scene.layers.are_layered(shown, pattern.passage(top).leaving)

    // The border across a strap's end may lie on the crossing.
    (strap, along) = (pattern.straps[upper.strap], pattern.passage(top).along)
    if strap.is_closed or scene.border < along < strap.length - scene.border {
      expect view.tone == face(weave.bases[id])
    }
  }
}

test "the strap that shows at each crossing is the one that was put on top" (
  scribble: Scribble,
  pile: Pile,
) {
  check_crossings(scribble.text(), scribble.seed)
  check_crossings(pile.text(), pile.seed)
}
