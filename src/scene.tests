import random
import ./pattern { Pass, Side }
import ./samples {
  Remnant, Scribble, heading_of, is_inside, mm, pattern_of, plain_look, scene_of, unseen,
}
import ./weaver

table letter(tone: Tone) -> Str {
  :ground   => "."
  :border   => "#"
  :plaster  => "o"
  :inferred => "i"
  :guessed  => "g"
}

// Samples the middle of each square millimeter, within `reach` of a place on the x axis.
fn sketch(scene: Scene, x: Int, reach: Int) -> Text {
  rows = List.filled_by(2 * reach, row => {
    tones = List.filled_by(2 * reach, column => {
      plain_look(scene, mm(F64(x + column - reach) + 0.5, F64(reach - row) - 0.5)).tone
    })

    tones.map(letter).join("")
  })

  rows.join("\n")
}

const ladder = "width 6\nline -20,0 50,0\nline 0,-20 0,20\nline 30,-20 30,20"

test "the upper strap's borders run through a crossing, and only an unseen one is tinted" {
  scene = scene_of("{ladder}\nover 0,0 toward 9,0")
  expect sketch(scene, 0, 4) == """
    .#oooo#.
    ########
    oooooooo
    oooooooo
    oooooooo
    oooooooo
    ########
    .#oooo#.
    """
  expect sketch(scene, 30, 4) == """
    .#oooo#.
    ##iiii##
    o#iiii#o
    o#iiii#o
    o#iiii#o
    o#iiii#o
    ##iiii##
    .#oooo#.
    """
  expect plain_look(scene_of(ladder), mm(30.0, 0.0)).tone == :guessed
}

test "where two crossings share an overlap, a border divides their straps" {
  lines = "width 6\nline -40,0 40,0\nline -40,-9 0,1 40,-9\nover -4,0 toward -40,0"
  scene = scene_of(lines)
  expect [-4.0, -0.6, 0.0, 0.6, 4.0].map(x => plain_look(scene, mm(x, 0.0)).tone)
    == [:plaster, :plaster, :border, :inferred, :inferred]
}

// A generated case found this. The zigzag's three legs all share one overlap with the other strap.
test "a strap that folds over itself shows the right fold at each crossing" {
  zigzag = "line 36,194 21,121 25,177 28,10"
  scene = scene_of("{zigzag}\nline 9,162 193,189\nover 25.227,164.381 toward 28,10")
  expect plain_look(scene, mm(25.227, 164.381)).leg == 2
}

// Some crossings are surveyed at random, so the weave has conflicts, and many bands are crowded.
test "the strap that shows at each crossing is the one that was put on top" (scribble: Scribble) {
  pattern = pattern_of(scribble.text()) catch _ { return }
  var rng = random.new(scribble.seed), seen = unseen(pattern.crossings.size)
  for edit top in seen {
    if rng.chance(0.5) { top = rng.choice(Side.all) }
  }

  scene = Scene.of(pattern, weaver.weave_pattern(pattern, seen))
  for id, crossing in pattern.crossings {
    top = Pass { crossing: id, side: seen[id] else scene.weave.tops[id] }
    upper = pattern.leg_of(top)

    // If a strap ends here, the crossing is on its very edge, so step 10 micrometers into it.
    ending = [crossing.first, crossing.second].first_where(passage => {
      leg = pattern.legs[passage.leaving]
      leg.from.vector() == crossing.at and leg.previous is none or leg.to.vector() == crossing.at
    })

    var place = crossing.at
    if ending is some(passage) {
      leg = pattern.legs[passage.leaving]
      place = place.toward(leg.from.vector().toward(leg.to.vector(), 0.5), 20.0 / leg.length())
    }

    view = plain_look(scene, place)
    shown = view.leg else panic("nothing shows")
    expect pattern.legs[shown].strap == upper.strap
    expect not scene.are_layered(shown, pattern.passage(top).leaving)

    // The border across a strap's end may lie on the crossing.
    (strap, along) = (pattern.straps[upper.strap], pattern.passage(top).along)
    if strap.is_closed or scene.border < along < strap.length - scene.border {
      expect view.tone == tint(scene.weave.bases[id])
    }
  }
}

// Visits each side of each leg's outline, moved just outside of it.
fn Scene.for_each_outer_side(self, visit: fn(Int, Vector, Vector)) {
  for leg, band in @bands {
    for polygon in band.outline {
      polygon.for_each_side((from, to) => {
        outward = from.minus(to).unit().left().times(0.5)
        visit(leg, from.plus(outward), to.plus(outward))
      })
    }
  }
}

fn Scene.legs_at(self, place: Vector) -> List<Int> {
  List.filled_by(@bands.size, leg => leg).filter(leg => is_inside(place, @bands[leg].outline))
}

// Wherever a face shows, its band has to go on for a border's width in every direction. The ground
// doesn't count as the band, and nor does another strap, or a part of its own that it lies over.
fn check_borders(lines: Str, seed: u32) {
  pattern = pattern_of(lines) catch _ { return }
  scene = scene_of(lines)
  var rng = random.new(seed)
  scene.for_each_outer_side((_, from, to) => {
    for _ in 0..12 {
      beyond = from.toward(to, rng.float())
      distance = (scene.border - 5.0) * min(2.0 * rng.float(), 1.0)
      place = beyond.plus(heading_of(rng.below(360)).times(distance))
      view = plain_look(scene, place)
      if view.tone is :ground | :border { continue }

      top = view.leg else panic("a face shows")
      hidden = scene.legs_at(place).filter(leg => scene.are_layered(leg, top))
      expect scene.legs_at(beyond)
        .any(leg => pattern.legs[leg].strap == pattern.legs[top].strap and not hidden.has(leg))
    }
  })
}

test "no face shows within a border of its band's outline" (remnant: Remnant, scribble: Scribble) {
  check_borders(remnant.text(), remnant.seed)
  check_borders(scribble.text(), scribble.seed)
}

// Searches for a place within `reach` at which the band that `top` is a piece of has stopped.
fn Scene.has_edge_near(self, pattern: Pattern, top: Int, place: Vector, reach: F64) -> Bool {
  var has_edge = false
  @for_each_outer_side((owner, from, to) => {
    abreast = place.minus(from).dot(to.minus(from).unit())
    for step in -50..=50 {
      fraction = (abreast + reach * F64(step) / 50.0) / from.distance(to)
      beyond = from.toward(to, fraction.clamp(0.0, 1.0))
      if has_edge or beyond.distance(place) > reach { continue }
      has_edge = @legs_at(beyond).all(leg => {
        pattern.legs[leg].strap != pattern.legs[top].strap
          or @are_layered(leg, top)
          or @are_layered(leg, owner)
      })
    }
  })

  has_edge
}

test "between its side borders, a strap is only dark near its outline" (remnant: Remnant) {
  pattern = pattern_of(remnant.text()) catch _ { return }

  // Crowded crossings are also divided by a border.
  if pattern.crossings.size > 1 { return }
  scene = scene_of(remnant.text())
  var rng = random.new(remnant.seed)
  for id, leg in pattern.legs {
    for _ in 0..40 {
      // Half of the places are on a joint.
      along = leg.length() * (2.0 * rng.float() - 0.5).clamp(0.0, 1.0)
      aside = (F64(leg.width) - 2.0 * scene.border) * (rng.float() - 0.5)
      from_start = leg.start + along
      if min(from_start, pattern.straps[leg.strap].length - from_start) <= scene.border { continue }

      place = leg.from.vector()
        .plus(leg.direction().times(along))
        .plus(leg.direction().left().times(aside))
      view = plain_look(scene, place)
      top = view.leg else panic("the leg covers it")
      if scene.are_layered(id, top) { continue }
      expect view.tone != :border or scene.has_edge_near(pattern, top, place, 1.05 * scene.border)
    }
  }
}
