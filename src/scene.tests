import random
import ./pattern { Pass, Side }
import ./samples { Scribble, mm, pattern_of, plain_look, scene_of, unseen }
import ./weaver

table letter(tone: Tone) -> Str {
  :ground   => "."
  :border   => "#"
  :plaster  => "o"
  :inferred => "i"
  :guessed  => "g"
}

// Samples the middle of each square millimeter, within `reach` of a place on the x axis.
fn sketch(scene: Scene, x: Int, reach: Int) -> Text {
  rows = List.filled_by(2 * reach, row => {
    tones = List.filled_by(2 * reach, column => {
      plain_look(scene, mm(F64(x + column - reach) + 0.5, F64(reach - row) - 0.5)).tone
    })

    tones.map(letter).join("")
  })

  rows.join("\n")
}

const ladder = "width 6\nline -20,0 50,0\nline 0,-20 0,20\nline 30,-20 30,20"

test "the upper strap's borders run through a crossing, and only an unseen one is tinted" {
  scene = scene_of("{ladder}\nover 0,0 toward 9,0")
  expect sketch(scene, 0, 4) == """
    .#oooo#.
    ########
    oooooooo
    oooooooo
    oooooooo
    oooooooo
    ########
    .#oooo#.
    """
  expect sketch(scene, 30, 4) == """
    .#oooo#.
    ##iiii##
    o#iiii#o
    o#iiii#o
    o#iiii#o
    o#iiii#o
    ##iiii##
    .#oooo#.
    """
  expect plain_look(scene_of(ladder), mm(30.0, 0.0)).tone == :guessed
}

test "where two crossings share an overlap, a border divides their straps" {
  lines = "width 6\nline -40,0 40,0\nline -40,-9 0,1 40,-9\nover -4,0 toward -40,0"
  scene = scene_of(lines)
  expect [-4.0, -0.6, 0.0, 0.6, 4.0].map(x => plain_look(scene, mm(x, 0.0)).tone)
    == [:plaster, :plaster, :border, :inferred, :inferred]
}

// A generated case found this. The zigzag's three legs all share one overlap with the other strap.
test "a strap that folds over itself shows the right fold at each crossing" {
  zigzag = "line 36,194 21,121 25,177 28,10"
  scene = scene_of("{zigzag}\nline 9,162 193,189\nover 25.227,164.381 toward 28,10")
  expect plain_look(scene, mm(25.227, 164.381)).leg == 2
}

// Some crossings are surveyed at random, so the weave has conflicts, and many bands are crowded.
test "the strap that shows at each crossing is the one that was put on top" (scribble: Scribble) {
  pattern = pattern_of(scribble.text()) catch _ { return }
  var rng = random.new(scribble.seed), seen = unseen(pattern.crossings.size)
  for edit top in seen {
    if rng.chance(0.5) { top = rng.choice(Side.all) }
  }

  scene = Scene.of(pattern, weaver.weave_pattern(pattern, seen))
  for id, crossing in pattern.crossings {
    top = Pass { crossing: id, side: seen[id] else scene.weave.tops[id] }
    upper = pattern.leg_of(top)

    // If a strap ends here, the crossing is on its very edge, so step 10 micrometers into it.
    ending = [crossing.first, crossing.second].first_where(passage => {
      leg = pattern.legs[passage.leaving]
      leg.from.vector() == crossing.at and leg.previous is none or leg.to.vector() == crossing.at
    })

    var place = crossing.at
    if ending is some(passage) {
      leg = pattern.legs[passage.leaving]
      place = place.toward(leg.from.vector().toward(leg.to.vector(), 0.5), 20.0 / leg.length())
    }

    view = plain_look(scene, place)
    shown = view.leg else panic("nothing shows")
    expect pattern.legs[shown].strap == upper.strap
    expect not scene.are_layered(shown, pattern.passage(top).leaving)

    // The border across a strap's end may lie on the crossing.
    (strap, along) = (pattern.straps[upper.strap], pattern.passage(top).along)
    if strap.is_closed or scene.border < along < strap.length - scene.border {
      expect view.tone == tint(scene.weave.bases[id])
    }
  }
}
