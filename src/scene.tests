import random
import ./plain_bands { Model }
import ./samples {
  Pile, Remnant, Scribble, crossings_and_tucks, heading_of, mm, pattern_of, plain_look, scene_of,
  some_seen, woven, woven_scene,
}
import ./weaver { weave_pattern }

table letter(tone: Tone) -> Str {
  :ground      => "."
  :border      => "#"
  :plaster     => "o"
  :inferred    => "i"
  :guessed     => "g"
  :lost_ground => "-"
  :rebuilt     => "r"
}

// Samples the middle of each square millimeter, within `reach` of a place on the x axis.
pub fn sketch(scene: Scene, x: Int, reach: Int) -> Text {
  rows = List.filled_by(2 * reach, row => {
    tones = List.filled_by(2 * reach, column => {
      plain_look(scene, mm(F64(x + column - reach) + 0.5, F64(reach - row) - 0.5)).tone
    })

    tones.map(letter).join("")
  })

  rows.join("\n")
}

pub const ladder = "width 6\nline -20,0 50,0\nline 0,-20 0,20\nline 30,-20 30,20"

test "the upper strap's borders run through a crossing, and only an unseen one is tinted" {
  scene = scene_of("{ladder}\nover 0,0 toward 9,0")
  expect sketch(scene, 0, 4) == """
    .#oooo#.
    ########
    oooooooo
    oooooooo
    oooooooo
    oooooooo
    ########
    .#oooo#.
    """
  expect sketch(scene, 30, 4) == """
    .#oooo#.
    ##iiii##
    o#iiii#o
    o#iiii#o
    o#iiii#o
    o#iiii#o
    ##iiii##
    .#oooo#.
    """
  expect plain_look(scene_of(ladder), mm(30.0, 0.0)).tone == :guessed
}

test "in a loss the ground and a plain face change, even at a crossing that was seen" {
  scene = scene_of("{ladder}\nover 0,0 toward 9,0\nloss 0,-9 30,-9 30,9 0,9")
  expect sketch(scene, 0, 4).lines()[..3].join(" ") == ".#oorr#- ######## oooorrrr"
  expect sketch(scene, 30, 4).lines()[..3].join(" ") == "-#rroo#. ##iiii## r#iiii#o"
}

test "where two crossings share an overlap, a border divides their straps" {
  lines = "width 6\nline -40,0 40,0\nline -40,-9 0,1 40,-9\nover -4,0 toward -40,0"
  scene = scene_of(lines)
  expect [-4.0, -0.6, 0.0, 0.6, 4.0].map(x => plain_look(scene, mm(x, 0.0)).tone)
    == [:plaster, :plaster, :border, :inferred, :inferred]
}

test "no border divides two crossings that have the same strap on top" {
  lines = "width 6\nline -40,0 40,0\nline -40,-9 0,1 40,-9"
  scene = scene_of("{lines}\nover -4,0 toward -40,0\nover 4,0 toward 40,0")
  expect plain_look(scene, mm(each(-4.0, 0.0, 0.2, 4.0), 0.0)).tone == :plaster
}

// Places near the pieces' sides, their joints and the crossings.
fn places_to_try(pattern: Pattern, model: Model, edit rng: random.Rng) -> List<Vector> {
  var places = List<Vector>()
  sides = model.sides()
  for _ in 0..40 {
    aside = heading_of(rng.below(360)).times(2.0 * F64(pattern.border) * rng.float())
    places.push(sides[rng.below(sides.size)].at(rng.float()).plus(aside))
    away = heading_of(rng.below(360)).times(10_000.0 * rng.float())
    places.push(pattern.legs[rng.below(pattern.legs.size)].to.vector().plus(away))
    if rng.choice(crossings_and_tucks(pattern)) is some(crossing) {
      places.push(crossing.at.plus(away))
    }
  }

  places
}

pub fn check_against_model(lines: Str, seed: u32) {
  pattern = pattern_of(lines) catch _ { return }
  var rng = random.new(seed)
  weave = weave_pattern(pattern, some_seen(pattern, edit rng))
  (scene, model) = (woven_scene(pattern, weave), Model.of(pattern, weave))
  for place in places_to_try(pattern, model, edit rng) {
    expect model.allowed(place).has(plain_look(scene, place).tone)
  }
}

test "each place has the tone that a model of the rules gives it" (
  remnant: Remnant,
  scribble: Scribble,
  pile: Pile,
) {
  check_against_model(pile.text(), pile.seed)
  check_against_model(remnant.text(), remnant.seed)
  check_against_model(scribble.text(), scribble.seed)
}

// A generated case found this. A hairpin's two sides overlap, and one then turns across the other.
test "the model knows that a loop's layers reach past its crossing" {
  check_against_model(Remnant { seed: 66_277_862, is_square: true }.text(), 66_277_862)
}

test "the model seldom leaves a choice" {
  is_remnant = each(true, false)
  var rng = random.new(1), counts = List<Int>()
  for seed in 0..u32(20) {
    lines = if is_remnant {
      Remnant { seed, is_square: seed % 2 == 0 }.text()
    } else {
      Scribble { seed, is_on_lattice: seed % 2 == 0 }.text()
    }

    (pattern, weave) = woven(lines) catch _ { continue }
    model = Model.of(pattern, weave)
    for place in places_to_try(pattern, model, edit rng) { counts.push(model.allowed(place).size) }
  }

  expect 100 * counts.count(count => count == 1) >= 80 * counts.size
}
