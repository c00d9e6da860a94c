import random
import ./borders { check_borders, check_faces }
import ./geometry { Vector }
import ./layers { check_crossings }
import ./piles { check_changes }
import ./samples { Fringe, Pile, Scribble, mm, partly_seen_scene, pattern_of, plain_look, scene_of }
import ./scene { Scene, check_against_model, ladder, sketch }

test "a strap is unbroken and plain over a tuck, even between crossings that are tinted" {
  expect sketch(scene_of("{ladder}\ntuck\nline 15,0 15,20"), 15, 4) == """
    .#oooo#.
    ########
    oooooooo
    oooooooo
    oooooooo
    oooooooo
    ########
    ........
    """
}

test "a strap is unbroken and plain where it's tucked under itself" {
  scene = scene_of("tuck\nline {each("0,-50 0,50 60,50 60,0 0,0", "0,0 60,0 60,50 0,50 0,-50")}")
  expect [0.5, 4.5, 8.0].map(x => plain_look(scene, mm(x, 0.0)).tone)
    == [:plaster, :border, :plaster]
}

// Two straps that cross this far above a frame's center line, and end on it.
fn crossed_ends(height: F64) -> Scene {
  scene_of(
    "tuck\nline -50,0 50,0\nline {-height},0 30,{30.0 + height}\nline {height},0 -30,{30.0 + height}"
  )
}

test "a crossing that's beside the frame goes under its edge" {
  scene = crossed_ends(each(5.0, 8.0))
  expect [3.5, 4.5, 5.5].map(y => plain_look(scene, mm(0.0, y)).tone)
    == [:plaster, :border, :guessed]
}

test "a crossing whose own point is under the frame still shows, though the tucks are plain" {
  scene = crossed_ends(4.0)
  expect [mm(0.0, 4.0), mm(-4.0, 0.1), mm(4.0, 0.1)].map(place => plain_look(scene, place).tone)
    == [:guessed, :plaster, :plaster]
}

test "a frame looks the same as if nothing were tucked under it" (seed: u32) {
  fringe = Fringe { seed, is_tangled: false }
  pattern = pattern_of(fringe.text()) catch _ { return }
  half = F64(pattern.legs[0].width) / 2.0

  // Ends that meet each other make four arms, and one that's snapped aside may bend the frame.
  frame = pattern.legs[..=pattern.straps[0].last_leg]
  if frame.any(leg => leg.to.y != 0) or pattern.crossings.any(each => each.at.y < half) { return }

  var rng = random.new(seed)
  (scene, bare) = (partly_seen_scene(pattern, edit rng), scene_of(fringe.frame()))
  for _ in 0..200 {
    place = Vector { x: 60_000.0 * (rng.float() - 0.5), y: half * (2.0 * rng.float() - 1.0) }
    view = plain_look(scene, place)
    expect view.tone == plain_look(bare, place).tone and view.leg is some(top) and top < frame.size
  }
}

// Each strap ends on the next, and all three cover the middle.
const pinwheel = "tuck\nwidth 14\nline -4,0 60,0\nline 4,0 -28,55.426\nline 0,6.928 -32,-48.497"

test "three straps that each end under the next all show, with lines between them" (seed: u32) {
  scene = scene_of(pinwheel)
  expect Set.of(
    scene.layers.overpasses.map(tuck => plain_look(scene, tuck.at.toward(mm(0.0, 2.309), 0.2)).leg)
  ).size == 3
  check_changes(pinwheel, seed)
}

test "with tucks, each crossing still shows its upper strap, and faces have a border between them" (
  fringe: Fringe,
  pile: Pile,
) {
  for (lines, seed) in [(fringe.text(), fringe.seed), ("tuck\n{pile.text()}", pile.seed)] {
    check_crossings(lines, seed)
    check_changes(lines, seed)
  }
}

test "with tucks, a strap still has its borders, and no others" (
  fringe: Fringe,
  scribble: Scribble,
) {
  for (lines, seed) in [(fringe.text(), fringe.seed), ("tuck\n{scribble.text()}", scribble.seed)] {
    check_borders(lines, seed)
    check_faces(lines, seed)
  }
}

test "with tucks, each place has the tone that the model gives it" (
  fringe: Fringe,
  scribble: Scribble,
  pile: Pile,
) {
  check_against_model(fringe.text(), fringe.seed)
  check_against_model("tuck\n{scribble.text()}", scribble.seed)
  check_against_model("tuck\n{pile.text()}", pile.seed)
}
