import random
import ./panels { Panel }
import ./pattern { Pass }
import ./plain_report { tucked_ends }
import ./report
import ./samples { Pile, Remnant, Scribble, pattern_of, unseen, woven }

fn tucks_in(lines: Str) -> Text {
  (pattern, weave) = woven("tuck\n{lines}")
  report.listing(pattern, weave).lines().filter(line => line.starts_with("tucked")).join("\n")
}

test "the straightest two of three arms go on, however they were entered" {
  expect tucks_in("line 0,50 0,0 50,0\nline -50,0 0,0") == "tucked end at 0,0: strap 1 under 2"
  expect tucks_in("line -50,0 0,0\nline 0,0 50,9\nline 0,50 0,0")
    == "tucked end at 0,0: strap 2 under 1"
  expect tucks_in("loop 0,0 90,0 90,90 0,90\nline 0,0 -40,-30")
    == "tucked end at 0,0: strap 1 under 1"
}

test "an end that pokes past a center line, by more than snap, crosses it" {
  expect tucks_in("line -50,0 50,0\nline 0,50 0,-0.5") == "tucked end at 0,-0.5: strap 2 under 1"
  expect tucks_in("line -50,0 50,0\nline 0,50 0,-0.6") == ""
}

test "an over line at a tuck isn't taken for the crossing beside it" {
  lines = "tuck\nline -50,0 50,0\nline 0,0 0,50\nline 4,-50 4,50\nover 0,0 toward -50,0"
  (pattern, weave) = woven(lines)
  expect pattern.tucks.size == 1 and weave.bases == [:guessed]
}

// The same panel, with each of these ends 2 mm short of the strap that it was on.
fn stopped_short(take panel: Panel, ends: [Pass]) -> Panel {
  for end in ends {
    visit = panel.visit(end)
    edit piece = panel.straps[visit.strap].pieces[visit.piece]
    gap = 2000.0 / piece.length()
    piece = if visit.fraction < 0.5 { piece.part(gap, 1.0) } else { piece.part(0.0, 1.0 - gap) }
  }

  panel
}

// Even the guesses, and the places of the conflicts, have to be the same.
test "the crossings are woven just as if each tucked end stopped short" (seed: u32) {
  var rng = random.new(seed)
  panel = Panel.draw_framed(edit rng)
  seen = plain_report.draw_evidence(panel, edit rng)
  ends = tucked_ends(panel, seen)
  var seen_elsewhere = copy seen
  for end in ends { seen_elsewhere[end.crossing] = none }

  (tucked, weave) =
    woven("tuck\n{panel.exact_lines()}{plain_report.over_lines(panel, seen, edit rng)}")
  overs = plain_report.over_lines(panel, seen_elsewhere, edit rng)
  (short, expected) = woven(stopped_short(panel, ends).exact_lines() + overs)
  expect tucked.links == short.links and weave == expected

  // A strap is known by its width.
  found = tucked.tucks.map(tuck => {
    (panel.crossing_at(tuck.at) else -1, tucked.legs[tuck.lower.leaving].width / 1000)
  })

  expect found.sorted()
    == ends.map(end => (end.crossing, panel.straps[panel.visit(end).strap].width))
}

test "the framed panels have plenty of tucks, and of crossings" {
  var rng = random.new(1), tucks = 0, places = 0
  for _ in 0..10 {
    panel = Panel.draw_framed(edit rng)
    tucks += tucked_ends(panel, unseen(panel.crossings.size)).size
    places += panel.crossings.size
  }

  expect tucks >= 50 and places - tucks >= 50
}

// Gives some of the crossings that are listed without `tuck` back as `over` lines.
fn check_accepted(lines: Str, seed: u32) {
  var rng = random.new(seed), overs = ""
  (bare, guesses) = woven(lines) catch _ { return }
  for line in report.listing(bare, guesses).lines() {
    if line.starts_with("over") and rng.chance(0.5) { overs.add("\n{line}") }
  }

  (before, _) = woven(lines + overs) catch _ { return }
  (after, _) = woven("{lines}{overs}\ntuck")
  expect after.straps == before.straps and after.legs == before.legs
  expect after.crossings.size + after.tucks.size == before.crossings.size
}

test "a survey that's accepted without tuck is accepted with it, and has the same straps" (
  scribble: Scribble,
  pile: Pile,
  remnant: Remnant,
) {
  check_accepted(scribble.text(), scribble.seed)
  check_accepted(pile.text(), pile.seed)
  check_accepted(remnant.text(), remnant.seed)
}

test "there's a tuck wherever three arms meet" (scribble: Scribble) {
  pattern = pattern_of("tuck\n{scribble.text()}") catch _ { return }
  ends = pattern.legs.flat_map(leg => [leg.from.vector(), leg.to.vector()])
  expect pattern.tucks.all(tuck => ends.count(end => end == tuck.at) == 3)
  expect pattern.crossings.all(crossing => ends.count(end => end == crossing.at) != 3)
}
