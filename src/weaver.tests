import random
import ./plain_report { could_turn, could_turn_alone }
import ./samples { Puzzle, Scribble, all_weaves, alternates, basket, pattern_of, unseen }

fn fewest_conflicts(seen: [Side?], links: [Link]) -> Int {
  counts = all_weaves(seen).map(tops => links.count(link => not alternates(tops, link)))
  counts.min() else panic("there's always a weave")
}

test "if the lines alone can alternate, no weave has fewer conflicts" (puzzle: Puzzle) {
  nothing_seen = unseen(puzzle.seen.size)
  draft = weave.solve(nothing_seen, puzzle.links())
  links = puzzle.links().filter(link => alternates(draft.tops, link))
  fitted = fit_evidence(weave.solve(nothing_seen, links), puzzle.seen, links)
  expect fitted.conflicts.size == fewest_conflicts(puzzle.seen, links)
}

test "there's no conflict if the evidence permits" (puzzle: Puzzle) {
  links = puzzle.links()
  fitted = fit_evidence(weave.solve(unseen(puzzle.seen.size), links), puzzle.seen, links)
  expect fitted.conflicts.is_empty() == (fewest_conflicts(puzzle.seen, links) == 0)
}

test "one odd crossing among the evidence costs only its own four links" {
  pattern = pattern_of(basket(12))
  plain = weave_pattern(pattern, unseen(144))
  var seen = unseen(144)
  for crossing in [0, 11, 30, 132, 143] { seen[crossing] = plain.tops[crossing] }
  seen[77] = plain.tops[77].other()

  woven = weave_pattern(pattern, seen)
  expect woven.conflicts.size == 4
  for crossing, top in woven.tops { expect (top == plain.tops[crossing]) == (crossing != 77) }
}

// The basket of 12, with the level strap at this height lost between two places.
fn torn(lines: Str, height: Int, from: Int, to: Int) -> Text {
  remains = "line -20,{height} {from},{height}\nline {to},{height} 350,{height}"
  lines.replace("line -20,{height} 350,{height}", remains)
}

test "a lost stretch of strap costs a conflict on each strap that it crossed, and no more" {
  lost_crossings = each(1..4)
  pattern = pattern_of(torn(basket(12), 150, 135, 135 + 30 * lost_crossings))
  woven = weave_pattern(pattern, unseen(pattern.crossings.size))
  expect woven.conflicts.size == lost_crossings
}

test "each of several losses is mended close by" {
  pattern = pattern_of(torn(torn(basket(12), 240, 75, 135), 90, 225, 255))
  woven = weave_pattern(pattern, unseen(pattern.crossings.size))
  expect woven.conflicts.size == 3
}

test "a pattern with only two loose ends gets the fewest conflicts" (scribble: Scribble) {
  pattern = pattern_of(scribble.text()) catch _ { return }
  if pattern.crossings.size > 8 or pattern.straps.count(strap => not strap.is_closed) > 1 { return }
  seen = unseen(pattern.crossings.size)
  expect weave_pattern(pattern, seen).conflicts.size == fewest_conflicts(seen, pattern.links)
}

// A crossing is only guessed if it could be the other way with no more conflicts. It's only
// inferred if it couldn't, or else if the lines don't alternate and it couldn't by itself.
fn check_bases(woven: Weave, seen: [Side?], links: [Link], do_lines_alternate: Bool) {
  for crossing, basis in woven.bases {
    if basis is :surveyed { continue }
    if basis is :guessed or do_lines_alternate {
      expect (basis is :guessed) == could_turn(crossing, woven.tops, seen, links)
    } else {
      expect not could_turn_alone(crossing, woven.tops, links)
    }
  }
}

test "a crossing is guessed just if the other way is as good" (puzzle: Puzzle) {
  draft = weave.solve(unseen(puzzle.seen.size), puzzle.links())
  fitted = fit_evidence(draft, puzzle.seen, puzzle.links())
  check_bases(fitted, puzzle.seen, puzzle.links(), draft.conflicts.is_empty())
}

test "in a basket that's whole or torn, a crossing is guessed just if the other way is as good" (
  seed: u32,
  is_torn: Bool,
) {
  var rng = random.new(seed)
  lines = if is_torn {
    basket(4).replace("line -20,30 110,30", "line -20,30 15,30\nline 45,30 110,30")
  } else {
    basket(4)
  }

  pattern = pattern_of(lines)
  var seen = unseen(pattern.crossings.size)
  for _ in 0..rng.between(2, 6) { seen[rng.below(seen.size)] = rng.choice(Side.all) }
  check_bases(weave_pattern(pattern, seen), seen, pattern.links, not is_torn)
}
