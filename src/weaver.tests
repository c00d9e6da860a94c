import ./samples { Puzzle, all_weaves, alternates, basket, pattern_of, unseen }

fn fewest_conflicts(seen: [Side?], links: [Link]) -> Int {
  counts = all_weaves(seen).map(tops => links.count(link => not alternates(tops, link)))
  counts.min() else panic("there's always a weave")
}

test "if the lines alone can alternate, no weave has fewer conflicts" (puzzle: Puzzle) {
  nothing_seen = unseen(puzzle.seen.size)
  draft = weave.solve(nothing_seen, puzzle.links())
  links = puzzle.links().filter(link => alternates(draft.tops, link))
  fitted = fit_evidence(weave.solve(nothing_seen, links), puzzle.seen, links)
  expect fitted.conflicts.size == fewest_conflicts(puzzle.seen, links)
}

test "there's no conflict if the evidence permits" (puzzle: Puzzle) {
  links = puzzle.links()
  fitted = fit_evidence(weave.solve(unseen(puzzle.seen.size), links), puzzle.seen, links)
  expect fitted.conflicts.is_empty() == (fewest_conflicts(puzzle.seen, links) == 0)
}

test "one odd crossing among the evidence costs only its own four links" {
  pattern = pattern_of(basket(12))
  plain = weave_pattern(pattern, unseen(144))
  var seen = unseen(144)
  for crossing in [0, 11, 30, 132, 143] { seen[crossing] = plain.tops[crossing] }
  seen[77] = plain.tops[77].other()

  woven = weave_pattern(pattern, seen)
  expect woven.conflicts.size == 4
  for crossing, top in woven.tops { expect (top == plain.tops[crossing]) == (crossing != 77) }
}
