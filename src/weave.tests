import ./samples { Puzzle, all_weaves, alternates, pattern_of, pentagram, unseen }

test "one surveyed crossing settles a whole star, either way round" {
  star = pattern_of(pentagram)
  side = each(Side.all)
  var seen = unseen(5)
  seen[3] = side
  weave = solve(seen, star.links)
  expect weave.tops[3] == side and weave.conflicts.is_empty()
  expect weave.bases == [:inferred, :inferred, :inferred, :surveyed, :inferred]
  for link in star.links { expect weave.is_over(link.from) != weave.is_over(link.to) }
}

test "straps that aren't woven with any evidence alternate, but are only guessed" {
  apart = pattern_of("{pentagram}\nline 0,200 50,250\nline 0,250 50,200")
  var seen = unseen(6)
  seen[0] = :second
  weave = solve(seen, apart.links)
  expect weave.conflicts.is_empty()
  expect weave.bases == [:surveyed, :guessed, :guessed, :guessed, :guessed, :guessed]
}

test "no conflict could be mended without making a new one" (puzzle: Puzzle, yielding: List<u8>) {
  links = puzzle.links()
  weave = solve(puzzle.seen, links, Set.of(yielding.map(id => Int(id) % 9)))
  kept = links.filter(link => alternates(weave.tops, link))
  expect weave.conflicts.size == links.size - kept.size
  for tops in all_weaves(puzzle.seen) {
    if kept.all(link => alternates(tops, link)) {
      expect links.count(link => alternates(tops, link)) == kept.size
    }
  }
}

test "solving only guesses what could be the other way without a new conflict" (puzzle: Puzzle) {
  links = puzzle.links()
  weave = solve(puzzle.seen, links)
  kept = links.filter(link => alternates(weave.tops, link))
  as_good = all_weaves(puzzle.seen).filter(tops => kept.all(link => alternates(tops, link)))
  for crossing, top in weave.tops {
    expect (weave.bases[crossing] is :guessed) == as_good.any(tops => tops[crossing] != top)
  }
}
