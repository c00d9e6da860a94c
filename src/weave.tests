import ./samples { pattern_of, pentagram }

fn unseen(count: Size) -> List<Side?> { List<Side?>.filled(count, none) }

test "one surveyed crossing settles a whole star, either way round" {
  star = pattern_of(pentagram)
  side = each(Side.all)
  var seen = unseen(5)
  seen[3] = side
  weave = solve(seen, star.links)
  expect weave.tops[3] == side and weave.conflicts.is_empty()
  expect weave.bases == [:inferred, :inferred, :inferred, :surveyed, :inferred]
  for link in star.links { expect weave.is_over(link.from) != weave.is_over(link.to) }
}

test "straps that aren't woven with any evidence alternate, but are only guessed" {
  apart = pattern_of("{pentagram}\nline 0,200 50,250\nline 0,250 50,200")
  var seen = unseen(6)
  seen[0] = :second
  weave = solve(seen, apart.links)
  expect weave.conflicts.is_empty()
  expect weave.bases == [:surveyed, :guessed, :guessed, :guessed, :guessed, :guessed]
}

// Small puzzles, which need not be drawable, and every way of weaving them.
const few = 5
type Few = Int where 0 <= it < few
data Puzzle { seen: [Side?; few], ends: List<(Few, Side, Few, Side)> }

fn Puzzle.links(self) -> List<Link> {
  @ends.first_items(9).map(((a, a_side, b, b_side)) => {
    Link { from: Pass { crossing: a, side: a_side }, to: Pass { crossing: b, side: b_side } }
  })
}

fn alternates(tops: [Side], link: Link) -> Bool {
  [link.from, link.to].count(pass => tops[pass.crossing] == pass.side) == 1
}

// Every choice of tops that keeps what was seen.
fn all_weaves(seen: [Side?]) -> List<List<Side>> {
  List.filled_by(1 << seen.size, bits => {
    List.filled_by(seen.size, crossing => seen[crossing] else Side.all[(bits >> crossing) & 1])
  })
}

test "no conflict could be mended without making a new one" (puzzle: Puzzle) {
  links = puzzle.links()
  weave = solve(puzzle.seen, links)
  kept = links.filter(link => alternates(weave.tops, link))
  expect weave.conflicts.size == links.size - kept.size
  for tops in all_weaves(puzzle.seen) {
    if kept.all(link => alternates(tops, link)) {
      expect links.count(link => alternates(tops, link)) == kept.size
    }
  }
}

test "a crossing is guessed just if it could be the other way at no cost" (puzzle: Puzzle) {
  links = puzzle.links()
  weave = solve(puzzle.seen, links)
  kept = links.filter(link => alternates(weave.tops, link))
  as_good = all_weaves(puzzle.seen).filter(tops => kept.all(link => alternates(tops, link)))
  for crossing, top in weave.tops {
    expect (weave.bases[crossing] is :guessed) == as_good.any(tops => tops[crossing] != top)
  }
}
