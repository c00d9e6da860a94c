// Why `solve` is right. Its parities hold all of the evidence, settle every link, and assume
// nothing else. The weave is read off them.
part of weave

// Whether the parities hold what was seen at the first `count` crossings.
spec fn knows_evidence(parities: Parities, seen: [Side?], count: Int) -> Bool {
  every crossing, top in seen {
    if crossing < count and top is some(side) {
      parities.knows(seen.size, crossing, side is :second)
    }
  }
}

// Whether no two of the items `first..=last` are related yet.
spec fn are_unrelated(parities: Parities, first: Int, last: Int) -> Bool {
  every a in first..=last {
    every b in first..a { not parities.are_related(a, b) }
  }
}

// A link is settled once it's known to alternate, or known not to.
spec fn is_settled(link: Link, parities: Parities) -> Bool {
  parities.are_related(link.from.crossing, link.to.crossing)
}

// Whether the links whose turn came before link `next` of this round are settled.
spec fn has_settled(
  parities: Parities,
  links: [Link],
  yielding: Set<Int>,
  round: Int,
  next: Int,
) -> Bool {
  every id, link in links {
    turn = if yielding.has(id) { 1 } else { 0 }
    if turn < round or turn == round and id < next { is_settled(link, parities) }
  }
}

// Whether `tops` alternates along each link that the parities say does.
spec fn keeps_links(tops: [Side], parities: Parities, links: [Link]) -> Bool {
  every link in links {
    if parities.knows(link.from.crossing, link.to.crossing, link.from.side == link.to.side) {
      not repeats(tops, link)
    }
  }
}

// A weave, as a value for each of the parities' items.
spec fn as_values(tops: [Side]) -> [Bool] { tops.map(side => side is :second) + [false] }

// Whether all that the parities hold follows from the evidence, and from the links that they keep.
spec fn follows_from(parities: Parities, seen: [Side?], links: [Link]) -> Bool {
  parities.standings.size == seen.size + 1 and every other: List<Side> {
    if keeps_evidence(other, seen) and keeps_links(other, parities, links) {
      parities.allows(as_values(other))
    }
  }
}

// Whether the tops and bases are what the parities say.
spec fn is_read_off(tops: [Side], bases: [Basis], parities: Parities, seen: [Side?]) -> Bool {
  known = parities.standings.size - 1
  tops.size == seen.size
    and bases.size == seen.size
    and seen.size <= known
    and every crossing, top in seen {
      differs = parities.standings[crossing].differs != parities.standings[known].differs
      (tops[crossing] is :second) == differs
        and bases[crossing] == basis(top is not none, parities.are_related(crossing, known))
    }
}

proof fn read_off_weave_is_right(weave: Weave, parities: Parities, seen: [Side?], links: [Link]) {
  require follows_from(parities, seen, links), knows_evidence(parities, seen, seen.size)
  require every link in links { is_among(link, seen.size) and is_settled(link, parities) }
  require is_read_off(weave.tops, weave.bases, parities, seen)
  require lists_conflicts(weave.conflicts, weave.tops, links)
  claim weave.is_solved_for(seen, links) and guesses_apart(weave.bases, links)

  // A weave that alternates everywhere fits the parities, so it agrees with them on every link.
  prove every other: List<Side> {
    if keeps_evidence(other, seen) and keeps_links(other, parities, links) {
      every link in links { repeats(weave.tops, link) == repeats(other, link) }
    }
  }

  prove if weave.conflicts.first() is some(id) { repeats(weave.tops, links[id]) }
}
