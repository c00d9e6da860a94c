// Decides which side of each crossing is on top.
part toss_ups, weave_proof

import ./parity { Parities }
import ./pattern { Link, Pass, Side }

// How a crossing's order is known.
pub type Basis =
  | surveyed
  | inferred  // by alternating from a surveyed crossing
  | guessed   // a weave that keeps the evidence has it the other way, with no more conflicts

pub data Weave {
  tops: List<Side>,
  bases: List<Basis>,
  conflicts: List<Int>,  // the links that don't alternate, by position
}

pub fn Weave.is_over(self, pass: Pass) -> Bool { @tops[pass.crossing] == pass.side }

// Whether the strap is on top at both ends of the link, or underneath at both.
spec fn repeats(tops: [Side], link: Link) -> Bool {
  (tops.get(link.from.crossing) == link.from.side) == (tops.get(link.to.crossing) == link.to.side)
}

// Whether `tops` has a side for each crossing, and reverses none that was surveyed. `seen` has, for
// each crossing, the side that was seen on top.
spec fn keeps_evidence(tops: [Side], seen: [Side?]) -> Bool {
  tops.size == seen.size and every crossing, top in seen {
    if top is some(side) { tops[crossing] == side }
  }
}

// Nothing that was worked out is passed off as surveyed, nor the other way round.
spec fn marks_surveyed(bases: [Basis], seen: [Side?]) -> Bool {
  bases.size == seen.size
    and every crossing, top in seen { (bases[crossing] is :surveyed) == (top is not none) }
}

// The conflicts are exactly the links that don't alternate. They're in order, so none comes twice.
spec fn lists_conflicts(conflicts: [Int], tops: [Side], links: [Link]) -> Bool {
  (every id, link in links { conflicts.has(id) == repeats(tops, link) })
    and (every id in conflicts { 0 <= id < links.size })
    and every at in 1..conflicts.size { conflicts[at - 1] < conflicts[at] }
}

// If any weave that keeps the evidence alternates everywhere, there's no conflict.
spec fn alternates_if_possible(weave: Weave, seen: [Side?], links: [Link]) -> Bool {
  every other: List<Side> {
    if keeps_evidence(other, seen) and every link in links { not repeats(other, link) } {
      weave.conflicts.is_empty()
    }
  }
}

// Whether `other` keeps the evidence, and alternates wherever `tops` does.
spec fn is_rival(other: [Side], tops: [Side], seen: [Side?], links: [Link]) -> Bool {
  keeps_evidence(other, seen)
    and every link in links { repeats(tops, link) or not repeats(other, link) }
}

// Even where some conflict can't be avoided, none could be mended without making another.
spec fn has_no_needless_conflict(tops: [Side], seen: [Side?], links: [Link]) -> Bool {
  every other: List<Side> {
    if is_rival(other, tops, seen, links) {
      every link in links { repeats(other, link) == repeats(tops, link) }
    }
  }
}

// An inferred crossing can't be the other way without a new conflict.
spec fn infers_soundly(weave: Weave, seen: [Side?], links: [Link]) -> Bool {
  every other: List<Side> {
    if is_rival(other, weave.tops, seen, links) {
      every crossing, basis in weave.bases {
        if basis is :inferred { other.get(crossing) == weave.tops.get(crossing) }
      }
    }
  }
}

spec fn conflict_count(tops: [Side], links: [Link]) -> Int {
  links.count(link => repeats(tops, link))
}

// Turning an inferred crossing alone would raise the number of conflicts.
spec fn infers_no_toss_up(weave: Weave, links: [Link]) -> Bool {
  every crossing, top in weave.tops {
    if weave.bases.get(crossing) is some(:inferred) {
      conflict_count(weave.tops.with_item_at(crossing, top.other()), links)
        > conflict_count(weave.tops, links)
    }
  }
}

// Whether a weave that keeps the evidence has the crossing the other way, with no more conflicts.
spec fn is_toss_up(crossing: Int, tops: [Side], seen: [Side?], links: [Link]) -> Bool {
  any other: List<Side> {
    keeps_evidence(other, seen)
      and other.get(crossing) != tops.get(crossing)
      and conflict_count(other, links) <= conflict_count(tops, links)
  }
}

spec fn guesses_only_toss_ups(weave: Weave, seen: [Side?], links: [Link]) -> Bool {
  every crossing, basis in weave.bases {
    if basis is :guessed { is_toss_up(crossing, weave.tops, seen, links) }
  }
}

// A guessed crossing is only linked to other guessed ones, so no evidence reaches it.
spec fn guesses_apart(bases: [Basis], links: [Link]) -> Bool {
  every link in links {
    (bases.get(link.from.crossing) is some(:guessed))
      == (bases.get(link.to.crossing) is some(:guessed))
  }
}

// All that a weave has to be, before it's reported or drawn.
pub spec fn Weave.is_right_for(self, seen: [Side?], links: [Link]) -> Bool {
  @is_solved_for(seen, links)
    and infers_no_toss_up(self, links)
    and guesses_only_toss_ups(self, seen, links)
    and if @conflicts.is_empty() { guesses_apart(@bases, links) }
}

// What holds both before and after the toss-ups are found.
pub spec fn Weave.is_solved_for(self, seen: [Side?], links: [Link]) -> Bool {
  keeps_evidence(@tops, seen)
    and marks_surveyed(@bases, seen)
    and lists_conflicts(@conflicts, @tops, links)
    and alternates_if_possible(self, seen, links)
    and has_no_needless_conflict(@tops, seen, links)
    and infers_soundly(self, seen, links)
}

// The links in `yielding` only alternate where the others let them. A bad choice of those costs
// conflicts, and nothing else. Every crossing that evidence reaches is marked as inferred.
pub fn solve(seen: [Side?], links: [Link], yielding: Set<Int> = Set()) -> Weave {
  require links.all(link => is_among(link, seen.size))
  claim result.is_solved_for(seen, links) and guesses_apart(result.bases, links)

  parities = relate_all(seen, links, yielding)
  reference = parities.standing(seen.size)
  var tops = List<Side>(), bases = List<Basis>()
  for crossing, top in seen {
    standing = parities.standing(crossing)
    worked_out: Side = if standing.differs == reference.differs { :first } else { :second }
    tops.push(top else worked_out)
    bases.push(basis(top is not none, standing.root == reference.root))
  }

  conflicts = find_conflicts(tops, links)
  weave = Weave { tops, bases, conflicts }
  proof read_off_weave_is_right(weave, parities, seen, links)
  weave
}

// Takes the evidence first, and then the links. The item after the crossings stands for "the first
// side is on top".
fn relate_all(seen: [Side?], links: [Link], yielding: Set<Int>) -> Parities {
  proved require every link in links { is_among(link, seen.size) }
  claim follows_from(result, seen, links) and knows_evidence(result, seen, seen.size)
  claim every link in links { is_settled(link, result) }

  known = seen.size
  var parities = Parities.new(seen.size + 1)
  for crossing, top in seen {
    invariant follows_from(parities, seen, links) and knows_evidence(parities, seen, crossing)
    invariant are_unrelated(parities, crossing, known)

    if top is some(side) { parities.relate(known, crossing, side is :second) }
  }

  for round, yields in [false, true] {
    for id, link in links {
      invariant follows_from(parities, seen, links) and knows_evidence(parities, seen, known)
      invariant has_settled(parities, links, yielding, round, id)

      if yielding.has(id) != yields { continue }
      parities.relate(link.from.crossing, link.to.crossing, needs_other_side(link))
    }
  }

  parities
}

fn is_among(link: Link, count: Int) -> Bool {
  0 <= link.from.crossing < count and 0 <= link.to.crossing < count
}

// Whether the link's two crossings need different sides on top, for it to alternate.
fn needs_other_side(link: Link) -> Bool { link.from.side == link.to.side }

table basis(was_seen: Bool, is_tied_to_evidence: Bool) -> Basis {
  true  | _     => :surveyed
  false | true  => :inferred
  false | false => :guessed
}

fn find_conflicts(tops: [Side], links: [Link]) -> List<Int> {
  claim lists_conflicts(result, tops, links)

  var conflicts = List<Int>()
  for id, link in links {
    if is_conflict(tops, link) { conflicts.push(id) }
  }

  conflicts
}

fn is_conflict(tops: [Side], link: Link) -> Bool {
  (tops[link.from.crossing] != tops[link.to.crossing]) != needs_other_side(link)
}
