// Decides which side of each crossing is on top.
import ./parity { Parities }
import ./pattern { Link, Pass, Side }

// How a crossing's order is known.
pub type Basis =
  | surveyed
  | inferred  // by alternating from a surveyed crossing
  | guessed   // nothing that it's woven with was surveyed, so all of those could be the other way

pub data Weave {
  tops: List<Side>,
  bases: List<Basis>,
  conflicts: List<Int>,  // the links that don't alternate, by position
}

pub fn Weave.is_over(self, pass: Pass) -> Bool { @tops[pass.crossing] == pass.side }

// Whether the strap is on top at both ends of the link, or underneath at both.
spec fn repeats(tops: [Side], link: Link) -> Bool {
  (tops.get(link.from.crossing) == link.from.side) == (tops.get(link.to.crossing) == link.to.side)
}

// Whether `tops` has a side for each crossing, and reverses none that was surveyed. `seen` has, for
// each crossing, the side that was seen on top.
spec fn keeps_evidence(tops: [Side], seen: [Side?]) -> Bool {
  tops.size == seen.size and every crossing, top in seen {
    if top is some(side) { tops[crossing] == side }
  }
}

// Nothing that was worked out is passed off as surveyed, nor the other way round.
spec fn marks_surveyed(bases: [Basis], seen: [Side?]) -> Bool {
  bases.size == seen.size
    and every crossing, top in seen { (bases[crossing] is :surveyed) == (top is not none) }
}

// The conflicts are exactly the links that don't alternate. They're in order, so none comes twice.
spec fn lists_conflicts(weave: Weave, links: [Link]) -> Bool {
  (every id, link in links { weave.conflicts.has(id) == repeats(weave.tops, link) })
    and (every id in weave.conflicts { 0 <= id < links.size })
    and every at in 1..weave.conflicts.size { weave.conflicts[at - 1] < weave.conflicts[at] }
}

// All that a weave has to be, before it's reported or drawn.
pub spec fn Weave.is_right_for(self, seen: [Side?], links: [Link]) -> Bool {
  keeps_evidence(@tops, seen) and marks_surveyed(@bases, seen) and lists_conflicts(self, links)
}

// The links in `yielding` only alternate where the others let them. A bad choice of those costs
// conflicts, and nothing else.
pub fn solve(seen: [Side?], links: [Link], yielding: Set<Int> = Set()) -> Weave {
  claim result.is_right_for(seen, links)

  // The item after the crossings stands for "the first side is on top".
  known = seen.size
  var parities = Parities.new(seen.size + 1)
  for crossing, top in seen {
    if top is some(side) { parities.relate(known, crossing, side is :second) }
  }

  for yields in [false, true] {
    for id, link in links {
      if yielding.has(id) != yields { continue }
      parities.relate(link.from.crossing, link.to.crossing, needs_other_side(link))
    }
  }

  reference = parities.standing(known)
  var tops = List<Side>(), bases = List<Basis>()
  for crossing, top in seen {
    standing = parities.standing(crossing)
    worked_out: Side = if standing.differs == reference.differs { :first } else { :second }
    tops.push(top else worked_out)
    bases.push(basis(top is not none, standing.root == reference.root))
  }

  conflicts = find_conflicts(tops, links)
  Weave { tops, bases, conflicts }
}

// Whether the link's two crossings need different sides on top, for it to alternate.
fn needs_other_side(link: Link) -> Bool { link.from.side == link.to.side }

table basis(was_seen: Bool, is_tied_to_evidence: Bool) -> Basis {
  true  | _     => :surveyed
  false | true  => :inferred
  false | false => :guessed
}

fn find_conflicts(tops: [Side], links: [Link]) -> List<Int> {
  var conflicts = List<Int>()
  for id, link in links {
    differ = tops[link.from.crossing] != tops[link.to.crossing]
    if differ != needs_other_side(link) { conflicts.push(id) }
  }

  conflicts
}
