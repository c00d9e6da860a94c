// Decides which side of each crossing is on top.
import ./parity { Parities }
import ./pattern { Link, Pass, Side }

// How a crossing's order is known.
pub type Basis =
  | surveyed
  | inferred  // by alternating from a surveyed crossing
  | guessed   // nothing that it's woven with was surveyed, so all of those could be the other way

pub data Weave {
  tops: List<Side>,
  bases: List<Basis>,
  conflicts: List<Int>,  // the links that don't alternate, by position
}

pub fn Weave.is_over(self, pass: Pass) -> Bool { @tops[pass.crossing] == pass.side }

// Whether the strap is on top at both ends of the link, or underneath at both.
spec fn repeats(tops: [Side], link: Link) -> Bool {
  (tops[link.from.crossing] == link.from.side) == (tops[link.to.crossing] == link.to.side)
}

// `seen` has, for each crossing, the side that was seen on top. The links in `yielding` only
// alternate where the others let them. A bad choice of those costs conflicts, and nothing else.
pub fn solve(seen: [Side?], links: [Link], yielding: Set<Int> = Set()) -> Weave {
  claim result.tops.size == seen.size and result.bases.size == seen.size

  // A surveyed crossing is never reversed.
  claim every crossing, top in seen {
    if top is some(side) { result.tops[crossing] == side }
  }

  // Nothing that was worked out is passed off as surveyed, nor the other way round.
  claim every crossing, top in seen { (result.bases[crossing] is :surveyed) == (top is not none) }

  // The conflicts are exactly the links that don't alternate.
  claim every id, link in links { result.conflicts.has(id) == repeats(result.tops, link) }
  claim every id in result.conflicts { 0 <= id < links.size }

  // The item after the crossings stands for "the first side is on top".
  known = seen.size
  var parities = Parities.new(seen.size + 1)
  for crossing, top in seen {
    if top is some(side) { parities.relate(known, crossing, side is :second) }
  }

  for yields in [false, true] {
    for id, link in links {
      if yielding.has(id) != yields { continue }
      parities.relate(link.from.crossing, link.to.crossing, needs_other_side(link))
    }
  }

  reference = parities.standing(known)
  var tops = List<Side>(), bases = List<Basis>()
  for crossing, top in seen {
    standing = parities.standing(crossing)
    worked_out: Side = if standing.differs == reference.differs { :first } else { :second }
    tops.push(top else worked_out)
    bases.push(basis(top is not none, standing.root == reference.root))
  }

  conflicts = find_conflicts(tops, links)
  Weave { tops, bases, conflicts }
}

// Whether the link's two crossings need different sides on top, for it to alternate.
fn needs_other_side(link: Link) -> Bool { link.from.side == link.to.side }

table basis(was_seen: Bool, is_tied_to_evidence: Bool) -> Basis {
  true  | _     => :surveyed
  false | true  => :inferred
  false | false => :guessed
}

fn find_conflicts(tops: [Side], links: [Link]) -> List<Int> {
  var conflicts = List<Int>()
  for id, link in links {
    differ = tops[link.from.crossing] != tops[link.to.crossing]
    if differ != needs_other_side(link) { conflicts.push(id) }
  }

  conflicts
}
