// Chooses where the conflicts fall, so that there are few of them. Spreading outward from the
// evidence would turn one odd crossing into a fault that runs across the whole panel.
import graph
import ./openings
import ./pattern { Link, Pattern, Side }
import ./weave { Weave }

pub fn weave_pattern(pattern: Pattern, seen: [Side?]) -> Weave {
  claim result.is_right_for(seen, pattern.links)

  nothing_seen: List<Side?> = seen.map(_ => none)
  var draft = weave.solve(nothing_seen, pattern.links)
  if not draft.conflicts.is_empty() {
    yielding = openings.links_to_yield(pattern, draft.conflicts)
    draft = weave.solve(nothing_seen, pattern.links, yielding)
  }

  fit_evidence(draft, seen, pattern.links)
}

// The draft ignores the evidence. Some surveyed crossings agree with it, and the rest lie in
// regions that have to be reversed. Each link that leaves such a region is a conflict, so the best
// regions are a minimum cut between the two groups.
fn fit_evidence(draft: Weave, seen: [Side?], links: [Link]) -> Weave {
  claim result.is_right_for(seen, links)

  (agreeing, disagreeing) = (seen.size, seen.size + 1)
  var edges = links.map(link => (link.from.crossing, link.to.crossing))
  var capacities = List.filled(links.size, u32(1))
  for id in draft.conflicts { capacities[id] = 0 }

  for crossing, top in seen {
    side = top else continue
    edges.push((crossing, if side == draft.tops[crossing] { agreeing } else { disagreeing }))
    capacities.push(u32.max_value())
  }

  network = graph.Network.undirected(seen.size + 2, edges) else panic("links join real crossings")
  stays = network.max_flow(agreeing, disagreeing, capacities).is_source_side

  var yielding = Set<Int>()
  for id, link in links {
    was_conflict = capacities[id] == 0
    is_cut = stays[link.from.crossing] != stays[link.to.crossing]
    if was_conflict != is_cut { yielding.add(id) }
  }

  // That cut is as near to the agreeing evidence as it can be. The one that's nearest to the rest
  // is as good, so the regions between the two are in doubt.
  var regions = graph.UnionFind.new()
  if not yielding.is_empty() {
    goes = network.max_flow(disagreeing, agreeing, capacities).is_source_side
    for id, link in links {
      ends = [link.from.crossing, link.to.crossing]
      if not yielding.has(id) and ends.all(end => not stays[end] and not goes[end]) {
        _ = regions.union(ends[0], ends[1])
      }
    }
  }

  weave.mark_toss_ups(weave.solve(seen, links, yielding), regions.labels(seen.size), seen, links)
}
