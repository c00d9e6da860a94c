// Near a conflict, evidence may reach a crossing without settling it. It's a toss-up if it could be
// turned, alone or along with others, and leave no more conflicts.
part of weave

// Marks as guessed each crossing that can be turned alone, or with the rest of its region. A region
// is the unsurveyed crossings that have the same number. A bad choice of those only misses some.
pub fn mark_toss_ups(take weave: Weave, regions: [Size], seen: [Side?], links: [Link]) -> Weave {
  proved require weave.is_solved_for(seen, links) and guesses_apart(weave.bases, links)
  require links.all(link => is_among(link, seen.size)) and regions.size == seen.size
  claim result.is_right_for(seen, links)

  alone: List<Size> = List.filled_by(seen.size, crossing => crossing)
  costs_alone = turning_costs(weave.tops, alone, seen, links)
  costs_together = turning_costs(weave.tops, regions, seen, links)
  bases = List.filled_by(seen.size, crossing => {
    is_free = costs_alone[crossing] <= 0 or costs_together[regions[crossing]] <= 0
    if is_free and weave.bases[crossing] is :inferred {
      Basis.guessed
    } else {
      weave.bases[crossing]
    }
  })

  proof unreached_are_toss_ups(weave, seen, links)
  prove every crossing, basis in bases {
    if basis != weave.bases[crossing] { is_toss_up(crossing, weave.tops, seen, links) }
  } by {
    free_turn_is_toss_up(crossing, weave.tops, alone, seen, links)
    free_turn_is_toss_up(crossing, weave.tops, regions, seen, links)
  }

  proof toss_ups_need_a_conflict(weave, seen, links)
  Weave { ..weave, bases }
}

spec fn turned(tops: [Side], region: Int, regions: [Size], seen: [Side?]) -> [Side] {
  range_list(0, tops.size).map(crossing => {
    is_turned = regions.get(crossing) == region and seen.get(crossing) is some(none)
    if is_turned { tops[crossing].other() } else { tops[crossing] }
  })
}

// Returns, for each region, how many more conflicts there would be if just that one were turned.
fn turning_costs(tops: [Side], regions: [Size], seen: [Side?], links: [Link]) -> List<Int> {
  proved require tops.size == seen.size and regions.size == seen.size
  proved require every link in links { is_among(link, seen.size) }
  claim result.size == seen.size
  claim every region, cost in result {
    cost == conflict_count(turned(tops, region, regions, seen), links) - conflict_count(tops, links)
  }

  var costs = List.filled(seen.size, 0)
  for done, link in links {
    invariant costs.size == seen.size and every region, cost in costs {
      cost
        == conflict_count(turned(tops, region, regions, seen), links[..done])
          - conflict_count(tops, links[..done])
    }

    from: Size? = if seen[link.from.crossing] is none { regions[link.from.crossing] } else { none }
    to: Size? = if seen[link.to.crossing] is none { regions[link.to.crossing] } else { none }
    if from == to { continue }

    // Turning just one of its ends mends a conflict, or else makes one.
    change = if is_conflict(tops, link) { -1 } else { 1 }
    if from is some(region) { costs[region] += change }
    if to is some(region) { costs[region] += change }
  }

  costs
}

proof fn free_turn_is_toss_up(
  crossing: Int,
  tops: [Side],
  regions: [Size],
  seen: [Side?],
  links: [Link],
) {
  require keeps_evidence(tops, seen), regions.size == seen.size, 0 <= crossing < seen.size
  claim if seen[crossing] is none
      and conflict_count(turned(tops, regions[crossing], regions, seen), links)
        <= conflict_count(tops, links) {
    is_toss_up(crossing, tops, seen, links)
  }

  // That turned weave is the one that shows it.
  prove keeps_evidence(turned(tops, regions[crossing], regions, seen), seen)
}

// All that no evidence reaches can be turned together.
proof fn unreached_are_toss_ups(weave: Weave, seen: [Side?], links: [Link]) {
  require keeps_evidence(weave.tops, seen), marks_surveyed(weave.bases, seen)
  require guesses_apart(weave.bases, links), every link in links { is_among(link, seen.size) }
  claim guesses_only_toss_ups(weave, seen, links)

  spec other = range_list(0, seen.size).map(crossing => {
    if weave.bases[crossing] is :guessed {
      weave.tops[crossing].other()
    } else {
      weave.tops[crossing]
    }
  })

  count_same(links, link => repeats(other, link), link => repeats(weave.tops, link))
  prove keeps_evidence(other, seen)
  prove conflict_count(other, links) == conflict_count(weave.tops, links)
}

// A weave with no more conflicts than none is a rival, so it agrees on all that's inferred.
proof fn toss_ups_need_a_conflict(weave: Weave, seen: [Side?], links: [Link]) {
  require lists_conflicts(weave.conflicts, weave.tops, links), infers_soundly(weave, seen, links)
  claim every crossing, basis in weave.bases {
    if weave.conflicts.is_empty() and basis is :inferred {
      not is_toss_up(crossing, weave.tops, seen, links)
    }
  }
}
