// Takes the places where a strap ends on another out of the weave, if the survey says `tuck`. That
// comes after the `over` lines have been matched, so each is read just as it is without `tuck`.
import ./pattern { Crossing, Passage, Pattern, Side, Tuck }

// Whether this side has only one arm here, and the other has two.
spec fn ends_on_other(found: Crossing, side: Side) -> Bool {
  (own, other) = (found.passage(side), found.passage(side.other()))
  own.arriving == own.leaving and other.arriving != other.leaving
}

// Whether this side has to be tucked. `top` is the side that was seen on top.
spec fn goes_under(traced: Pattern, found: Crossing, top: Side?, side: Side) -> Bool {
  traced.tucks_ends and ends_on_other(found, side) and top != side
}

spec fn is_woven(traced: Pattern, found: Crossing, top: Side?) -> Bool {
  not goes_under(traced, found, top, :first) and not goes_under(traced, found, top, :second)
}

// Whether the tuck is that place, with this side underneath.
spec fn puts_under(tuck: Tuck, found: Crossing, side: Side) -> Bool {
  identical(tuck.at, found.at)
    and identical(tuck.upper, found.passage(side.other()))
    and identical(tuck.lower, found.passage(side))
}

// Each place is tucked if it has to be, and is otherwise a crossing with just what was seen there.
// Nothing else is a crossing, so no tuck is woven.
pub spec fn is_set_apart(
  traced: Pattern,
  seen: [Side?],
  pattern: Pattern,
  still_seen: [Side?],
) -> Bool {
  seen.size == traced.crossings.size
    and still_seen.size == pattern.crossings.size
    and identical(pattern.straps, traced.straps)
    and identical(pattern.legs, traced.legs)
    and (every id, found in traced.crossings {
      if is_woven(traced, found, seen[id]) {
        any at, kept in pattern.crossings { identical(kept, found) and still_seen[at] == seen[id] }
      } else {
        any tuck in pattern.tucks {
          any side: Side {
            goes_under(traced, found, seen[id], side) and puts_under(tuck, found, side)
          }
        }
      }
    })
    and every at, kept in pattern.crossings {
      any id, found in traced.crossings {
        is_woven(traced, found, seen[id]) and identical(kept, found) and still_seen[at] == seen[id]
      }
    }
}

// Returns the pattern with its tucks set apart, and what was seen at the crossings that are left.
pub fn set_apart(take traced: Pattern, take seen: List<Side?>) -> (Pattern, List<Side?>) {
  require seen.size == traced.crossings.size
  claim if succeeds { is_set_apart(old traced, old seen, result.0, result.1) }
  claim if not (old traced).tucks_ends { succeeds and identical(result, (old traced, old seen)) }

  // No place is counted twice, as a crossing and as a tuck.
  claim if succeeds and (old traced).tucks_ends {
    result.0.crossings.size + result.0.tucks.size == (old traced).crossings.size
  }

  // No tuck has a strap underneath that I saw on top.
  claim if succeeds and (old traced).tucks_ends {
    every tuck in result.0.tucks {
      any id, found in (old traced).crossings {
        any side: Side { puts_under(tuck, found, side) and (old seen)[id] != side }
      }
    }
  }

  if not traced.tucks_ends { return (traced, seen) }

  var crossings = List<Crossing>(), tucks = List<Tuck>(), still_seen = List<Side?>()
  for id, found in traced.crossings {
    // An end that I saw on top stays there, so that place is still a crossing.
    if ending_side(found) is some(side) and seen[id] != side {
      (upper, lower) = (found.passage(side.other()), found.passage(side))
      tucks.push(Tuck { at: found.at, upper, lower })
    } else {
      crossings.push(found)
      still_seen.push(seen[id])
    }
  }

  var pattern = Pattern { ..traced, crossings, tucks }
  pattern.links = pattern.find_links()
  (pattern, still_seen)
}

// Returns the side that ends, if three arms meet. A strap that goes on through a node has two legs
// there, and one that ends has one. Between nodes, each has one.
fn ending_side(found: Crossing) -> Side? {
  match (has_one_leg(found.first), has_one_leg(found.second)) {
    (true, false) => :first
    (false, true) => :second
    else => none
  }
}

fn has_one_leg(passage: Passage) -> Bool { passage.arriving == passage.leaving }
