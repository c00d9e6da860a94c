// Takes the places where a strap ends on another out of the weave, if the survey says `tuck`. That
// comes after the `over` lines have been matched, so each is read just as it is without `tuck`.
import ./pattern { Crossing, Passage, Pattern, Side }

// Returns the pattern with its tucks set apart, and what was seen at the crossings that are left.
pub fn set_apart(take traced: Pattern, take seen: List<Side?>) -> (Pattern, List<Side?>) {
  if not traced.tucks_ends { return (traced, seen) }

  var crossings = List<Crossing>(), tucks = List<Crossing>(), still_seen = List<Side?>()
  for id, meeting in traced.crossings {
    // An end that I saw on top stays there, so that place is still a crossing.
    if ending_side(meeting) is some(lower) and seen[id] != lower {
      (first, second) = (meeting.passage(lower.other()), meeting.passage(lower))
      tucks.push(Crossing { at: meeting.at, first, second })
    } else {
      crossings.push(meeting)
      still_seen.push(seen[id])
    }
  }

  var pattern = Pattern { ..traced, crossings, tucks }
  pattern.links = pattern.find_links()
  (pattern, still_seen)
}

// Returns the side that ends, if three arms meet. A strap that goes on through a node has two legs
// there, and one that ends has one. Between nodes, each has one.
fn ending_side(meeting: Crossing) -> Side? {
  match (has_one_leg(meeting.first), has_one_leg(meeting.second)) {
    (true, false) => :first
    (false, true) => :second
    else => none
  }
}

fn has_one_leg(passage: Passage) -> Bool { passage.arriving == passage.leaving }
