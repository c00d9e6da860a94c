// Puts what was worked out into words.
import ./evidence
import ./frame { Frame }
import ./geometry { Vector, mm_text }
import ./losses
import ./pattern { Link, Pass, Pattern }
import ./strays { Stray }
import ./weave { Basis, Weave }

pub fn summary(pattern: Pattern, weave: Weave) -> Text {
  closed = pattern.straps.count(strap => strap.is_closed)
  counts = Basis.all.map(basis => "{weave.bases.count(each => each == basis)} {basis.name}")
  var text = "{pattern.straps.size.with_noun("strap", "straps")}: "
  text.add("{closed} closed, {pattern.straps.size - closed} with ends\n")
  text.add("{pattern.crossings.size.with_noun("crossing", "crossings")}: {counts.join(", ")}\n")
  if pattern.tucks_ends {
    text.add("{pattern.tucks.size.with_noun("tucked end", "tucked ends")}\n")
  }

  text.add("{weave.conflicts.size.with_noun("conflict", "conflicts")}\n")
  for id in weave.conflicts {
    text.add("  {conflict(pattern, weave, pattern.links[id])}\n")
  }

  text
}

fn conflict(pattern: Pattern, weave: Weave, link: Link) -> Text {
  strap = "strap {pattern.leg_of(link.from).strap + 1}"
  from = crossing_name(pattern, weave, link.from.crossing)
  if link.from == link.to { return "{strap} is closed, and its only crossing is {from}" }

  level = if weave.is_over(link.from) { "over" } else { "under" }
  "{strap} is {level} at both {from} and {crossing_name(pattern, weave, link.to.crossing)}"
}

fn crossing_name(pattern: Pattern, weave: Weave, crossing: Int) -> Text {
  "{pattern.crossings[crossing].at.label()} ({weave.bases[crossing].name})"
}

// These are usually slips in the survey, so they're pointed out. It's empty if there are none.
pub fn strays(pattern: Pattern, found: [Stray]) -> Text {
  if found.is_empty() { return "" }
  var text = "{found.size.with_noun("overlap", "overlaps")} without a crossing\n"
  for stray in found {
    (upper, lower) = (pattern.legs[stray.upper].strap + 1, pattern.legs[stray.lower].strap + 1)
    text.add("  strap {upper} is drawn over strap {lower} near {stray.at.label()}\n")
  }

  text
}

// Says what's in each loss, and lists its loose ends.
pub fn repairs(pattern: Pattern) -> Text {
  var text = ""
  for index, outline in pattern.losses {
    loose = losses.loose_ends(pattern, index, outline)
    text.add("loss {index + 1}: {mm_text(losses.length_inside(pattern, outline))} mm of strap, ")
    text.add("{losses.crossings_inside(pattern, outline).with_noun("crossing", "crossings")}, ")
    text.add("{loose.size.with_noun("loose end", "loose ends")}\n")
    for at in loose { text.add("  loose end at {at.vector().label()}\n") }
  }

  text
}

// Says where the rows `first..end` go on the panel.
pub fn placement(name: Str, frame: Frame, first: Int, end: Int) -> Text {
  corner = Vector { ..frame.corner, y: frame.corner.y - frame.length_of(F64(first)) }
  (width, height) = (frame.length_of(F64(frame.width)), frame.length_of(F64(end - first)))
  size = "{frame.width} x {end - first} pixels, {mm_text(width)} x {mm_text(height)} mm"
  "{name}: {size}, top left at {corner.label()}\n"
}

// Lists every strap, then every crossing as a survey would give it, and then every tuck.
pub fn listing(pattern: Pattern, weave: Weave) -> Text {
  var text = ""
  for id, strap in pattern.straps {
    start = pattern.legs[strap.first_leg].from.vector().label()
    end = pattern.legs[strap.last_leg].to.vector().label()
    course = if strap.is_closed { "closed, through {start}" } else { "from {start} to {end}" }
    text.add("strap {id + 1}: {mm_text(strap.length)} mm, {course}\n")
  }

  for crossing, side in weave.tops {
    at = pattern.crossings[crossing].at
    top = Pass { crossing, side }
    upper = pattern.leg_of(top)
    lower = pattern.leg_of(Pass { crossing, side: side.other() })
    toward = at.plus(evidence.direction_of(pattern, top).times(F64(upper.width)))
    text.add("over {at.label()} toward {toward.label()}  ")
    text.add("# {weave.bases[crossing].name}: strap {upper.strap + 1} over {lower.strap + 1}\n")
  }

  for tuck in pattern.tucks {
    (upper, lower) = (pattern.legs[tuck.upper.leaving], pattern.legs[tuck.lower.leaving])
    text.add("tucked end at {tuck.at.label()}: strap {lower.strap + 1} under {upper.strap + 1}\n")
  }

  text
}
