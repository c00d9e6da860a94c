import ./evidence
import ./samples { Scribble, pattern_of }
import ./survey
import ./weave as weaving

test "the listed crossings, put back in the survey, say the same thing" (scribble: Scribble) {
  pattern = pattern_of(scribble.text()) catch _ { return }
  weave = weaving.solve(pattern.crossings.map(_ => none), pattern.links)
  overs = listing(pattern, weave).lines().filter(line => line.starts_with("over"))
  sightings = survey.parse("{scribble.text()}{overs.join("\n")}").sightings
  expect evidence.surveyed_tops(pattern, sightings) == weave.tops.map(side => some(side))
}
