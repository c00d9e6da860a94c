import ./evidence
import ./samples { Scribble, pattern_of }
import ./survey
import ./weave as weaving

test "the listed crossings, put back in the survey, say the same thing" (scribble: Scribble) {
  pattern = pattern_of(scribble.text()) catch _ { return }
  weave = weaving.solve(pattern.crossings.map(_ => none), pattern.links)
  overs = listing(pattern, weave).lines().filter(line => line.starts_with("over"))
  sightings = survey.parse("{scribble.text()}{overs.join("\n")}").sightings
  expect evidence.surveyed_tops(pattern, sightings) == weave.tops.map(side => some(side))
}

// The rising line is all but level for the 3 mm after the crossing.
test "a listed crossing doesn't point along the lower strap" {
  surveyed = survey.parse("""
    width 10
    line -50,0 0,0.24 3,-0.24 50,0
    line -50,-8.8 0,0.24 3,0.3 50,8.8
    over 0,0 toward -50,-8.8
    """)
  pattern = Pattern.of(surveyed)
  weave = weaving.solve(evidence.surveyed_tops(pattern, surveyed.sightings), pattern.links)
  expect listing(pattern, weave).lines().last()
    == "over 0,0.24 toward -9.84,-1.539  # surveyed: strap 2 over 1"
}
