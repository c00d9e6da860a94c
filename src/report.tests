import random
import ./evidence
import ./panels { Saltire, measuring_error }
import ./pattern { Side }
import ./plain_report { place_named }
import ./samples { Scribble, pattern_of }
import ./survey
import ./weave as weaving

test "the listed crossings, put back in the survey, say the same thing" (scribble: Scribble) {
  pattern = pattern_of(scribble.text()) catch _ { return }
  weave = weaving.solve(pattern.crossings.map(_ => none), pattern.links)
  overs = listing(pattern, weave).lines().filter(line => line.starts_with("over"))
  sightings = survey.parse("{scribble.text()}{overs.join("\n")}").sightings
  expect evidence.surveyed_tops(pattern, sightings) == weave.tops.map(side => some(side))
}

// The rising line is all but level for the 3 mm after the crossing.
test "a listed crossing doesn't point along the lower strap" {
  surveyed = survey.parse("""
    width 10
    line -50,0 0,0.24 3,-0.24 50,0
    line -50,-8.8 0,0.24 3,0.3 50,8.8
    over 0,0 toward -50,-8.8
    """)
  pattern = Pattern.of(surveyed)
  weave = weaving.solve(evidence.surveyed_tops(pattern, surveyed.sightings), pattern.links)
  expect listing(pattern, weave).lines().last()
    == "over 0,0.24 toward -9.84,-1.539  # surveyed: strap 2 over 1"
}

test "however shaky the lines are, a listed crossing points along its upper strap" (seed: u32) {
  var rng = random.new(seed)
  pattern = pattern_of(Saltire.draw(measuring_error, edit rng).text) catch _ { return }
  for side in Side.all {
    lines = listing(pattern, weaving.solve([some(side)], pattern.links)).lines()
    ["over", at, "toward", toward, _, _, "strap", upper, ..] =
      lines[2].words().list() else panic("the crossing follows the two straps")

    // Each strap is straight, so the line between its ends is its true direction.
    direction = place_named(toward).minus(place_named(at))
    sines = lines[..2].map(line => {
      [_, _, _, _, "from", start, "to", end] = line.words().list() else panic("it has ends")
      place_named(end).minus(place_named(start)).unit().cross(direction).abs()
    })

    expect (sines[0] < sines[1]) == (upper == "1")
  }
}
