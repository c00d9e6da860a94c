// Takes a survey through the steps that come before any band is laid out.
import ./evidence
import ./pattern { Pattern }
import ./repeats
import ./survey { Survey }
import ./tucks
import ./weave { Weave }
import ./weaver

// Traces the straps, matches the `over` lines, sets the tucks apart and weaves the crossings.
pub fn weave_survey(surveyed: Survey) -> (Pattern, Weave) {
  traced = repeats.rebuild(surveyed)
  (pattern, seen) = tucks.set_apart(traced, evidence.surveyed_tops(traced, surveyed.sightings))
  woven = weaver.weave_pattern(pattern, seen)
  (pattern, woven)
}
