import ./survey

// For each crossing, the line of the survey that has the strap on top, or "-".
fn lines_on_top(lines: Str) -> Text {
  surveyed = survey.parse("width 10\n{lines}")
  pattern = Pattern.of(surveyed)
  tops = surveyed_tops(pattern, surveyed.sightings) catch e {
    return "{e.line_number}: {e.message}"
  }

  var words = List<Text>()
  for crossing, top in tops {
    words.push(top.map(side => "{pattern.leg_of(Pass { crossing, side }).line_number}") else "-")
  }

  words.join(" ")
}

const ladder = "line 0,0 90,0\nline 20,-30 20,30\nline 28,-30 28,30"

test "a sighting picks the nearest crossing, and the strap that runs its way" {
  expect lines_on_top(ladder) == "- -"
  expect lines_on_top("{ladder}\nover 20,0 toward 90,0") == "2 -"
  expect lines_on_top("{ladder}\nover 19,1 toward 0,3") == "2 -"
  expect lines_on_top("{ladder}\nover 20,0 toward 20,-1\nover 29,0 toward 28,30") == "3 4"
  expect lines_on_top("{ladder}\nover 20,0 toward 0,0\nover 20,0 toward 90,0") == "2 -"
}

test "either arm of a bent strap will do, and so will the lost arm of one that ends" {
  bent = "line -40,10 0,0 40,10\nline 0,-40 0,40"
  expect lines_on_top("{bent}\nover 0,0 toward {each("-40,10", "40,10")}") == "2"
  ending = "line -40,0 40,0\nline 0,0 0,40"
  expect lines_on_top("{ending}\nover 0,0 toward {each("0,40", "0,-40")}") == "3"
}

test "a sighting that's in doubt is refused" {
  expect lines_on_top("{ladder}\nover 14,0 toward 0,0") == "5: there's no crossing at 14,0"
  expect lines_on_top("{ladder}\nover 23,0 toward 0,0")
    == "5: this could be the crossing at 20,0 or the one at 28,0"
  expect lines_on_top("{ladder}\nover 20,0 toward 30,11")
    == "5: toward 30,11 isn't clearly along either strap"
  expect lines_on_top("{ladder}\nover 20,0 toward 20,0")
    == "5: toward 20,0 isn't clearly along either strap"

  // This is a place on the upright, but from the first point it's along the other strap.
  expect lines_on_top("{ladder}\nover 17,1 toward 20,1")
    == "5: toward 20,1 isn't clearly along either strap"
}

test "two sightings that disagree are refused, since one would have to be reversed" {
  expect lines_on_top("{ladder}\nover 20,0 toward 0,0\nover 20,1 toward 20,9")
    == "6: line 5 puts the other strap on top at this crossing"
}
