import ./samples { Scribble, is_inside, mm, pattern_of }

// What a lone strap has at each place: # for its face, + for its border and . for nothing.
fn probe(lines: Str, places: [(F64, F64)]) -> Text {
  pattern = pattern_of(lines)
  bands = pattern.legs.map(leg => Band.of(pattern, leg))
  marks: List<Text> = places.map(((x, y)) => {
    if bands.any(band => is_inside(mm(x, y), band.face)) { return "#" }
    if bands.any(band => is_inside(mm(x, y), band.outline)) { "+" } else { "." }
  })

  marks.join("")
}

test "a band has its surveyed width and length, with the border inside them" {
  expect probe("line 0,0 50,0", [(9.0, 3.99), (9.0, 4.01), (9.0, -4.99), (9.0, -5.01)]) == "#++."
  expect probe("line 0,0 50,0", [(1.01, 0.0), (0.99, 0.0), (49.99, 0.0), (50.01, 0.0)]) == "#++."
}

test "a corner is mitered to a point, whichever way it turns" {
  lines = each("line 0,0 50,0 50,50", "line 50,50 50,0 0,0")
  expect probe(lines, [(53.9, -3.9), (54.1, -4.1), (54.9, -4.9), (55.1, -4.9)]) == "#++."

  // No border crosses the joint, and the inner corner is sharp too.
  expect probe(lines, [(50.0, 0.0), (50.0, -3.0), (46.1, 3.9), (45.9, 4.1), (44.9, 5.1)]) == "###+."
}

test "a star's point is kept, and a hairpin's is cut off" {
  // At 36 degrees, the tip is 5 / sin(18 degrees), or 16.18 mm, from the corner.
  expect probe("line -100,32.492 0,0 -100,-32.492", [(16.1, 0.0), (16.3, 0.0)]) == "+."
  expect probe("line -100,2 0,0 -100,-2", [(48.5, 0.0), (49.5, 0.0), (50.5, 0.0)]) == "#+."
}

test "where the width changes, the border stays whole" {
  corner = "line 0,0 50,0\nwidth 20\nline 50,0 50,50"
  expect probe(corner, [(58.9, -3.9), (59.9, -4.9), (60.1, -4.9), (59.9, -5.1)]) == "#+.."
  straight = "line 0,0 50,0\nwidth 20\nline 50,0 90,0"
  expect probe(straight, [(49.5, 0.0), (50.1, 7.0), (49.5, 7.0), (48.9, 7.0)]) == "##+."
}

test "no line crosses a neck that's too short to show in the outline" {
  neck = "width 20\nline 0,0 50,0\nline 51.5,0 90,0\nwidth 10\nline 50,0 51.5,0"
  expect probe(neck, [(50.7, 0.0), (50.7, 7.0), (50.7, 9.5), (50.7, 10.1)]) == "##+."
}

test "every polygon is convex, and counterclockwise" (scribble: Scribble) {
  pattern = pattern_of(scribble.text()) catch _ { return }
  for leg in pattern.legs {
    band = Band.of(pattern, leg)
    for polygon in band.outline + band.face {
      polygon.for_each_side((from, to) => {
        expect polygon.corners.all(
          corner => to.minus(from).unit().cross(corner.minus(from)) > -0.01
        )
      })
    }
  }
}
