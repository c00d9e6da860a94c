import ./network as networks
import ./survey

// Lists each strap's points. A closed strap ends with "o".
fn traced(lines: Str) -> List<Text> {
  tracing = trace_all(networks.join(survey.parse("width 10\n{lines}")))
  tracing.straps.map(strap => {
    legs = tracing.legs[strap.first_leg..=strap.last_leg]
    end = if strap.is_closed { "o" } else { legs[legs.size - 1].to.vector().label() }
    "{legs.map(leg => leg.from.vector().label()).join(" ")} {end}"
  })
}

test "pieces in any order and direction make one strap" {
  expect traced("line 50,0 50,50\nline 0,0 50,0\nline 90,50 50,50") == ["0,0 50,0 50,50 90,50"]
  expect traced("line 0,0 50,0\nline 0,0 0,50 50,0") == ["0,0 50,0 0,50 o"]
}

test "where four arms meet, opposite ones are one strap, even if it bends" {
  expect traced("line -50,-20 0,0 -50,20\nline 50,-40 0,0 50,40")
    == ["-50,-20 0,0 50,40", "-50,20 0,0 50,-40"]
}

test "two shapes that touch at a corner are a figure of eight" {
  expect traced("loop 0,0 50,20 50,-20\nloop 0,0 -50,20 -50,-20")
    == ["0,0 50,20 50,-20 0,0 -50,20 -50,-20 o"]
}

test "where three arms meet, the straightest two go on" {
  expect traced("line 0,50 0,0 50,0\nline 0,0 -50,5") == ["0,50 0,0", "50,0 0,0 -50,5"]
}

test "a strap that snapping bent toward another's end still goes on" {
  expect traced("line -50,0 0.4,0 50,0\nline 0,0.45 50,20")
    == ["-50,0 0,0.45 0.4,0 50,0", "0,0.45 50,20"]
}

// The level line's pieces at the junction are each over 20 degrees off.
test "a shaky piece doesn't decide which two go on" {
  expect traced("line -50,0 -1,-0.2 0,0.2 0.9,-0.22 50,0\nline 0,0.2 0.9,0.4 43,25")
    == ["-50,0 -1,-0.2 0,0.2 0.9,-0.22 50,0", "0,0.2 0.9,0.4 43,25"]
}

// Over the next 10 mm, each side of the U is nearer to the stem's direction than to the other's.
test "the first pieces decide which two go on, unless measuring error could change that" {
  expect traced("line -6,40 -6,0 0,0 6,0 6,40\nline 0,0 0,-40")
    == ["-6,40 -6,0 0,0 6,0 6,40", "0,0 0,-40"]
}

test "five arms are refused" {
  expect traced("line -50,0 0,0 50,0\nline 0,-50 0,50\nline 0,0 50,50") fails Mistake {
    line_number: 2,
    ..,
  }
}

test "legs know their neighbors, and how far along they are" {
  tracing = trace_all(networks.join(survey.parse("width 9\nloop 0,0 30,0 30,40\nline 60,0 90,0")))
  expect tracing.legs.map(leg => (leg.previous else -1, leg.next else -1, leg.start))
    == [(-1, -1, 0.0), (3, 2, 0.0), (1, 3, 30_000.0), (2, 1, 70_000.0)]
  expect tracing.straps.map(strap => strap.length) == [30_000.0, 120_000.0]
}
