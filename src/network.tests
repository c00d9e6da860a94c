import ./survey

// Joins center lines that begin on the survey's second line, and lists the edges.
fn joined(lines: Str) -> Text {
  network = join(survey.parse("width 10\n{lines}")) catch e {
    return "{e.line_number}: {e.message}"
  }

  network.edges
    .map(edge => [edge.from, edge.to].map(id => network.nodes[id].vector().label()).join(">"))
    .join(" ")
}

test "ends that nearly meet are joined, and others aren't" {
  expect joined("line 0,0 50,0\nline 50.3,0.4 50,50") == "0,0>50,0 50,0>50,50"
  expect joined("line 0,0 50,0\nline 50.3,0.401 50,50") == "0,0>50,0 50.3,0.401>50,50"
  expect joined("snap 2\nline 0,0 50,0\nline 51,1 50,50") == "0,0>50,0 50,0>50,50"
  expect joined("line 0,0 0,0 50,0 50.1,0") == "0,0>50,0"
}

// A generated case found this. The upright's point drew just one of the ends to it.
test "ends that nearly meet are joined, even if another point is nearer to one of them" {
  expect joined("line 0,-50 0,0 0,50\nline 50,0 0.4,0\nline 0.8,0 -50,0")
    == "0,-50>0,0 0,0>0,50 50,0>0,0 0,0>-50,0"
  expect joined("line 0,-50 0,0 0,50\nline -50,0 0.4,0\nline 0.8,0 0.8,0 50,0")
    == "0,-50>0,0 0,0>0,50 -50,0>0,0 0,0>0.8,0 0.8,0>50,0"
}

test "a strap that's cut just beside a crossing stays whole, whatever the order of the lines" {
  lines: List<Text> = ["line 0,-50 0,0", "line 0,0 0,50", "line -50,0 0.4,0", "line 0.8,0 50,0"]
  first = each(0..4)
  network = join(survey.parse("width 10\n{(lines[first..] + lines[..first]).join("\n")}"))
  expect network.nodes.size == 5 and network.edges.size == 4
}

test "a line is split where others end on it, in order" {
  expect joined("line 0,0 90,0\nline 60,0.4 60,50\nline 30,0 30,50")
    == "0,0>30,0 30,0>60,0.4 60,0.4>90,0 60,0.4>60,50 30,0>30,50"
}

// A generated case found this. The level line is drawn 0.8 mm from the end that touches it.
test "a line that has moved still meets an end that's within snap of where it was" {
  expect joined("line 0,0.4 0,50\nline 0,0 90,0\nline 9,-0.45 9,-50")
    == "0,0.4>0,50 0,0.4>9,-0.45 9,-0.45>90,0 9,-0.45>9,-50"
}

test "two bends that are each on the other's line become one node" {
  expect joined("line -50,0 0.4,0 50,0\nline 0,-50 0,0.4 0,50")
    == "-50,0>0.4,0 0.4,0>50,0 0,-50>0.4,0 0.4,0>0,50"
}

// Each line's first point past the crossing is on the other line. Once those two are one node, both
// lines have the same edge to it.
test "a stretch that only appears when another has shrunk is shrunk too" {
  expect joined("line -50,0 0,0 1,0 50,0\nline -43.3,-25 0,0 0.87,0.495 43.3,25")
    == "-50,0>0,0 0,0>50,0 -43.3,-25>0,0 0,0>43.3,25"
}

test "a touch beside a crossing is part of it, whether they cross at a node or between nodes" {
  expect joined("line -50,0 50,0\nline -50,-18 -1,-0.3 0,-0.9 1,0.3 50,18")
    == "-50,0>-1,-0.3 -1,-0.3>50,0 -50,-18>-1,-0.3 -1,-0.3>50,18"
  expect joined("line -50,0 50,0\nline -50,-18 -1,-0.3 0,-0.9 2,0.9 50,18")
    == "-50,0>-1,-0.3 -1,-0.3>50,0 -50,-18>-1,-0.3 -1,-0.3>2,0.9 2,0.9>50,18"
}

test "lines that run along each other are refused" {
  expect joined("line 0,0 90,0\nline 30,0.2 60,0")
    == "3: this center line runs along line 2 near 45,0.1"
  expect joined("line 0,0 90,0 30,0") == "2: this center line runs along itself near 60,0"

  // These touch, and cross 9 mm later, but are never a millimeter apart in between.
  expect joined("line -50,0 50,0\nline -50,-5 0,0 6,-0.9 12,0.9 50,5")
    == "3: this center line runs along line 2 near 3,-0.45"

  // Each step is short enough to shrink, but the whole stretch isn't.
  expect joined("line 0,0 4,0 8,0 12,0\nline 0,0 12,0")
    == "3: this center line runs along line 2 near 6,0"
}

test "lines that touch and stay close run together, if they meet within a hundred times snap" {
  expect joined("line -50,0 80,0\nline -50,-10 0,0 20,-0.9 40,0.9 80,10")
    == "3: this center line runs along line 2 near 10,-0.45"

  // These cross 49.9 mm after they touch, and then 50.1 mm after.
  expect joined("line -50,0 99,0\nline -50,-10 0,0 39.9,-0.9 59.9,0.9 99,10").contains("runs along")
  expect joined("line -50,0 99,0\nline -50,-10 0,0 40.1,-0.9 60.1,0.9 99,10")
    == "-50,0>0,0 0,0>99,0 -50,-10>0,0 0,0>40.1,-0.9 40.1,-0.9>60.1,0.9 60.1,0.9>99,10"
}

test "a line that would vanish is refused" {
  expect joined("line 0,0 90,0\nline 9,9 9,9.1")
    == "3: this line is too short to tell from a point. Remove it, or lower snap"
}

type Near = Int where 0 <= it <= 40

// The points are a quarter of a millimeter apart, so that many of them snap.
test "no node is left inside an edge" (ends: List<(Near, Near, Near, Near)>) {
  lines = ends.first_items(5).map(((a, b, c, d)) => {
    "line {F64(a) / 4.0},{F64(b) / 4.0} {F64(c) / 4.0},{F64(d) / 4.0}"
  })

  network = join(survey.parse("width 10\n{lines.join("\n")}")) catch _ { return }
  for edge in network.edges {
    (from, to) = (network.nodes[edge.from], network.nodes[edge.to])
    expect from != to
    for other in network.edges {
      for node in [network.nodes[other.from], network.nodes[other.to]] {
        if leftness(from, to, node) != 0 { continue }
        expect progress(from, to, node) <= 0 or progress(to, from, node) <= 0
      }
    }
  }
}
