import ./samples { mm, pentagram, scene_of }

// The bare edges that any leg has, to a tenth of a millimeter.
fn edges_of(lines: Str) -> List<Text> {
  var labels: List<Text> = scene_of(lines).bare_edges.flat_map(bare => bare.segments).map(edge => {
    [edge.from, edge.to]
      .map(end => "{(end.x / 1000.0).to_fixed(1)},{(end.y / 1000.0).to_fixed(1)}")
      .join(" to ")
  })

  labels.sort()
  labels.dedup()
  labels
}

test "long pieces and smooth curves have no bare edges" {
  curve = List.filled_by(40, i => " {i},{F64(i * i) / 100.0}").join("")
  lines =
    each(pentagram, "line 0,0 50,0\nwidth 20\nline 50,0 90,0", "line 0,0 50,0 50,50", "line{curve}")
  expect edges_of("border 0.5\n{lines}").is_empty()
}

test "a joint is bare where its short neighbor doesn't reach" {
  // The strap's end touches the first piece's face too.
  expect edges_of("line 0,0 30,0 30,3") == ["30.0,3.0 to 30.0,5.0", "35.0,3.0 to 30.0,3.0"]
}

// The narrow piece's edge runs exactly through the wide one's corner, so rounding decides the
// direction of one of the miter's sides.
test "a miter with a side of no length still covers its joint" {
  (from, to) = each(("400,-200", "-880,-760"), ("300,-100", "-540,-620"))
  edges = scene_of("width 20\nline {from} 0,0\nwidth 52\nline 0,0 {to}").bare_edges
    .flat_map(bare => bare.segments)
  expect edges.all(edge => edge.distance(mm(0.0, 0.0)) > 9990.0)
}
