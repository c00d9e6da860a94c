import ./samples { Scribble, pentagram, woven }

fn overlaps_of(lines: Str) -> Overlaps {
  (pattern, weave) = woven(lines)
  Overlaps.of(pattern, Band.all_of(pattern), overpasses.list(pattern, weave))
}

fn anchor_counts(lines: Str) -> List<Int> {
  overlaps_of(lines).all.map(overlap => overlap.anchors.size)
}

test "each crossing of a star has its own overlap" {
  expect anchor_counts(pentagram) == [1, 1, 1, 1, 1]
}

test "an overlap goes on past the legs that cross" {
  overlaps = overlaps_of("line -50,0 -2,0 2,0 4,0 50,0\nline 0,-50 0,50")
  expect overlaps.all.size == 1
  for leg in 0..4 {
    expect overlaps.contact(leg, 4) == :layered(overlap: 0, leader: leg)
  }
}

test "straps that cross back share an overlap only if their bands don't part" {
  expect anchor_counts("line -90,0 90,0\nline -60,-40 0,40 60,-40") == [1, 1]
  expect anchor_counts("line -90,0 90,0\nline -60,-40 0,6 60,-40") == [2]
}

test "short legs around a corner are merged" {
  overlaps = overlaps_of("snap 0.1\nline -50,0 0,0 0,2 0,4 0,50")
  expect overlaps.all.is_empty() and overlaps.contact(0, 3) == :merged
}

// A generated case found this. Two of the pieces fan out and meet, past all the joints between.
test "a shaky line doesn't overlap itself" {
  expect overlaps_of("line -30,0 0,-0.2 0.7,0.2 1.7,0 2.3,0 2.9,0.2 30,0").all.is_empty()
}

test "every two bands that touch have a contact, and every crossing has an anchor" (
  scribble: Scribble,
) {
  (pattern, weave) = woven(scribble.text()) catch _ { return }
  bands = Band.all_of(pattern)
  overlaps = Overlaps.of(pattern, bands, overpasses.list(pattern, weave))
  for a, band in bands {
    for b in 0..a {
      contact = overlaps.contact(a, b)
      if touch(band.outline, bands[b].outline) { expect contact is not none }
      if contact == :merged { expect pattern.legs[a].strap == pattern.legs[b].strap }
    }
  }

  anchored =
    Set.of(overlaps.all.flat_map(overlap => overlap.anchors.map(anchor => anchor.overpass)))
  expect anchored.size == pattern.crossings.size
}
