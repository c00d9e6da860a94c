import random
import ./frame { lines_per_row }
import ./plain_outline { PlainOutline }
import ./samples { Remnant, Scribble, mm, pentagram, plain_look, scene_of }

// A sample that's on a side, to within rounding, may fairly fall on either hand of it.
fn is_plain_tone(scene: Scene, place: Vector, tone: Tone) -> Bool {
  nudges = [(0.0, 0.0), (1e-5, 0.0), (-1e-5, 0.0), (0.0, 1e-5), (0.0, -1e-5)]
  nudges.any(((x, y)) => plain_look(scene, place.plus(Vector { x, y })).tone == tone)
}

fn check_lines(scene: Scene, frame: Frame, first: Int, end: Int) {
  crossed = within(boundaries(scene, frame), first, end)
  var sweep = Sweep.new(scene, frame, crossed, first), spans = List<Span>()
  for line in first..end {
    sweep.next_line(frame.width * samples_across, edit spans)
    for column in 0..frame.width * samples_across {
      span = spans.first_where(each => column < each.end) else panic("the spans fill the line")
      expect is_plain_tone(scene, frame.sample_place(column, line), span.tone)
    }
  }
}

test "a sweep from any line finds what trying each sample does" (scribble: Scribble, start: u8) {
  scene = scene_of(scribble.text()) catch _ { return }
  frame = Frame.around(scene.bands, 5)
  first = (Int(start) + scribble.seed) % (frame.height * lines_per_row - 3)
  check_lines(scene, frame, first, first + 4)
}

test "a sweep finds each sample's tone in losses that overlap, and reach beyond the frame" (
  scribble: Scribble,
) {
  var rng = random.new(scribble.seed), text = scribble.text()
  for center in [mm(40.0, 60.0), mm(100.0, 100.0), mm(170.0, 150.0)] {
    text.add("loss {PlainOutline.draw(center, 120.0, edit rng).text()}\n")
  }

  scene = scene_of(text) catch _ { return }
  frame = Frame.around(scene.bands, 5)
  first = rng.below(frame.height * lines_per_row - 3)
  check_lines(scene, frame, first, first + 4)
}

test "no bare edge's border is stepped over" (remnant: Remnant) {
  scene = scene_of(remnant.text()) catch _ { return }
  frame = Frame.around(scene.bands, 30)
  edges = scene.bare_edges.flat_map(bare => bare.segments)
  for edge in edges.first_items(2) + edges.last_items(2) {
    line = next_sample(frame.in_samples(edge.at(0.5)).y)
    check_lines(scene, frame, line, line + 1)
  }
}

test "no seam is stepped over where the bands are crowded" {
  scene = scene_of("width 50\n{pentagram}\nover 22,31 toward 90,31")
  frame = Frame.around(scene.bands, 4)
  check_lines(scene, frame, 0, frame.height * lines_per_row)
}

test "the frame has a margin of 10 mm, at the density that it states" {
  frame = Frame.around(scene_of("line 0,0 80,0").bands, 254)
  corner = Vector { x: -10_000.0, y: 15_000.0 }
  expect frame == Frame { corner, width: 1000, height: 300, pixels_per_meter: 10_000 }
  expect Frame.around(scene_of("line 0,0 80,0").bands, 300).pixels_per_meter == 11_811
}
