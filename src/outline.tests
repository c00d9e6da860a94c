import random
import ./plain_outline { PlainOutline }
import ./plain_report { place_named }
import ./samples { mm }
import ./survey

fn outline_of(points: Str) -> Outline {
  survey.parse("width 9\nline 0,0 9,9\nloss {points}").losses[0].outline
}

fn verdict(points: Str) -> Text {
  _ = outline_of(points) catch e { return e.message.trim_prefix("this outline ") }
  "accepted"
}

test "an outline that crosses itself is refused, wherever it begins and whichever way it runs" {
  var points = each(
    "70,-30 130,30 130,-30 70,40",
    "0,0 20,20 20,0 0,20",                          // the two halves are equal
    "0,0 10,10 30,30 30,-10 10,10 0,20",            // at a corner that it gives twice
    "0,0 30,30 30,-10 10,10 0,20",                  // at a corner that's on a side
    "0,0 10,10 20,10 30,20 30,0 20,10 10,10 0,20",  // along a stretch that it shares
    "0,0 9,0 0,9 0,0 9,0 0,9",                      // twice round
    "0,0 30,0 30,30 0,30 0,0 20,10 10,20",          // a loop within a loop
  )
    .words()
    .list()
  if each(false, true) { points.reverse() }
  for first in 0..points.size {
    expect verdict((points[first..].list() + points[..first].list()).join(" ")) == "crosses itself"
  }
}

test "an outline that encloses nothing is refused" {
  points = each("1,1 1,1 1,1", "0,0 9,9 0,0", "0,0 3,1 9,3", "0,0 9,0 9,9 9,0")
  expect verdict(points) == "encloses nothing"
}

const island = "0,0 90,0 90,90 0,90 0,0 30,30 30,60 60,60 60,30 30,30"

test "an outline may touch itself, repeat a point, and be as large as a survey" {
  points = each(
    island,
    "0,0 9,0 9,0 0,9 0,0",
    "0,0 40,0 40,20 20,0 0,20",
    "-500000,-500000 500000,-500000 500000,500000 -500000,500000",
  )
  expect verdict(points) == "accepted"
}

test "a place on the outline is outside it" {
  outline = outline_of(island)
  for word in ["0,0", "45,0", "90,33", "15,15", "30,45", "45,45", "-1,30", "91,90"] {
    expect not outline.contains(place_named(word))
  }

  for word in ["45,0.001", "89.999,33", "15,30", "15,60", "75,30"] {
    expect outline.contains(place_named(word))
  }
}

fn inside(points: Str, from: Str, to: Str) -> Text {
  segment = Segment { from: place_named(from), to: place_named(to) }
  outline_of(points)
    .parts_inside(segment)
    .map(((start, end)) => "{segment.at(start).label()} {segment.at(end).label()}")
    .join("; ")
}

test "a segment is cut wherever it meets the outline, and isn't inside where it runs along it" {
  expect inside(island, "-10,45", "100,45") == "0,45 30,45; 60,45 90,45"
  expect inside(island, "70,60", "10,60") == "70,60 60,60; 30,60 10,60"
  expect inside(island, "-10,-10", "100,100") == "60,60 90,90"
  expect inside(island, "20,50", "40,70") == "20,50 30,60; 30,60 40,70"
  expect inside(island, "-10,0", "100,0") == ""
}

test "the parts that are inside are those that trying each place finds" (seed: u32) {
  var rng = random.new(seed)
  plain = PlainOutline.draw(mm(0.0, 0.0), 60.0, edit rng)
  outline = outline_of(plain.text())
  ends = List.filled_by(2, _ => mm(F64(rng.between(-70, 70)), F64(rng.between(-70, 70))))
  segment = Segment { from: ends[0], to: ends[1] }
  parts = outline.parts_inside(segment)
  for step in 0..100 {
    fraction = (F64(step) + 0.5) / 100.0
    place = segment.at(fraction)
    if plain.distance(place) < 2.0 or segment.length() == 0.0 { continue }
    expect outline.contains(place) == plain.encloses(place)
    expect parts.any(((start, end)) => start < fraction < end) == plain.encloses(place)
  }
}
