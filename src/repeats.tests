import random
import ./damage { Damage, Pose }
import ./geometry { Segment }
import ./panels { Panel }
import ./plain_outline { PlainOutline }
import ./samples { Scribble, heading_of, mm }
import ./survey

// The lines begin on the survey's second line, and are 10 mm wide.
fn survey_of(lines: Str) -> Survey { survey.parse("width 10\n{lines}") }

// Lists the lines that the first copy adds, each after its width.
fn added(lines: Str) -> Text {
  surveyed = survey_of(lines)
  loss = surveyed.losses[0]
  copied_lines(Pattern.of(surveyed), loss.outline, loss.repeat else panic("it has a copy"), 0)
    .map(line => "{line.width / 1000}: {line.points.map(each => each.vector().label()).join(" ")}")
    .join("; ")
}

fn refusal(lines: Str) -> Text {
  _ = rebuild(survey_of(lines)) catch e { return "{e.line_number}: {e.message}" }
  "accepted"
}

const square = "loss 70,-30 130,-30 130,30 70,30"

// Fills the square from 200 mm above it.
const from_above = "{square}\ncopy 0,200 toward 10,200 onto 0,0 toward 10,0"

test "a copy is moved and turned but not scaled, and may be mirrored first" {
  hook = "line 300,200 320,200 320,210\n{square}\ncopy 300,200 toward 301,200 onto 100,0"
  expect added("{hook} toward 190,0") == "10: 100,0 120,0 120,10"
  expect added("{hook} toward 190,0 mirrored") == "10: 100,0 120,0 120,-10"
  expect added("{hook} toward 103,4") == "10: 100,0 112,16 104,22"
  expect added("{hook} toward 103,4 mirrored") == "10: 100,0 112,16 120,10"
  slanted = "line 300,200 320,200\n{square}\ncopy 300,200 toward 301,201 onto 100,0 toward 101,1"
  expect added("{slanted} mirrored") == "10: 100,0 100,20"
}

test "only what falls inside is added, with its widths" {
  expect added("line 0,200 100,200\nwidth 6\nline 100,200 110,210 200,210\n{from_above}")
    == "10: 70,0 100,0; 6: 100,0 110,10 130,10"
  expect added("line 0,230 200,230\n{from_above}") == ""
}

test "a change of width just inside the outline leaves no line that's too short" {
  expect added("line 0,200 70.2,200\nwidth 6\nline 70.2,200 200,200\n{from_above}")
    == "6: 70,0 130,0"
}

test "a loop is cut only at the outline, and stays closed if it's all inside" {
  expect added("loop 100,200 160,200 160,220 100,220\n{from_above}")
    == "10: 130,20 100,20 100,0 130,0"
  expect added("loop 90,190 110,190 100,210\n{from_above}") == "10: 90,-10 110,-10 100,10 90,-10"
  expect added("line 80,200 100,230 120,200\n{from_above}") == "10: 80,0 100,30; 10: 100,30 120,0"
}

test "a piece that stays within half its width of the outline is left out" {
  expect added("line 0,225 125,225 125,100\n{from_above}") == ""
  expect added("line 0,224.999 200,224.999\n{from_above}") == "10: 70,24.999 130,24.999"

  // Both of these have their ends on the outline, and no other point inside.
  expect added("line 100,250 150,200\n{from_above}") == ""
  expect added("line 99,250 149,200\n{from_above}") == "10: 119,30 130,19"
}

test "a mistake that a copy brings names the copy's line" {
  expect refusal("line 0,200 200,200\n{from_above}\nline 0,0 200,0")
    == "4: this center line runs along line 5 near 100,0"
  crossed = "line 0,200 200,200\nline 100,-50 100,50\nline 50,-50 150,50"
  expect refusal("{crossed}\n{from_above}")
    == "6: this copy clashes with line 3: two crossings at 100,0 are too close to tell apart"
}

test "a mistake in my own lines still names them" {
  expect refusal("{from_above}\nline 0,200 200,200\nline 50,200 150,200")
    == "5: this center line runs along line 4 near 100,200"
}

// What's added of a line that's copied from above, which is given either way round.
fn joined(source: Str, mine: Str) -> Text {
  forward = added("line {source}\n{mine}\n{from_above}")
  backward = added("line {source.words().list().reversed().join(" ")}\n{mine}\n{from_above}")
  expect backward.replace(";", "").words().list().sorted()
    == forward.replace(";", "").words().list().sorted()
  forward
}

// This is copied to 70,0 130,0.
const level = "0,200 200,200"
const unjoined = "10: 70,0 130,0"

test "an end is lengthened or shortened by two of my widths, and then moves by half of one" {
  expect joined(level, "line 0,0 45,0") == "10: 45,0 130,0"
  expect joined(level, "line 0,0 44.999,0") == unjoined
  expect joined(level, "line 0,0 95,0") == "10: 95,0 130,0"
  expect joined(level, "line 0,0 95.001,0") == unjoined
  expect joined(level, "line 0,4 47,4") == "10: 47,4 130,0"
  expect joined(level, "line 0,4 46.999,4") == unjoined
  expect joined(level, "line 0,5 70,5") == "10: 70,5 130,0"
  expect joined(level, "line 0,5.001 70,5.001") == unjoined
  expect joined(level, "width 20\nline 0,10 30,10") == "10: 30,10 130,0"
  expect joined(level, "width 4\nline 0,0 59,0") == unjoined
}

test "a piece is only lengthened as far as its strap goes, which may be round a loop" {
  expect joined("66,200 200,200", "line 0,0 60,0") == unjoined
  expect joined("65,200 200,200", "line 0,0 60,0") == "10: 60,0 130,0"
  expect joined("66,200 200,200 200,300 66,300 66,200", "line 66,60 66,12")
    == "10: 66,12 66,0 130,0"
}

test "my end has to point on along the piece, within 30 degrees" {
  expect joined(level, "line -35,57.7 65,0") == "10: 65,0 130,0"
  expect joined(level, "line -35,57.8 65,0") == unjoined
  expect joined(level, "line 100,3 65,3") == unjoined
}

test "at a corner, my end may point along either side" {
  bent = "64,260 64,200 200,200"
  expect joined(bent, "line 64,60 64,0") == "10: 64,0 130,0"
  expect joined(bent, "line 0,0 64,0") == "10: 64,0 130,0"
  expect joined(bent, "line 66,60 66,1") == unjoined
}

test "the closest fit goes first, and among equals the least change in length" {
  (near, far) = ("line 0,-3 69,-3", "line 0,3 55,3")
  expect joined(level, each("{near}\n{far}", "{far}\n{near}")) == "10: 69,-3 130,0"
  expect joined(level, "{near}\nline 0,2.999 55,2.999") == "10: 55,2.999 130,0"
}

test "an end of mine meets only one piece, and the other takes its next choice" {
  pair = "line 0,204 200,204\nline 0,1 70,1"
  expect joined(level, pair) == "10: 70,1 130,0; 10: 70,4 130,4"
  expect joined(level, "{pair}\nline 0,8 66,8") == "10: 70,1 130,0; 10: 66,8 130,4"
}

test "a strap that ends on another can take its join, and then the copy is refused" {
  lines = "line {level}\nline 0,0 85,0\nline 0,25 68,0\n{from_above}"
  expect refusal(lines) == "6: this center line runs along line 3 near 76.5,0"
}

test "the points within twice the move are dropped" {
  dotted = "0,200 66,200 71,200 71.6,200 200,200"
  expect joined(dotted, "line 0,3 65,3") == "10: 65,3 71.6,0 130,0"
  expect joined(dotted, "line 0,0 65,0") == "10: 65,0 66,0 71,0 71.6,0 130,0"
}

test "a sliver is kept if it meets an end" {
  expect joined("0,227 200,227", "line 0,27 68,27") == "10: 68,27 130,27"
}

test "a piece that has nothing left is left out, and keeps my end from no other" {
  // The outline cuts this into pieces from 70 to 72, and from 75 to 130.
  notched = "loss 70,-30 130,-30 130,30 75,30 75,-9 72,-9 72,30 70,30"
  lines = "line {level}\nline 0,0 72.2,0\n{notched}\ncopy 0,200 toward 9,200 onto 0,0 toward 9,0"
  expect added(lines) == "10: 72.2,0 130,0"
  expect joined("0,200 78,200", "line 0,4 71,4") == ""
  expect joined("0,200 100,200 100,260", "line 0,0 80,0") == "10: 80,0 100,0 100,30"
}

test "a corner that's copied to beyond a survey's limits is refused" {
  lines = """
    line 0,0 502,0 502,9 0,9
    line 499900,-4 499999,-4
    loss 499950,-20 499999,-20 499999,-9 499950,-9
    copy 0,0 toward 9,0 onto 499500,-13 toward 499509,-13
    """
  expect refusal(lines) == "5: 500002,-13 isn't two numbers from -500000 to 500000 mm"
}

fn distance_to(pattern: Pattern, place: Vector) -> F64 {
  pattern.legs
      .map(leg => Segment { from: leg.from.vector(), to: leg.to.vector() }.distance(place))
      .min()
    else panic("it has legs")
}

test "a damaged repeat gets back its true straps and crossings" (seed: u32) {
  var rng = random.new(seed)
  panel = Panel.draw(edit rng)
  damage = Damage.draw(panel, edit rng) else return
  pose = Pose.draw(edit rng)

  // A strap that ends on another would miss it, if the two repeats differed.
  has_junctions = panel.crossings.any(crossing => {
    crossing.visits.any(visit => not (1e-9 < visit.fraction < 1.0 - 1e-9))
  })

  error = heading_of(rng.below(360)).times(if has_junctions { 0.0 } else { 1000.0 * rng.float() })
  pattern = rebuild(survey_of(panel.exact_lines() + damage.text(pose, error)))
  expect pattern.straps.size == 2 * panel.straps.size
  expect pattern.straps.count(strap => strap.is_closed)
    == 2 * panel.straps.count(strap => strap.is_closed)
  expect pattern.crossings.size == 2 * panel.crossings.size

  // Each leg of the second repeat lies on the true strap that has its width.
  for leg in pattern.legs.filter(each => each.from.x > 1_000_000) {
    strap = panel.straps.first_where(each => 1000 * each.width == leg.width) else panic("it's one")
    middle = leg.from.vector().toward(leg.to.vector(), 0.5)
    expect strap.pieces.any(piece => pose.segment(piece).distance(middle) < error.length() + 5.0)
  }
}

test "however badly a copy fits, my lines stay where they were" (scribble: Scribble) {
  var rng = random.new(scribble.seed), text = scribble.text()
  mine = Pattern.of(survey_of(text)) catch _ { return }
  for _ in 0..2 {
    text.add("loss {PlainOutline.draw(mm(100.0, 100.0), 150.0, edit rng).text()}\n")
    onto = mm(F64(rng.between(-9, 9)), F64(rng.between(-9, 9)))
    toward = onto.plus(heading_of(rng.between(-20, 20)).times(100_000.0))
    text.add("copy 0,0 toward 1,0 onto {onto.label()} toward {toward.label()}\n")
  }

  whole = rebuild(survey_of(text)) catch e {
    expect "width 10\n{text}".lines()[e.line_number - 1].starts_with("copy")
    return
  }

  // Snapping may bend a line by `snap`, and again where it shrinks a stretch.
  for leg in mine.legs {
    for step in 0..=10 {
      place = leg.from.vector().toward(leg.to.vector(), F64(step) / 10.0)
      expect distance_to(whole, place) <= 2.0 * F64(mine.snap)
    }
  }
}
