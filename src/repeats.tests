import ./survey

// The lines begin on the survey's second line, and are 10 mm wide.
fn survey_of(lines: Str) -> Survey { survey.parse("width 10\n{lines}") }

// Lists the lines that the first copy adds, each after its width.
fn added(lines: Str) -> Text {
  surveyed = survey_of(lines)
  loss = surveyed.losses[0]
  copied_lines(Pattern.of(surveyed), loss.outline, loss.repeat else panic("it has a copy"))
    .map(line => "{line.width / 1000}: {line.points.map(each => each.vector().label()).join(" ")}")
    .join("; ")
}

fn refusal(lines: Str) -> Text {
  _ = rebuild(survey_of(lines)) catch e { return "{e.line_number}: {e.message}" }
  "accepted"
}

const square = "loss 70,-30 130,-30 130,30 70,30"

// Fills the square from 200 mm above it.
const from_above = "{square}\ncopy 0,200 toward 10,200 onto 0,0 toward 10,0"

test "a copy is moved and turned but not scaled, and may be mirrored first" {
  hook = "line 300,200 320,200 320,210\n{square}\ncopy 300,200 toward 301,200 onto 100,0"
  expect added("{hook} toward 190,0") == "10: 100,0 120,0 120,10"
  expect added("{hook} toward 190,0 mirrored") == "10: 100,0 120,0 120,-10"
  expect added("{hook} toward 103,4") == "10: 100,0 112,16 104,22"
  expect added("{hook} toward 103,4 mirrored") == "10: 100,0 112,16 120,10"
  slanted = "line 300,200 320,200\n{square}\ncopy 300,200 toward 301,201 onto 100,0 toward 101,1"
  expect added("{slanted} mirrored") == "10: 100,0 100,20"
}

test "only what falls inside is added, with its widths" {
  expect added("line 0,200 100,200\nwidth 6\nline 100,200 110,210 200,210\n{from_above}")
    == "10: 70,0 100,0; 6: 100,0 110,10 130,10"
  expect added("line 0,230 200,230\n{from_above}") == ""
}

test "a change of width just inside the outline leaves no line that's too short" {
  expect added("line 0,200 70.2,200\nwidth 6\nline 70.2,200 200,200\n{from_above}")
    == "6: 70,0 130,0"
}

test "a loop is cut only at the outline, and stays closed if it's all inside" {
  expect added("loop 100,200 160,200 160,220 100,220\n{from_above}")
    == "10: 130,20 100,20 100,0 130,0"
  expect added("loop 90,190 110,190 100,210\n{from_above}") == "10: 90,-10 110,-10 100,10 90,-10"
  expect added("line 80,200 100,230 120,200\n{from_above}") == "10: 80,0 100,30; 10: 100,30 120,0"
}

test "a piece that stays within half its width of the outline is left out" {
  expect added("line 0,225 125,225 125,100\n{from_above}") == ""
  expect added("line 0,224.999 200,224.999\n{from_above}") == "10: 70,24.999 130,24.999"

  // Both of these have their ends on the outline, and no other point inside.
  expect added("line 100,250 150,200\n{from_above}") == ""
  expect added("line 99,250 149,200\n{from_above}") == "10: 119,30 130,19"
}

test "a mistake that a copy brings names the copy's line" {
  expect refusal("line 0,200 200,200\n{from_above}\nline 0,0 200,0")
    == "4: this center line runs along line 5 near 100,0"
  crossed = "line 0,200 200,200\nline 100,-50 100,50\nline 50,-50 150,50"
  expect refusal("{crossed}\n{from_above}")
    == "6: this copy clashes with line 3: two crossings at 100,0 are too close to tell apart"
}

test "a mistake in my own lines still names them" {
  expect refusal("{from_above}\nline 0,200 200,200\nline 50,200 150,200")
    == "5: this center line runs along line 4 near 100,200"
}
