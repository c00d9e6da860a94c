fn point(x: Coordinate, y: Coordinate) -> Point { Point { x, y } }

fn refusal(text: Str) -> Text {
  _ = parse(text) catch e { return "{e.line_number}: {e.message}" }
  "accepted"
}

test "every kind of statement is read" {
  text = """
    \u{feff}# A comment, after a byte-order mark
    width 20
    line 0,0 -1.5,2.0004  # rounded to a micrometer\r

    width 12.5
    loop 0,0 9,0 0,9
    border 2
    snap 0.25
    over 1,2 toward 3,4
    loss 0,0 9,0 0,9
    tuck  # under the frame
    """
  triangle: List<Point> = [point(0, 0), point(9000, 0), point(0, 9000), point(0, 0)]
  expect parse(text) == Survey {
    lines: [
      Line { points: [point(0, 0), point(-1500, 2000)], width: 20_000, line_number: 3 },
      Line { points: triangle, width: 12_500, line_number: 6 },
    ],
    sightings: [Sighting { at: point(1000, 2000), toward: point(3000, 4000), line_number: 9 }],
    losses: [Loss { outline: Outline.through(triangle) }],
    border: 2000,
    snap: 250,
    tucks_ends: true,
  }
}

test "a mistake is refused, with its line" {
  expect refusal("") == "1: the survey has no center lines"
  expect refusal("line 0,0 1,1") == "1: give a width before the first center line"
  expect refusal("width 9\nline 0,0") == "2: expected line X,Y X,Y ..."
  expect refusal("width 9\nloop 0,0 1,1") == "2: expected loop X,Y X,Y X,Y ..."
  expect refusal("width 9\nline 0,0 1") == "2: 1 isn't a point, X,Y"
  expect refusal("over 1,1 2,2") == "1: expected over X,Y toward X,Y"
  expect refusal("under 1,1")
    == "1: expected width, border, snap, line, loop, over, loss, copy or tuck"
  expect refusal("loss 0,0 1,1") == "1: expected loss X,Y X,Y X,Y ..."
  expect refusal("width 10\nline 0,0 200,0\nloss 70,-30 130,30 130,-30 70,40")
    == "3: this outline crosses itself"
  expect refusal("snap 1\nsnap 1") == "2: snap is given twice"
  expect refusal("width 4\nline 0,0 9,9\nborder 2")
    == "2: the band has to be wider than its two borders"
}

test "a copy fills the latest loss above it, and needs one of its own" {
  (loss, repeat) = ("loss 0,0 9,0 0,9", "copy 0,0 toward 1,0 onto 5,5 toward 5,9")
  losses = parse("{loss}\n{loss}\nwidth 9\nline 0,0 9,9\n{repeat} mirrored\n{loss}").losses
  expect losses.map(each => each.repeat?.line_number) == [none, some(5), none]
  expect refusal("{repeat}\n{loss}") == "1: give a loss before its copy"
  expect refusal("{loss}\n{loss}\n{repeat}\n{repeat}") == "4: line 3 already fills this loss"
  expect refusal("{loss}\n{repeat} flipped").starts_with("2: expected copy X,Y toward X,Y onto")
  expect refusal("{loss}\ncopy 1,1 toward 1,1 onto 5,5 toward 5,9")
    == "2: 1,1 toward 1,1 has no direction"
  expect refusal("{loss}\ncopy 0,0 toward 1,0 onto 5,5 toward 5,5.0001")
    == "2: 5,5 toward 5,5.0001 has no direction"
}

test "tuck is one word, given once, anywhere in the file" {
  lines = "width 10\nline 0,0 100,0"
  expect parse("tuck\n{lines}").tucks_ends and not parse(lines).tucks_ends
  expect refusal("tuck\n{lines}\ntuck\n") == "4: tuck is given twice"
  expect refusal("{lines}\ntuck ends") == "3: expected tuck, with nothing after it"
}

test "a number out of range is refused" {
  size = each("0", "-1", "0.0004", "500000.001", "1e300", "nan", "inf", "wide")
  expect refusal("width {size}") == "1: {size} isn't a length from 0.001 to 500000 mm"
}

test "a point out of range is refused" {
  word = each("500000.001,0", "0,-500001", "1,5,2", "1,", "nan,0")
  expect refusal("width 9\nline -500000,500000 {word}")
    == "2: {word} isn't two numbers from -500000 to 500000 mm"
}
