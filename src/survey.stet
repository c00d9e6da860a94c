// Reads a survey file. README.md describes the format.
import ./geometry { Coordinate, Point, Vector, microns_per_mm }
import ./outline { Outline }

// A length in micrometers.
pub type Length = Int where 1 <= it <= 500_000_000

const default_border = 1000
const default_snap = 500

// A center line. A loop's first point is repeated at its end.
pub data Line {
  points: List<Point>,
  width: Length,
  line_number: Int,
  leads_to: Int? = none,  // for a copied line, the position of the next in the repeat, if they meet
}

// A crossing whose order is still visible. The strap on top runs from `at` toward `toward`.
pub data Sighting { at: Point, toward: Point, line_number: Int }

// A place, and a unit direction from it.
pub data Bearing { at: Vector, heading: Vector }

// A `copy` line. It moves and turns the center lines so that one bearing lies on the other.
pub data Repeat { from: Bearing, onto: Bearing, is_mirrored: Bool, line_number: Int }

// An area where the plaster is gone, and what fills it.
pub data Loss { outline: Outline, repeat: Repeat? = none }

pub data Survey {
  lines: List<Line>,
  sightings: List<Sighting>,
  losses: List<Loss>,
  border: Length,    // the dark edge on each side of a band, which is part of its width
  snap: Length,      // how close points have to be to count as one
  tucks_ends: Bool,  // whether a strap that ends on another goes under it
}

// Returns the position of the loss that each `copy` fills, by its line number.
pub fn Survey.copies(self) -> Map<Int, Int> {
  var copies = Map<Int, Int>()
  for index, loss in @losses {
    if loss.repeat is some(repeat) { copies[repeat.line_number] = index }
  }

  copies
}

// Something that the survey's author has to mend before anything can be drawn.
pub data Mistake { line_number: Int, message: Text }

// What's been read so far.
type Draft {
  lines: List<Line> = [],
  sightings: List<Sighting> = [],
  losses: List<Loss> = [],
  width: Length? = none,
  border: Length? = none,
  snap: Length? = none,
  tucks_ends: Bool = false,
}

// A mistake on the line that's being read.
type Unreadable { message: Text }

pub fn parse(text: Str) -> Survey {
  var draft = Draft {}
  rows = text.trim_prefix("\u{feff}").lines()
  for index, row in rows {
    (content, _) = row.cut('#')
    draft.read(content.words().list(), index + 1) catch e {
      fail Mistake { line_number: index + 1, message: e.message }
    }
  }

  if draft.lines.is_empty() {
    fail Mistake { line_number: max(rows.size, 1), message: "the survey has no center lines" }
  }

  border: Length = draft.border else default_border
  if draft.lines.first_where(line => line.width <= 2 * border) is some(narrow) {
    message = "the band has to be wider than its two borders"
    fail Mistake { line_number: narrow.line_number, message }
  }

  snap: Length = draft.snap else default_snap
  Survey {
    lines: take draft.lines,
    sightings: take draft.sightings,
    losses: take draft.losses,
    border,
    snap,
    tucks_ends: draft.tucks_ends,
  }
}

fn Draft.read(edit self, words: [Str], line_number: Int) {
  match words {
    [] => {}
    ["width", size] => @width = parse_length(size)
    ["border", size] if @border is none => @border = parse_length(size)
    ["snap", size] if @snap is none => @snap = parse_length(size)
    ["tuck"] if not @tucks_ends => @tucks_ends = true
    ["border", _] | ["snap", _] | ["tuck"] => fail Unreadable {
      message: "{words[0]} is given twice",
    }
    ["line", _, _, ..] => @add_line(words[1..].map(parse_point), line_number)
    ["loop", first, _, _, ..] => {
      @add_line(words[1..].map(parse_point) + [parse_point(first)], line_number)
    }
    ["over", at, "toward", toward] => {
      @sightings.push(Sighting { at: parse_point(at), toward: parse_point(toward), line_number })
    }
    ["loss", _, _, _, ..] => @add_loss(words[1..].map(parse_point))
    ["copy", a, "toward", b, "onto", c, "toward", d]
        | ["copy", a, "toward", b, "onto", c, "toward", d, "mirrored"] => {
      (from, onto) = (parse_bearing(a, b), parse_bearing(c, d))
      @fill_loss(Repeat { from, onto, is_mirrored: words.last() == "mirrored", line_number })
    }
    else => fail Unreadable { message: "expected {usage(words[0])}" }
  }
}

fn Draft.add_line(edit self, take points: List<Point>, line_number: Int) {
  width = @width else fail Unreadable { message: "give a width before the first center line" }
  @lines.push(Line { points, width, line_number })
}

fn Draft.add_loss(edit self, corners: [Point]) {
  outline = Outline.through(corners) catch flaw { fail Unreadable { message: flaw.message } }
  @losses.push(Loss { outline })
}

fn Draft.fill_loss(edit self, repeat: Repeat) {
  edit loss = @losses.last() else fail Unreadable { message: "give a loss before its copy" }
  if loss.repeat is some(earlier) {
    fail Unreadable { message: "line {earlier.line_number} already fills this loss" }
  }

  loss.repeat = repeat
}

table usage(keyword: Str) -> Str {
  "width"  => "width MM"
  "border" => "border MM"
  "snap"   => "snap MM"
  "line"   => "line X,Y X,Y ..."
  "loop"   => "loop X,Y X,Y X,Y ..."
  "over"   => "over X,Y toward X,Y"
  "loss"   => "loss X,Y X,Y X,Y ..."
  "copy"   => "copy X,Y toward X,Y onto X,Y toward X,Y, and perhaps mirrored"
  "tuck"   => "tuck, with nothing after it"
  else     => "width, border, snap, line, loop, over, loss, copy or tuck"
}

// Reads millimeters, and rounds them to micrometers.
fn parse_microns(word: Str) -> Int? { ((try word.to_float()) * microns_per_mm).round().to_int() }

fn parse_length(word: Str) -> Length {
  if parse_microns(word) is some(microns) and Length.of(microns) is some(length) { return length }
  fail Unreadable { message: "{word} isn't a length from 0.001 to 500000 mm" }
}

fn parse_point(word: Str) -> Point {
  (x, some(y)) = word.cut(',') else fail Unreadable { message: "{word} isn't a point, X,Y" }
  Point { x: parse_coordinate(x, word), y: parse_coordinate(y, word) }
}

fn parse_bearing(at: Str, toward: Str) -> Bearing {
  (from, to) = (parse_point(at), parse_point(toward))
  if from == to {
    fail Unreadable { message: "{at} toward {toward} has no direction" }
  }

  Bearing { at: from.vector(), heading: to.vector().minus(from.vector()).unit() }
}

fn parse_coordinate(number: Str, point: Str) -> Coordinate {
  if parse_microns(number) is some(microns) and Coordinate.of(microns) is some(x) { return x }
  fail Unreadable { message: "{point} isn't two numbers from -500000 to 500000 mm" }
}
