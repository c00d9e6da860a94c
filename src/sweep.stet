// Goes down the picture a line of samples at a time, and finds what shows between each two sides of
// the bands' polygons. All that it computes depends on the line alone, and not on where the sweep
// began, which is why bands and strips join without a mark.
import ./covers { Cover, face_bit, outline_bit, toggle_cover }
import ./frame { Frame, samples_across }
import ./geometry { Vector }
import ./polygon { Polygon }
import ./scene { Scene, Tone, in_loss }

// What a polygon is a part of.
pub type Owner = band(Cover) | divider(Int) | loss(Int)

// A polygon's side, which crosses the lines `first_line..end_line`.
pub data Boundary { first_line: Int, end_line: Int, first_x: F64, slope: F64, toggles: Owner }

// A line is a list of these, from left to right. Each ends before the sample `end`.
pub data Span { end: Int, tone: Tone }

// Returns the sides of all the polygons, in the order that a sweep comes to them.
pub fn boundaries(scene: Scene, frame: Frame) -> List<Boundary> {
  var all = List<Boundary>()
  for leg, band in scene.bands {
    for index, polygon in band.outline {
      add_sides(edit all, frame, polygon, :band(Cover { leg, shapes: outline_bit(index) }))
    }

    for index, polygon in band.face {
      add_sides(edit all, frame, polygon, :band(Cover { leg, shapes: face_bit(index) }))
    }
  }

  for id, divider in scene.dividers { add_sides(edit all, frame, divider.polygon, :divider(id)) }
  for id, outline in scene.losses {
    for side in outline.sides { add_side(edit all, frame, side.from, side.to, :loss(id)) }
  }

  all.sort_by_int(boundary => boundary.first_line)
  all
}

fn add_sides(edit all: List<Boundary>, frame: Frame, polygon: Polygon, toggles: Owner) {
  polygon.for_each_side((from, to) => add_side(edit all, frame, from, to, toggles))
}

fn add_side(edit all: List<Boundary>, frame: Frame, from: Vector, to: Vector, toggles: Owner) {
  (a, b) = (frame.in_samples(from), frame.in_samples(to))
  (top, bottom) = if a.y < b.y { (a, b) } else { (b, a) }
  (first_line, end_line) = (next_sample(top.y), next_sample(bottom.y))
  if first_line == end_line { return }

  slope = (bottom.x - top.x) / (bottom.y - top.y)
  first_x = top.x + (F64(first_line) - top.y) * slope
  all.push(Boundary { first_line, end_line, first_x, slope, toggles })
}

inline fn next_sample(position: F64) -> Int {
  position.ceil().to_int() else panic("a survey's coordinates are limited")
}

// Keeps the boundaries that cross any of the lines `first..end`.
pub fn within(boundaries: [Boundary], first: Int, end: Int) -> List<Boundary> {
  started = boundaries.partition_point(boundary => boundary.first_line < end)
  boundaries[..started].filter(boundary => boundary.end_line > first)
}

// A boundary that the current line crosses, and the first sample that's right of it.
data Active { column: Int, boundary: Boundary }

pub type Sweep {
  scene: read Scene,
  frame: Frame,
  waiting: [Boundary],
  line: Int,
  active: List<Active>,
  covers: List<Cover>,
  dividers: List<Int>,
  losses: List<Int>,
}

pub fn Sweep.new(scene: Scene, frame: Frame, boundaries: [Boundary], first_line: Int) -> Sweep {
  Sweep {
    scene,
    frame,
    waiting: boundaries,
    line: first_line,
    active: [],
    covers: [],
    dividers: [],
    losses: [],
  }
}

// Puts the next line's spans in `spans`. They reach to the sample `width`.
pub fn Sweep.next_line(edit self, width: Int, edit spans: List<Span>) {
  @update_active()
  spans.clear()
  samples_per_micron = F64(samples_across) / @frame.length_of(1.0)
  var column = 0
  for active in @active {
    end = min(active.column, width)  // A loss may reach beyond the frame.
    while column < end {
      view = @scene.look(@covers, @dividers, @frame.sample_place(column, @line))
      column += (view.clearance * samples_per_micron).to_int_clamped(1, end - column)
      add_span(edit spans, column, if @losses.is_empty() { view.tone } else { in_loss(view.tone) })
    }

    match active.boundary.toggles {
      :band(cover) => toggle_cover(edit @covers, cover)
      :divider(id) => toggle(edit @dividers, id)
      :loss(id) => toggle(edit @losses, id)
    }
  }

  if column < width { add_span(edit spans, width, :ground) }
  @line += 1
}

// From one line to the next the order hardly changes, so it's mended by insertion, unless more than
// this many boundaries have just begun.
const few_new = 8

fn Sweep.update_active(edit self) {
  line = @line
  continuing = @active.size
  while @waiting.first() is some(boundary) and boundary.first_line <= line {
    @active.push(Active { column: 0, boundary })
    @waiting = @waiting[1..]
  }

  has_many_new = @active.size - continuing > few_new
  @active.retain(active => active.boundary.end_line > line)
  for edit active in @active {
    boundary = active.boundary
    active.column = next_sample(boundary.first_x + F64(line - boundary.first_line) * boundary.slope)
  }

  if has_many_new {
    @active.sort_by_int(active => active.column)
  } else {
    insertion_sort(edit @active)
  }
}

fn insertion_sort(edit actives: [Active]) {
  for index in 1..actives.size {
    var at = index
    while at > 0 and actives[at - 1].column > actives[at].column {
      actives.swap(at - 1, at)
      at -= 1
    }
  }
}

fn toggle(edit ids: List<Int>, id: Int) {
  index = ids.find(id) else return ids.push(id)
  _ = ids.swap_remove(index)
}

inline fn add_span(edit spans: List<Span>, end: Int, tone: Tone) {
  if edit spans.last() is some(last) and last.tone == tone {
    last.end = end
  } else {
    spans.push(Span { end, tone })
  }
}
