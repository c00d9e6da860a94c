// Reads a report as its user would, and checks it against the true panel.
import random
import ./geometry { Vector }
import ./panels { Panel, measure }
import ./pattern { Link, Pass, Side }
import ./plain_outline { PlainOutline }
import ./samples { alternates, mm, unseen }

// Fills in each crossing that's linked to a known one, so that the link alternates.
fn spread(take tops: List<Side?>, links: [Link]) -> List<Side?> {
  for _ in 0..tops.size {
    for link in links {
      for (from, to) in [(link.from, link.to), (link.to, link.from)] {
        if tops[to.crossing] is none and tops[from.crossing] is some(top) {
          tops[to.crossing] = if top == from.side { to.side.other() } else { to.side }
        }
      }
    }
  }

  tops
}

// Each step is forced, or else free, so this alternates everywhere if any weave does.
fn plain_weave(seen: [Side?], links: [Link]) -> List<Side> {
  var tops = spread(seen, links)
  while tops.find_where(top => top is none) is some(free) {
    tops[free] = :first
    tops = spread(tops, links)
  }

  tops.filter_map(top => top)
}

// Whether a weave that keeps the evidence has this crossing the other way, and no more conflicts.
pub fn could_turn(crossing: Int, tops: [Side], seen: [Side?], links: [Link]) -> Bool {
  var chosen = copy seen
  chosen[crossing] = tops[crossing].other()
  can_finish(edit chosen, links, links.count(link => not alternates(tops, link)))
}

pub fn could_turn_alone(crossing: Int, tops: [Side], links: [Link]) -> Bool {
  could_turn(crossing, tops, tops.map(top => some(top)), links)
}

// Tries both sides of each crossing that's left, starting next to those that are chosen.
fn can_finish(edit chosen: List<Side?>, links: [Link], most_conflicts: Int) -> Bool {
  var conflicts = 0, next = chosen.find_where(top => top is none)
  for link in links {
    match (chosen[link.from.crossing], chosen[link.to.crossing]) {
      (some(from), some(to)) => if (from == link.from.side) == (to == link.to.side) {
        conflicts += 1
      }
      (some(_), none) => next = link.to.crossing
      (none, some(_)) => next = link.from.crossing
      (none, none) => {}
    }
  }

  if conflicts > most_conflicts { return false }
  crossing = next else return true
  for side in Side.all {
    chosen[crossing] = side
    if can_finish(edit chosen, links, most_conflicts) { return true }
  }

  chosen[crossing] = none
  false
}

// Some of a weave's crossings. On half of the panels, a few of those are then reversed.
pub fn draw_evidence(panel: Panel, edit rng: random.Rng) -> List<Side?> {
  var seen = unseen(panel.crossings.size)
  (visible, reversed) = (rng.float(), if rng.chance(0.5) { 0.3 } else { 0.0 })
  for crossing, top in plain_weave(unseen(seen.size), panel.links()) {
    if rng.chance(visible) {
      seen[crossing] = if rng.chance(reversed) { top.other() } else { top }
    }
  }

  seen
}

pub fn over_lines(panel: Panel, seen: [Side?], edit rng: random.Rng) -> Text {
  var lines = ""
  for crossing, top in seen {
    side = top else continue
    at = panel.crossings[crossing].at
    toward = at.plus(panel.visit(Pass { crossing, side }).arms[rng.below(2)].times(30_000.0))
    lines.add("over {measure(at, edit rng)} toward {measure(toward, edit rng)}\n")
  }

  lines
}

pub fn place_named(word: Str) -> Vector {
  [x, y] = word.split(',').filter_map(number => number.to_float()) else panic("it's a point")
  mm(x, y)
}

fn crossing_named(panel: Panel, word: Str) -> Int {
  panel.crossing_at(place_named(word)) else panic("the report names a crossing that isn't there")
}

// Returns the side that's on top at each crossing, and the word for how that's known.
fn read_crossings(report: Str, panel: Panel) -> (List<Side>, List<Text>) {
  var listed = List<(Int, Side, Text)>()
  for line in report.lines() {
    ["over", at, "toward", toward, "#", basis, ..] = line.words().list() else continue
    crossing = crossing_named(panel, at)
    direction = place_named(toward).minus(place_named(at))
    side = Side.all.first_where(each => {
      panel.visit(Pass { crossing, side: each }).arms
        .any(arm => { arm.angle_to(direction) < F64(8).to_radians() })
    })

    listed.push((crossing, side else panic("it's along neither strap"), basis.trim_suffix(":")))
  }

  listed.sort_by(entry => entry.0)
  expect listed.map(entry => entry.0) == List.filled_by(panel.crossings.size, id => id)
  (listed.map(entry => entry.1), listed.map(entry => entry.2))
}

fn conflict(level: Str, from: Int, to: Int) -> Text { "{level} {min(from, to)} {max(from, to)}" }

fn read_conflicts(report: Str, panel: Panel) -> List<Text> {
  report.lines().filter_map(line => match line.words().list() {
    ["strap", _, "is", level, "at", "both", from, _, "and", to, _] => {
      some(conflict(level, crossing_named(panel, from), crossing_named(panel, to)))
    }
    ["strap", _, "is", "closed,", "and", "its", "only", "crossing", "is", at, _] => {
      some(conflict("only", crossing_named(panel, at), crossing_named(panel, at)))
    }
    else => none
  })
}

// Checks rules 1, 2, 3 and 5 of NOTES.md.
pub fn check(report: Str, panel: Panel, seen: [Side?]) {
  links = panel.links()
  (tops, bases) = read_crossings(report, panel)
  broken = links.filter(link => not alternates(tops, link))
  reached = spread(seen, links)
  unaided = plain_weave(unseen(seen.size), links)
  do_lines_alternate = links.all(link => alternates(unaided, link))
  for crossing, top in seen {
    if top is some(side) {
      expect tops[crossing] == side and bases[crossing] == "surveyed"
    } else if reached[crossing] is none {
      expect bases[crossing] == "guessed"
    } else if not could_turn(crossing, tops, seen, links) {
      expect bases[crossing] == "inferred"
    } else if do_lines_alternate or could_turn_alone(crossing, tops, links) {
      expect bases[crossing] == "guessed"
    }
  }

  best = plain_weave(seen, links)
  expect broken.is_empty() == links.all(link => alternates(best, link))

  expected = broken.map(link => {
    is_over = tops[link.from.crossing] == link.from.side
    level = if link.from == link.to { "only" } else if is_over { "over" } else { "under" }
    conflict(level, link.from.crossing, link.to.crossing)
  })

  expect read_conflicts(report, panel).sorted() == expected.sorted()

  counts =
    ["surveyed", "inferred", "guessed"].map(word => "{bases.count(each => each == word)} {word}")
  expect report.contains(": {counts.join(", ")}\n{broken.size} conflict")
}

// The ends that `tuck` puts under. Those are all that are on a strap, unless they were seen on top.
pub fn tucked_ends(panel: Panel, seen: [Side?]) -> List<Pass> {
  List
    .filled_by(2 * seen.size, n => Pass { crossing: n / 2, side: Side.all[n % 2] })
    .filter(pass => panel.ends_at(pass) and seen[pass.crossing] != pass.side)
}

// Checks the tucks in a report, and that the rest of it is right for a panel without those places.
pub fn check_tucked(report: Str, panel: Panel, seen: [Side?]) {
  tucked = tucked_ends(panel, seen).map(end => end.crossing)
  var lines = report.lines()
  expect lines.remove(2) == tucked.size.with_noun("tucked end", "tucked ends")

  places = lines.last_items(tucked.size).map(line => {
    ["tucked", "end", "at", at, "strap", _, "under", _] =
      line.words().list() else panic("the tucks come last")
    at.trim_suffix(":")
  })

  expect places.map(word => crossing_named(panel, word)).sorted() == tucked
  expect places.map(place_named).map(at => (-at.y, at.x)).is_sorted()

  left = List.filled_by(seen.size, id => id).filter(id => not tucked.has(id))
  woven = Panel { ..panel, crossings: left.map(id => panel.crossings[id]) }
  check(lines.join("\n"), woven, left.map(id => seen[id]))
}

// Checks the lines about one loss, and so rule 16 of NOTES.md.
pub fn check_loss(lines: [Str], panel: Panel, outline: PlainOutline) {
  var loose = List<Vector>(), length = 0.0, doubt = 5.0
  for strap in panel.straps {
    for end in [strap.pieces[0].from, strap.pieces[strap.pieces.size - 1].to] {
      is_near = outline.encloses(end) or outline.distance(end) <= 2000.0 * F64(strap.width)
      if is_near and not strap.is_closed { loose.push(end) }
    }

    // The length is measured in steps, and may be out by one wherever it passes the outline.
    for piece in strap.pieces {
      step = piece.length() / 500.0
      inside = List.filled_by(501, at => outline.encloses(piece.at(F64(at) / 500.0)))
      length += step * F64(inside[1..].count(is_in => is_in))
      doubt += step * F64(1 + inside.chunks_by(is_in => is_in).size)
    }
  }

  ["loss", _, mm_inside, "mm", "of", "strap,", crossings, _, ends, "loose", _] =
    lines[0].words().list() else panic("it begins with the counts")
  expect (1000.0 * (mm_inside.to_float() else panic("it's a number")) - length).abs() <= doubt
  expect crossings.to_int() == panel.crossings.count(crossing => outline.encloses(crossing.at))
  expect ends.to_int() == loose.size
  loose.sort_by(end => (-end.y.round(), end.x))
  expect lines[1..].join("\n") == loose.map(end => "  loose end at {end.label()}").join("\n")
}
