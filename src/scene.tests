import random
import ./geometry { Segment }
import ./pair_anchors { PairAnchors }
import ./panels { Saltire, measuring_error }
import ./pattern { Pass, Side }
import ./plain_bands { Model, is_halfway }
import ./samples {
  Fringe, Lay, Pile, Remnant, Rope, Scribble, covers_at, crossings_and_tucks, heading_of, is_inside,
  mm, pattern_of, plain_look, scene_of, unseen, woven, woven_scene,
}
import ./strays
import ./weaver { weave_pattern }

table letter(tone: Tone) -> Str {
  :ground      => "."
  :border      => "#"
  :plaster     => "o"
  :inferred    => "i"
  :guessed     => "g"
  :lost_ground => "-"
  :rebuilt     => "r"
}

// Samples the middle of each square millimeter, within `reach` of a place on the x axis.
fn sketch(scene: Scene, x: Int, reach: Int) -> Text {
  rows = List.filled_by(2 * reach, row => {
    tones = List.filled_by(2 * reach, column => {
      plain_look(scene, mm(F64(x + column - reach) + 0.5, F64(reach - row) - 0.5)).tone
    })

    tones.map(letter).join("")
  })

  rows.join("\n")
}

const ladder = "width 6\nline -20,0 50,0\nline 0,-20 0,20\nline 30,-20 30,20"

test "the upper strap's borders run through a crossing, and only an unseen one is tinted" {
  scene = scene_of("{ladder}\nover 0,0 toward 9,0")
  expect sketch(scene, 0, 4) == """
    .#oooo#.
    ########
    oooooooo
    oooooooo
    oooooooo
    oooooooo
    ########
    .#oooo#.
    """
  expect sketch(scene, 30, 4) == """
    .#oooo#.
    ##iiii##
    o#iiii#o
    o#iiii#o
    o#iiii#o
    o#iiii#o
    ##iiii##
    .#oooo#.
    """
  expect plain_look(scene_of(ladder), mm(30.0, 0.0)).tone == :guessed
}

test "in a loss the ground and a plain face change, even at a crossing that was seen" {
  scene = scene_of("{ladder}\nover 0,0 toward 9,0\nloss 0,-9 30,-9 30,9 0,9")
  expect sketch(scene, 0, 4).lines()[..3].join(" ") == ".#oorr#- ######## oooorrrr"
  expect sketch(scene, 30, 4).lines()[..3].join(" ") == "-#rroo#. ##iiii## r#iiii#o"
}

test "where two crossings share an overlap, a border divides their straps" {
  lines = "width 6\nline -40,0 40,0\nline -40,-9 0,1 40,-9\nover -4,0 toward -40,0"
  scene = scene_of(lines)
  expect [-4.0, -0.6, 0.0, 0.6, 4.0].map(x => plain_look(scene, mm(x, 0.0)).tone)
    == [:plaster, :plaster, :border, :inferred, :inferred]
}

test "no border divides two crossings that have the same strap on top" {
  lines = "width 6\nline -40,0 40,0\nline -40,-9 0,1 40,-9"
  scene = scene_of("{lines}\nover -4,0 toward -40,0\nover 4,0 toward 40,0")
  expect plain_look(scene, mm(each(-4.0, 0.0, 0.2, 4.0), 0.0)).tone == :plaster
}

// A generated case found this. The zigzag's three legs all share one overlap with the other strap.
test "a strap that folds over itself shows the right fold at each crossing" {
  zigzag = "line 36,194 21,121 25,177 28,10"
  scene = scene_of("{zigzag}\nline 9,162 193,189\nover 25.227,164.381 toward 28,10")
  expect plain_look(scene, mm(25.227, 164.381)).leg == 2
}

// The loop is narrower than its band, so its two sides are merged all the way to the crossing.
test "a strap that's on top of a narrow loop has its border, in however many pieces" {
  lines = each(
    "line -40,-20 16,8 24,0 16,-8 -40,20",
    "line -40,-20 -20,-10 -2,-1 2,1 16,8 24,0 16,-8 2,-1 -2,1 -20,10 -40,20",
  )
  scene = scene_of("width 20\n{lines}\nover 0,0 toward 16,8")
  expect [-8.0, -9.5, -11.0].map(x => plain_look(scene, mm(x, -x / 2.0).times(1.118)).tone)
    == [:plaster, :border, :plaster]
}

// A strap that comes up from the left, crosses itself at 0,0 and leaves to the upper left. Each of
// its sides is cut into a few pieces or many.
fn looped_line(degrees: Int, width: F64, edit rng: random.Rng) -> Text {
  (rising, falling) = (heading_of(degrees), heading_of(-degrees))
  size = width * (0.5 + 2.0 * rng.float())
  corners = [
    rising.times(-60_000.0),
    rising.times(size),
    Vector { x: size * (1.0 + rng.float()), y: 0.0 },
    falling.times(size),
    falling.times(-60_000.0),
  ]

  var line = "line {corners[0].label()}"
  for index in 1..corners.size {
    (from, to) = (corners[index - 1], corners[index])
    count = rng.between(1, (from.distance(to) / 3000.0).to_int_clamped(1, 20))
    for cut in 1..=count {
      line.add(" {from.toward(to, F64(cut) / F64(count)).label()}")
    }
  }

  line
}

test "whatever its loop, a strap's tail goes under the border of the part on top" (seed: u32) {
  var rng = random.new(seed)
  (degrees, width) = (rng.between(15, 45), 1000.0 * F64(rng.between(8, 24)))
  side = 2 * rng.below(2) - 1
  (upper, lower) = (heading_of(side * degrees), heading_of(-side * degrees))
  scene = scene_of("""
    snap 0.1
    width {width / 1000.0}
    {looped_line(degrees, width, edit rng)}
    over 0,0 toward {upper.times(-30_000.0).label()}
    """)

  // The upper band's face, its border, and the tail's face beyond. Snapping may shift them a
  // little.
  tones = [-2000.0, -500.0, 1000.0].map(past_edge => {
    along = (width / 2.0 + past_edge) / lower.cross(upper).abs()
    plain_look(scene, lower.times(-along)).tone
  })

  expect tones == [:plaster, :border, :plaster]
}

// A generated case found this. Snapping makes these lines touch 3 mm from where they cross.
test "lines that wobble where they cross still show the surveyed strap on top" {
  scene = scene_of("""
    line 50,5.3 2.57,0.4 1.7,-0.03 0.82,0.1 -0.41,-0.13 -1.07,0.08 -2.01,-0.41 -2.92,-0.36 -50,-5.3
    line 45,22 2.69,1.52 1.8,1.09 1.15,0.75 0.21,0.1 -0.88,-0.19 -1.35,-0.76 -2.68,-1.07 -45,-22
    over 0,0 toward -45,-22
    """)
  for step in -100..=100 {
    expect plain_look(scene, mm(0.45, 0.22).times(F64(step) / 2.0)).tone == :plaster
  }
}

// The bands' edges are rough, so this keeps to the middle 4 mm of the upper one.
fn check_shaky_overlap(seed: u32) {
  var rng = random.new(seed)
  pattern = pattern_of(Saltire.draw(measuring_error, edit rng).text) catch _ { return }
  top = Pass { crossing: 0, side: Side.all[rng.below(2)] }
  weave = weave_pattern(pattern, [some(top.side)])
  scene = woven_scene(pattern, weave)

  // A spike of one band may reach the other, away from where the crossing's overlap has them both.
  for stray in strays.sort_out(pattern, scene.bands, weave).1 {
    legs = scene.legs_at(stray.at)
    expect pattern.legs[stray.upper].strap != pattern.legs[stray.lower].strap
    expect legs.all(
      a => legs.all(b => scene.layers.overlaps.contact(a, b) is not some(:layered(0, _)))
    )
  }

  upper = pattern.straps[pattern.leg_of(top).strap]
  (start, end) =
    (pattern.legs[upper.first_leg].from.vector(), pattern.legs[upper.last_leg].to.vector())
  for _ in 0..50 {
    aside = end.minus(start).unit().left().times(4000.0 * (rng.float() - 0.5))
    place = start.toward(end, 0.2 + 0.6 * rng.float()).plus(aside)
    expect plain_look(scene, place).tone == :plaster
  }
}

test "shaky lines overlap only at their crossing, and the upper one's face is clean" (seed: u32) {
  check_shaky_overlap(seed)
}

// A generated case found this.
test "shaky lines may also overlap where a spike really reaches across" {
  check_shaky_overlap(23_479)
}

fn some_seen(pattern: Pattern, edit rng: random.Rng) -> List<Side?> {
  var seen = unseen(pattern.crossings.size)
  for edit top in seen {
    if rng.chance(0.5) { top = rng.choice(Side.all) }
  }

  seen
}

fn partly_seen_scene(pattern: Pattern, edit rng: random.Rng) -> Scene {
  woven_scene(pattern, weave_pattern(pattern, some_seen(pattern, edit rng)))
}

// Some crossings are surveyed at random, so the weave has conflicts, and many bands are crowded.
fn check_crossings(lines: Str, seed: u32) {
  pattern = pattern_of(lines) catch _ { return }
  var rng = random.new(seed)
  seen = some_seen(pattern, edit rng)
  weave = weave_pattern(pattern, seen)
  scene = woven_scene(pattern, weave)
  for id, crossing in pattern.crossings {
    top = Pass { crossing: id, side: seen[id] else weave.tops[id] }
    upper = pattern.leg_of(top)

    // If a strap ends here, the crossing is on its very edge, so step 10 micrometers into it.
    ending = [crossing.first, crossing.second].first_where(passage => {
      leg = pattern.legs[passage.leaving]
      leg.from.vector() == crossing.at and leg.previous is none or leg.to.vector() == crossing.at
    })

    var place = crossing.at
    if ending is some(passage) {
      leg = pattern.legs[passage.leaving]
      place = place.toward(leg.from.vector().toward(leg.to.vector(), 0.5), 20.0 / leg.length())
    }

    view = plain_look(scene, place)
    shown = view.leg else panic("nothing shows")
    expect pattern.legs[shown].strap == upper.strap
    expect not scene.layers.are_layered(shown, pattern.passage(top).leaving)

    // The border across a strap's end may lie on the crossing.
    (strap, along) = (pattern.straps[upper.strap], pattern.passage(top).along)
    if strap.is_closed or scene.border < along < strap.length - scene.border {
      expect view.tone == tint(:crossing(weave.bases[id]))
    }
  }
}

test "the strap that shows at each crossing is the one that was put on top" (
  scribble: Scribble,
  pile: Pile,
) {
  check_crossings(scribble.text(), scribble.seed)
  check_crossings(pile.text(), pile.seed)
}

fn show_two_straps(pattern: Pattern, one: View, other: View) -> Bool {
  (some(a), some(b)) = (one.leg, other.leg) else return false
  pattern.legs[a].strap != pattern.legs[b].strap
}

// How thick a line has to be here. It may be thinner to avoid a crossing, and so may one that's
// halfway between two which are less than two borders apart. Its rounded ends are polygons.
fn least_thickness(pattern: Pattern, place: Vector) -> F64 {
  border = F64(pattern.border)
  all = crossings_and_tucks(pattern)
  near = all.count(each => each.at.distance(place) < 3.0 * border)
  is_on_thin_seam = all.any(a => all.any(b => {
    a.at.distance(b.at) < 2.0 * border and is_halfway(a, b, place, 2.0 * border)
  }))

  if near > 1 or is_on_thin_seam { 20.0 } else if near == 1 { 0.45 * border } else { 0.97 * border }
}

// Walks about the crossings, and closes in on each place where the strap that shows changes. Faces
// have to be a line apart across it, in every direction.
fn check_changes(lines: Str, seed: u32) {
  pattern = pattern_of(lines) catch _ { return }
  var rng = random.new(seed)
  scene = partly_seen_scene(pattern, edit rng)
  for _ in 0..60 {
    crossing = rng.choice(scene.layers.overpasses) else return
    var from = crossing.at.plus(heading_of(rng.below(360)).times(10_000.0 * rng.float()))
    var to = from.plus(heading_of(rng.below(360)).times(5000.0))
    start = plain_look(scene, from)
    if not show_two_straps(pattern, start, plain_look(scene, to)) { continue }
    while from.distance(to) > 1.0 {
      middle = from.toward(to, 0.5)
      if show_two_straps(pattern, start, plain_look(scene, middle)) {
        to = middle
      } else {
        from = middle
      }
    }

    gap = least_thickness(pattern, from)
    for _ in 0..8 {
      across = heading_of(rng.below(360)).times(gap)
      near = from.minus(across.times(rng.float()))
      views = [plain_look(scene, near), plain_look(scene, near.plus(across))]
      expect views.any(view => view.tone is :border)
        or not show_two_straps(pattern, views[0], views[1])
    }
  }
}

test "the faces of two straps have a whole border between them" (
  pile: Pile,
  scribble: Scribble,
  remnant: Remnant,
) {
  check_changes(pile.text(), pile.seed)
  check_changes(scribble.text(), scribble.seed)
  check_changes(remnant.text(), remnant.seed)
}

// A star that joins every `skip`th of its points.
fn star(points: Int, skip: Int) -> Text {
  var lines = ""
  for first in 0..points.gcd(skip) {
    corners = List.filled_by(points / points.gcd(skip), index => {
      heading_of((first + index * skip) * 360 / points).times(60_000.0).label()
    })

    lines.add("loop {corners.join(" ")}\n")
  }

  lines
}

// In a regular star, the lines halfway between crossings often lie just along the bands' sides.
test "the faces of a star's straps have a whole border between them" (seed: u32) {
  var rng = random.new(seed)
  (points, skip) =
    rng.choice([(8, 2), (9, 3), (10, 4), (12, 3), (12, 4)]) else panic("there are five")
  check_changes("width {rng.between(6, 30)}\n{star(points, skip)}", seed)
}

// The upright strap ends under the level one, which lies under the slanting one from there on.
test "a line that would cover a crossing's point moves to the other side, and is as thick" {
  scene = scene_of("""
    width 14
    line -60,0 60,0
    line 0,-60 0,0
    line -44,-14 56,26
    over 0,0 toward 60,0
    over -9,0 toward 56,26
    """)
  views = [-0.05, 0.05, 0.95, 1.05].map(y => plain_look(scene, mm(0.0, y)))
  expect views.map(view => view.tone) == [:plaster, :border, :border, :plaster]
  expect views[0].leg != views[3].leg
}

// Returns each side of each leg's outline, moved `outward` by that many micrometers.
fn Scene.sides(self, outward: F64) -> List<(Int, Segment)> {
  var sides = List<(Int, Segment)>()
  for leg, band in @bands {
    for polygon in band.outline {
      polygon.for_each_side((from, to) => {
        shift = from.minus(to).unit().left().times(outward)
        sides.push((leg, Segment { from: from.plus(shift), to: to.plus(shift) }))
      })
    }
  }

  sides
}

fn Scene.legs_at(self, place: Vector) -> List<Int> {
  List.filled_by(@bands.size, leg => leg).filter(leg => is_inside(place, @bands[leg].outline))
}

// Wherever a face shows, its band has to go on for a border's width in every direction. The ground
// doesn't count as the band, and nor does another strap, or a part of its own that it lies over.
fn check_borders(lines: Str, seed: u32) {
  pattern = pattern_of(lines) catch _ { return }
  scene = scene_of(lines)
  var rng = random.new(seed)
  for (_, side) in scene.sides(0.5) {
    for _ in 0..12 {
      beyond = side.at(rng.float())
      distance = (scene.border - 5.0) * min(2.0 * rng.float(), 1.0)
      place = beyond.plus(heading_of(rng.below(360)).times(distance))
      view = plain_look(scene, place)
      if view.tone is :ground | :border { continue }

      top = view.leg else panic("a face shows")
      hidden = scene.legs_at(place).filter(leg => scene.layers.are_layered(leg, top))
      expect scene.legs_at(beyond)
        .any(leg => pattern.legs[leg].strap == pattern.legs[top].strap and not hidden.has(leg))
    }
  }
}

test "no face shows within a border of its band's outline" (remnant: Remnant, scribble: Scribble) {
  check_borders(remnant.text(), remnant.seed)
  check_borders(scribble.text(), scribble.seed)
}

// Whether the band that `top` is a piece of has an edge within a border of the place. It cuts each
// side wherever the line of another meets it, so that it can't miss even a pinhole.
fn Scene.has_edge_near(self, pattern: Pattern, top: Int, place: Vector) -> Bool {
  reach = @border + 1.0
  sides = @sides(0.0)
  @sides(0.01).any(((owner, outer)) => {
    if outer.distance(place) >= reach { return false }
    var cuts = sides.map(((_, side)) => {
      along = side.to.minus(side.from)
      along.cross(side.from.minus(outer.from)) / along.cross(outer.to.minus(outer.from))
    })

    cuts = (cuts.filter(cut => 0.0 < cut < 1.0) + [0.0, 1.0]).sorted()
    parts = List.filled_by(cuts.size - 1, i => Segment {
      from: outer.at(cuts[i]),
      to: outer.at(cuts[i + 1]),
    })

    parts.any(part => {
      part.distance(place) < reach and @legs_at(part.at(0.5)).all(leg => {
        pattern.legs[leg].strap != pattern.legs[top].strap
          or @layers.are_layered(leg, top)
          or @layers.are_layered(leg, owner)
      })
    })
  })
}

// Crowded crossings are also divided by a border. That takes two of them, both among the straps
// that cover the place, and a place that's halfway between them.
fn Scene.is_between_crossings(self, pattern: Pattern, place: Vector) -> Bool {
  straps = @legs_at(place).map(leg => pattern.legs[leg].strap)
  crossings = crossings_and_tucks(pattern).filter(crossing => {
    first = pattern.legs[crossing.first.leaving].strap
    second = pattern.legs[crossing.second.leaving].strap
    if first == second {
      straps.count(strap => strap == first) > 1
    } else {
      straps.has(first) and straps.has(second)
    }
  })

  crossings.any(a => crossings.any(b => is_halfway(a, b, place, @border)))
}

// Whether three pieces are within a border of the place, and one of them is layered with the two
// others in different ways. The strap that shows may then change at any of their sides.
fn Scene.is_by_pile(self, place: Vector) -> Bool {
  beside =
    @sides(0.0).filter(((_, side)) => side.distance(place) < @border + 1.0).map(each => each.0)
  legs = Set.of(beside + @legs_at(place)).keys()
  not beside.is_empty() and legs.any(middle => legs.any(a => legs.any(b => {
    some(:layered(one, one_leader)) = @layers.overlaps.contact(middle, a) else return false
    some(:layered(other, other_leader)) = @layers.overlaps.contact(middle, b) else return false
    one != other or (one_leader == middle) != (other_leader == middle) or @layers.are_layered(a, b)
  })))
}

fn check_faces(lines: Str, seed: u32) {
  pattern = pattern_of(lines) catch _ { return }
  scene = scene_of(lines)
  var rng = random.new(seed)
  for id, leg in pattern.legs {
    for _ in 0..40 {
      // Half of the places are on a joint.
      along = leg.length() * (2.0 * rng.float() - 0.5).clamp(0.0, 1.0)
      aside = (F64(leg.width) - 2.0 * scene.border) * (rng.float() - 0.5)
      from_start = leg.start + along
      if min(from_start, pattern.straps[leg.strap].length - from_start) <= scene.border { continue }

      place = leg.from.vector()
        .plus(leg.direction().times(along))
        .plus(leg.direction().left().times(aside))
      view = plain_look(scene, place)
      top = view.leg else panic("the leg covers it")
      if scene.layers.are_layered(id, top) { continue }
      expect view.tone != :border
        or scene.has_edge_near(pattern, top, place)
        or scene.is_between_crossings(pattern, place)
        or scene.is_by_pile(place)
    }
  }
}

test "between its side borders, a strap is only dark near its outline or a pile" (
  remnant: Remnant,
  scribble: Scribble,
) {
  check_faces(remnant.text(), remnant.seed)
  check_faces(scribble.text(), scribble.seed)
}

// A generated case found this. The fold's pieces leave a hole of 12 micrometers in the upper layer.
test "even a pinhole in a knot has its border" {
  lines = "width 8\nline 8,18 10.113,21.973\nwidth 7\nline 10.113,21.973 8.505,27.233 10.004,27.259 8.513,-1.202"
  (pattern, scene, place) = (pattern_of(lines), scene_of(lines), mm(8.51, 26.925))
  expect plain_look(scene, place).tone == :border and scene.has_edge_near(pattern, 1, place)
}

// The first and last pieces cross, and the middle one joins them both.
test "a knot's joint gets no line where the face goes on through it" {
  scene = scene_of(
    "border 2\nline 5,3 -0.985,2.581\nwidth 12\nline -0.985,2.581 -0.95,0.582 21.566,13.582"
  )
  view = plain_look(scene, mm(0.265, -2.083))
  expect view.tone == :plaster
  expect view.leg is some(top) and scene.bare_edges[top].distance(mm(0.265, -2.083)) < scene.border
}

// A straight strap's corners are all square, so its border reaches no farther than their diagonal.
test "however its width changes, no line crosses a straight strap's face" (seed: u32) {
  var rng = random.new(seed), lines = "", length = 0
  for _ in 0..8 {
    end = length + rng.between(6, 25)
    lines.add("width {rng.between(3, 20)}\nline {F64(length) / 10.0},0 {F64(end) / 10.0},0\n")
    length = end
  }

  scene = scene_of(lines)
  for _ in 0..200 {
    place = mm(F64(length) / 10.0 * rng.float(), 10.0 * rng.float())
    if plain_look(scene, place).tone != :border { continue }

    // The pieces' ends are on tenths of a millimeter, so these steps miss no gap between them.
    around = List.filled_by(41, step => place.plus(mm(F64(step - 20) / 20.0, 1.0)))
    expect around.any(near => scene.legs_at(near).is_empty())
  }
}

// The runs are 14 mm wide, so they overlap by up to 2.9 mm.
test "a strap that doubles back by less than two borders keeps the line between its runs" {
  apart = each(11.1, 12.0, 12.5, 13.9)
  step = each(30, 2)
  xs = List.filled_by(30 / step + 1, index => index * step)
  points = xs.map(x => "{x},0") + xs.reversed().map(x => "{x},{apart}")
  scene = scene_of("width 14\nborder 1.5\nline {points.join(" ")}")
  for x in 2..=23 {
    tones = [5.45, apart / 2.0, apart - 5.45].map(y => plain_look(scene, mm(F64(x), y)).tone)
    expect tones == [:plaster, :border, :plaster]
  }
}

// Places near the pieces' sides, their joints and the crossings.
fn places_to_try(pattern: Pattern, model: Model, edit rng: random.Rng) -> List<Vector> {
  var places = List<Vector>()
  sides = model.sides()
  for _ in 0..40 {
    aside = heading_of(rng.below(360)).times(2.0 * F64(pattern.border) * rng.float())
    places.push(sides[rng.below(sides.size)].at(rng.float()).plus(aside))
    away = heading_of(rng.below(360)).times(10_000.0 * rng.float())
    places.push(pattern.legs[rng.below(pattern.legs.size)].to.vector().plus(away))
    if rng.choice(crossings_and_tucks(pattern)) is some(crossing) {
      places.push(crossing.at.plus(away))
    }
  }

  places
}

fn check_against_model(lines: Str, seed: u32) {
  pattern = pattern_of(lines) catch _ { return }
  var rng = random.new(seed)
  weave = weave_pattern(pattern, some_seen(pattern, edit rng))
  (scene, model) = (woven_scene(pattern, weave), Model.of(pattern, weave))
  for place in places_to_try(pattern, model, edit rng) {
    expect model.allowed(place).has(plain_look(scene, place).tone)
  }
}

test "each place has the tone that a model of the rules gives it" (
  remnant: Remnant,
  scribble: Scribble,
  pile: Pile,
) {
  check_against_model(pile.text(), pile.seed)
  check_against_model(remnant.text(), remnant.seed)
  check_against_model(scribble.text(), scribble.seed)
}

// A generated case found this. A hairpin's two sides overlap, and one then turns across the other.
test "the model knows that a loop's layers reach past its crossing" {
  check_against_model(Remnant { seed: 66_277_862, is_square: true }.text(), 66_277_862)
}

test "the model seldom leaves a choice" {
  is_remnant = each(true, false)
  var rng = random.new(1), counts = List<Int>()
  for seed in 0..u32(20) {
    lines = if is_remnant {
      Remnant { seed, is_square: seed % 2 == 0 }.text()
    } else {
      Scribble { seed, is_on_lattice: seed % 2 == 0 }.text()
    }

    (pattern, weave) = woven(lines) catch _ { continue }
    model = Model.of(pattern, weave)
    for place in places_to_try(pattern, model, edit rng) { counts.push(model.allowed(place).size) }
  }

  expect 100 * counts.count(count => count == 1) >= 80 * counts.size
}

test "a strap is unbroken and plain over a tuck, even between crossings that are tinted" {
  expect sketch(scene_of("{ladder}\ntuck\nline 15,0 15,20"), 15, 4) == """
    .#oooo#.
    ########
    oooooooo
    oooooooo
    oooooooo
    oooooooo
    ########
    ........
    """
}

test "a strap is unbroken and plain where it's tucked under itself" {
  scene = scene_of("tuck\nline {each("0,-50 0,50 60,50 60,0 0,0", "0,0 60,0 60,50 0,50 0,-50")}")
  expect [0.5, 4.5, 8.0].map(x => plain_look(scene, mm(x, 0.0)).tone)
    == [:plaster, :border, :plaster]
}

// Two straps that cross this far above a frame's center line, and end on it.
fn crossed_ends(height: F64) -> Scene {
  scene_of(
    "tuck\nline -50,0 50,0\nline {-height},0 30,{30.0 + height}\nline {height},0 -30,{30.0 + height}"
  )
}

test "a crossing that's beside the frame goes under its edge" {
  scene = crossed_ends(each(5.0, 8.0))
  expect [3.5, 4.5, 5.5].map(y => plain_look(scene, mm(0.0, y)).tone)
    == [:plaster, :border, :guessed]
}

test "a crossing whose own point is under the frame still shows, though the tucks are plain" {
  scene = crossed_ends(4.0)
  expect [mm(0.0, 4.0), mm(-4.0, 0.1), mm(4.0, 0.1)].map(place => plain_look(scene, place).tone)
    == [:guessed, :plaster, :plaster]
}

test "a frame looks the same as if nothing were tucked under it" (seed: u32) {
  fringe = Fringe { seed, is_tangled: false }
  pattern = pattern_of(fringe.text()) catch _ { return }
  half = F64(pattern.legs[0].width) / 2.0

  // Ends that meet each other make four arms, and one that's snapped aside may bend the frame.
  frame = pattern.legs[..=pattern.straps[0].last_leg]
  if frame.any(leg => leg.to.y != 0) or pattern.crossings.any(each => each.at.y < half) { return }

  var rng = random.new(seed)
  (scene, bare) = (partly_seen_scene(pattern, edit rng), scene_of(fringe.frame()))
  for _ in 0..200 {
    place = Vector { x: 60_000.0 * (rng.float() - 0.5), y: half * (2.0 * rng.float() - 1.0) }
    view = plain_look(scene, place)
    expect view.tone == plain_look(bare, place).tone and view.leg is some(top) and top < frame.size
  }
}

// Each strap ends on the next, and all three cover the middle.
const pinwheel = "tuck\nwidth 14\nline -4,0 60,0\nline 4,0 -28,55.426\nline 0,6.928 -32,-48.497"

test "three straps that each end under the next all show, with lines between them" (seed: u32) {
  scene = scene_of(pinwheel)
  expect Set.of(
    scene.layers.overpasses.map(tuck => plain_look(scene, tuck.at.toward(mm(0.0, 2.309), 0.2)).leg)
  ).size == 3
  check_changes(pinwheel, seed)
}

test "with tucks, each crossing still shows its upper strap, and faces have a border between them" (
  fringe: Fringe,
  pile: Pile,
) {
  for (lines, seed) in [(fringe.text(), fringe.seed), ("tuck\n{pile.text()}", pile.seed)] {
    check_crossings(lines, seed)
    check_changes(lines, seed)
  }
}

test "with tucks, a strap still has its borders, and no others" (
  fringe: Fringe,
  scribble: Scribble,
) {
  for (lines, seed) in [(fringe.text(), fringe.seed), ("tuck\n{scribble.text()}", scribble.seed)] {
    check_borders(lines, seed)
    check_faces(lines, seed)
  }
}

test "with tucks, each place has the tone that the model gives it" (
  fringe: Fringe,
  scribble: Scribble,
  pile: Pile,
) {
  check_against_model(fringe.text(), fringe.seed)
  check_against_model("tuck\n{scribble.text()}", scribble.seed)
  check_against_model("tuck\n{pile.text()}", pile.seed)
}

// Each place in the picture costs as much as the crossings that are weighed there. If those stay
// few, the time grows in step with the rope's length.
test "however long a rope is, only a few of its crossings are weighed at any place" (rope: Rope) {
  var rng = random.new(rope.seed)
  scene = scene_of(rope.text(rng.between(20, 60)))
  for crossing in scene.layers.overpasses {
    place = crossing.at.plus(heading_of(rng.below(360)).times(10_000.0 * rng.float()))
    expect scene.layers.bidders(covers_at(scene, place)).size <= 12
  }
}

// The same scene, but with all of an overlap's crossings weighed at every place in it.
fn Scene.unshortened(self, pattern: Pattern) -> Scene {
  anchors = PairAnchors.of(pattern, @layers.overpasses, @layers.overlaps, Map())
  layers = Layers { ..@layers, anchors }
  Scene { ..self, layers, dividers: piles.find_dividers(pattern, @bands, layers) }
}

test "the crossings of a rope that aren't weighed at a place would make no difference there" (
  rope: Rope,
) {
  var rng = random.new(rope.seed)
  third = "line {mm(-50.0, 0.0).label()} {heading_of(rng.between(0, 9)).times(200_000.0).label()}"
  pattern = pattern_of(
    "border {rng.between(1, 3)}\n{rope.text(rng.between(5, 12))}{third}"
  ) catch _ {
    return
  }

  scene = partly_seen_scene(pattern, edit rng)
  slow = scene.unshortened(pattern)
  for _ in 0..200 {
    leg = pattern.legs[rng.below(pattern.legs.size)]
    place = leg.from.vector().plus(heading_of(rng.below(360)).times(10_000.0 * rng.float()))
    (view, expected) = (plain_look(scene, place), plain_look(slow, place))
    expect view.tone == expected.tone and view.leg == expected.leg
  }
}

// The legs that a strap goes along from a crossing, until it's halfway to the next one each way.
fn run_through(pattern: Pattern, pass: Pass) -> List<Int> {
  (passage, strap) = (pattern.passage(pass), pattern.straps[pattern.leg_of(pass).strap])
  var run = List<Int>()
  for is_onward in [true, false] {
    var left = strap.length
    for link in pattern.links {
      if pass != (if is_onward { link.from } else { link.to }) { continue }
      length = pattern.passage(link.to).along - pattern.passage(link.from).along
      left = (if length > 0.0 { length } else { length + strap.length }) / 2.0
    }

    var id = if is_onward { passage.leaving } else { passage.arriving }
    var at = pattern.crossings[pass.crossing].at
    while left > 0.0 {
      run.push(id)
      leg = pattern.legs[id]
      (end, next) = if is_onward { (leg.to, leg.next) } else { (leg.from, leg.previous) }
      left -= at.distance(end.vector())
      at = end.vector()
      id = next else break
    }
  }

  run
}

// Rule 1 of NOTES.md, for each crossing's whole part of the picture: the places that are nearest to
// it. Its lower run never shows over its upper one. With just two strands, nor does anything else.
fn check_runs(lines: Str, seed: u32, has_two_strands: Bool) {
  pattern = pattern_of(lines) catch _ { return }
  var rng = random.new(seed)
  seen = some_seen(pattern, edit rng)
  weave = weave_pattern(pattern, seen)
  scene = woven_scene(pattern, weave)
  for _ in 0..300 {
    leg = pattern.legs[rng.below(pattern.legs.size)]
    aside = heading_of(rng.below(360)).times(F64(leg.width) * rng.float() / 2.0)
    place = leg.from.vector().toward(leg.to.vector(), rng.float()).plus(aside)
    crossing = pattern.crossings.find_min_by(each => each.at.distance(place)) else return
    side = seen[crossing] else weave.tops[crossing]
    upper = run_through(pattern, Pass { crossing, side })
    lower = run_through(pattern, Pass { crossing, side: side.other() })
    shown = plain_look(scene, place).leg else continue
    is_upper_hidden = not upper.has(shown)
      and scene.legs_at(place).any(id => upper.has(id) and scene.layers.are_layered(id, shown))
    expect not (is_upper_hidden and (has_two_strands or lower.has(shown)))
  }
}

fn check_rope(rope: Rope) {
  crossings = 3 + rope.seed % 9
  lines = rope.text(crossings)

  // Two breaks part a rope, so what's beyond either of them goes by its own part's crossings.
  check_runs(lines, rope.seed, rope.lay is not :broken_ring or crossings % 2 == 1)
  check_crossings(lines, rope.seed)
}

test "in a rope, each upper run stays on top until halfway to the next crossing" (seed: u32) {
  check_rope(Rope { seed, lay: :straight })
}

test "in a rope ring of one strap or two, each upper run stays on top until halfway" (seed: u32) {
  check_rope(Rope { seed, lay: :ring })
}

test "in a rope ring that has a break, each upper run stays on top until halfway" (seed: u32) {
  check_rope(Rope { seed, lay: :broken_ring })
}

test "no part of a crossing is reversed in a star of one strap, however wide" (seed: u32) {
  var rng = random.new(seed)
  (points, skip) =
    rng.choice([(5, 2), (7, 2), (7, 3), (8, 3), (9, 2), (10, 3)]) else panic("there are six")
  check_runs("width {rng.between(6, 30)}\n{star(points, skip)}", seed, false)
}

test "most ropes are accepted, and have no ground between their strands" {
  lay = each(Lay.all)
  var tight = 0
  for seed in 0..u32(20) {
    scene = scene_of(Rope { seed, lay }.text(7)) catch _ { continue }
    if scene.layers.overlaps.all.any(overlap => overlap.anchors.size >= 6) { tight += 1 }
  }

  expect tight >= 12
}

// One strap that goes round `laps` times, and swings out and in `swings` times on the way.
fn coil(laps: Int, swings: Int, steps: Int, swing: F64) -> Text {
  points = List.filled_by(steps, step => {
    angle = F64(360 * step).to_radians() / F64(steps)
    heading = Vector { x: (F64(laps) * angle).cos(), y: (F64(laps) * angle).sin() }
    heading.times(40_000.0 + swing * (F64(swings) * angle).cos()).label()
  })

  "loop {points.join(" ")}"
}

test "no part of a crossing is reversed in a ring of three strands that are one strap" (seed: u32) {
  var rng = random.new(seed)
  swings = rng.choice([4, 5, 7]) else panic("there are three")
  check_runs(
    coil(3, swings, swings * rng.between(6, 18), 2000.0 + 6000.0 * rng.float()),
    seed,
    false,
  )
}

// The runs cross at -40,0. At 40,0 they're 6 mm apart, so the middle of the ring is on both faces.
test "in a ring with only one crossing, the runs change places on the far side, across a border" {
  pattern = pattern_of("snap 0.05\n{coil(2, 1, 50, 3000.0)}")
  scene = woven_scene(pattern, weave_pattern(pattern, [some(each(Side.all))]))
  dark = List.filled_by(1440, step => F64(step - 720) / 4.0).filter(degrees => {
    heading = Vector { x: degrees.to_radians().cos(), y: degrees.to_radians().sin() }
    plain_look(scene, heading.times(39_700.0)).tone == :border
  })

  expect not dark.is_empty() and dark.all(degrees => degrees.abs() < 25.0)
}
