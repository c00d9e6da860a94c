// Sorts out why each two pieces of band overlap. Pieces of one strap that only meet around a corner
// are merged. Any other pair belongs to an overlap, which reaches as far along the two straps as
// they stay on top of each other. That's the local mask: one strap hides the other there, and the
// order anywhere else makes no difference.
import parallel
import ./bands { Band }
import ./grid { Capsule, Grid }
import ./overpasses { Overpass }
import ./pattern { Passage, Pattern, Side }
import ./polygon { Polygon, intersections }
import ./straps { Leg, Strap }

// In each of an overlap's pairs, the leg from one of the straps is called the leader.
pub type Contact = merged | layered(overlap: Int, leader: Int)

// An overpass in an overlap, by its position in the list of them, and which of its sides leads.
pub data Anchor { overpass: Int, leading: Side }

// Nearly always there's one anchor. There are more if the straps cross back before their bands have
// parted, and none if the bands overlap but the center lines don't cross.
pub data Overlap { anchors: List<Anchor> }

pub type Overlaps {
  contacts: Map<(Int, Int), Contact>,
  pub readonly all: List<Overlap>,

  // Those that go all the way round a ring of one strap, and come back with its two runs swapped.
  pub readonly twisted: Set<Int>,
}

pub fn Overlaps.contact(self, a: Int, b: Int) -> Contact? { @contacts.get(unordered(a, b)) }

pub fn Overlaps.are_layered(self, a: Int, b: Int) -> Bool {
  a != b and @contact(a, b) is some(:layered(_, _))
}

// Two legs that an overlap layers.
pub data Pair { overlap: Int, leader: Int, follower: Int }

pub inline fn Overlaps.pair(self, a: Int, b: Int) -> Pair? { (try @contact(a, b)).pair(a, b) }

inline fn Contact.pair(self, a: Int, b: Int) -> Pair? {
  :layered(overlap, leader) = self else return none
  Pair { overlap, leader, follower: if leader == a { b } else { a } }
}

// Returns the upper leg and then the lower, as this overpass has them if that side of it leads.
pub inline fn Pair.stacked_by(self, overpass: Overpass, leading: Side) -> (Int, Int) {
  if overpass.top == leading { (@leader, @follower) } else { (@follower, @leader) }
}

pub fn Overlaps.for_each_pair(self, visit: fn(Pair)) {
  for (a, b), contact in @contacts {
    if contact.pair(a, b) is some(pair) { visit(pair) }
  }
}

// Returns the legs that each leg is merged with.
pub fn Overlaps.merged_legs(self, leg_count: Size) -> List<List<Int>> {
  var merged = List.filled(leg_count, List<Int>())
  for (a, b), contact in @contacts {
    if contact is not :merged { continue }
    merged[a].push(b)
    merged[b].push(a)
  }

  merged
}

// How a leg is layered with others: not at all, always on the same side of one overlap, or
// otherwise.
pub type Layering = bare | once(overlap: Int, leads: Bool) | crowded

pub fn Overlaps.layerings(self, leg_count: Size) -> List<Layering> {
  var layerings = List.filled(leg_count, Layering.bare)
  for (a, b), contact in @contacts {
    :layered(overlap, leader) = contact else continue
    for leg in [a, b] {
      own: Layering = :once(overlap: overlap, leads: leg == leader)
      layerings[leg] = if layerings[leg] is :bare or layerings[leg] == own { own } else { :crowded }
    }
  }

  layerings
}

fn unordered(a: Int, b: Int) -> (Int, Int) { (min(a, b), max(a, b)) }

// What the search reads.
type Layout {
  pattern: read Pattern,
  bands: [Band],
  joints: List<List<Polygon>>,                 // what each leg shares with the next
  passing_pairs: Map<(Int, Int), (Int, Int)>,  // for two legs, their overpass and its first leg
}

pub fn Overlaps.of(pattern: Pattern, bands: [Band], overpasses: [Overpass]) -> Overlaps {
  joints = parallel.filled_by(bands.size, leg => {
    next = pattern.legs[leg].next else return []
    intersections(bands[leg].outline, bands[next].outline)
  })

  layout = Layout { pattern, bands, joints, passing_pairs: passing_pairs(overpasses) }
  var overlaps = Overlaps { contacts: Map(), all: [], twisted: Set() }
  for id, leg in pattern.legs {
    if leg.next is some(next) { _ = overlaps.spread(layout, id, next, none) }
  }

  for pair, (overpass, first_leg) in layout.passing_pairs {
    second_leg = if first_leg == pair.0 { pair.1 } else { pair.0 }
    overlaps.unmerge(layout, overpasses[overpass], first_leg, second_leg)
  }

  for (a, b), _ in layout.passing_pairs { overlaps.add_overlap(layout, a, b) }

  others = touching_pairs(pattern, bands, overlaps)
  overlaps.absorb_all(layout, others)
  for (a, b) in others { overlaps.add_overlap(layout, a, b) }
  overlaps
}

fn passing_pairs(overpasses: [Overpass]) -> Map<(Int, Int), (Int, Int)> {
  var pairs = Map<(Int, Int), (Int, Int)>()
  for id, overpass in overpasses {
    for a in [overpass.first.arriving, overpass.first.leaving] {
      for b in [overpass.second.arriving, overpass.second.leaving] {
        pairs[unordered(a, b)] = (id, a)
      }
    }
  }

  pairs
}

// If a loop is narrower than its band, merging runs along its two sides and on around the overpass
// that closes it. This gives that overpass back the pairs that belong to it.
fn Overlaps.unmerge(edit self, layout: Layout, overpass: Overpass, first: Int, second: Int) {
  legs = layout.pattern.legs
  if legs[first].strap != legs[second].strap { return }

  var waiting = layout.steps_from(first, second)
  while waiting.pop() is some((a, b)) {
    if @contact(a, b) is some(:merged) and is_shortcut(layout.pattern, overpass, legs[a], legs[b]) {
      _ = @contacts.swap_remove(unordered(a, b))
      waiting.append(layout.steps_from(a, b))
    }
  }
}

// Whether the way from `a` to `b` is shorter if it changes from the overpass's first passage to its
// second than if it keeps to their strap.
fn is_shortcut(pattern: Pattern, overpass: Overpass, a: Leg, b: Leg) -> Bool {
  strap = pattern.straps[a.strap]
  way_to(strap, a, overpass.first) + way_to(strap, b, overpass.second)
    < gap(strap, extent(a), extent(b))
}

// The length of strap between one of its legs and one of its passages.
pub fn way_to(strap: Strap, leg: Leg, passage: Passage) -> F64 {
  gap(strap, extent(leg), (passage.along, passage.along))
}

fn extent(leg: Leg) -> (F64, F64) { (leg.start, leg.start + leg.length()) }

// The length of strap between two of its stretches, each of which is a start and an end.
fn gap(strap: Strap, one: (F64, F64), other: (F64, F64)) -> F64 {
  direct = max(one.0, other.0) - min(one.1, other.1)
  around = strap.length - (max(one.1, other.1) - min(one.0, other.0))
  max(if strap.is_closed { min(direct, around) } else { direct }, 0.0)
}

fn Overlaps.add_overlap(edit self, layout: Layout, a: Int, b: Int) {
  pairs = @spread(layout, a, b, @all.size)
  if pairs.is_empty() { return }

  var anchors = Set<Anchor>()
  for (leader, other) in pairs {
    (overpass, first_leg) = layout.passing_pairs.get(unordered(leader, other)) else continue
    leading: Side = if first_leg == leader { :first } else { :second }
    anchors.add(Anchor { overpass, leading })
  }

  @all.push(Overlap { anchors: anchors.keys() })
}

// The short pieces of a shaky line fan out, so one may reach a leg that none of its joints does.
// Each pair that's absorbed may lead to another.
fn Overlaps.absorb_all(edit self, layout: Layout, pairs: [(Int, Int)]) {
  var known = 0
  while known < @contacts.size and not pairs.is_empty() {
    known = @contacts.size
    merged = @merged_legs(layout.bands.size)
    for (a, b) in pairs {
      @absorb(layout, merged[a], a, b)
      @absorb(layout, merged[b], b, a)
    }
  }
}

// If a piece that's merged with `leg` meets `other` in the same place, they have the same contact.
fn Overlaps.absorb(edit self, layout: Layout, merged: [Int], leg: Int, other: Int) {
  if @contact(leg, other) is not none { return }
  shared = intersections(layout.bands[leg].outline, layout.bands[other].outline)
  for piece in merged {
    contact = @contact(piece, other) else continue
    if not touch(shared, layout.bands[piece].outline) { continue }
    _ = match contact {
      :merged => @spread(layout, leg, other, none)
      :layered(overlap, leader) if leader == piece => @spread(layout, leg, other, overlap)
      :layered(overlap, _) => @spread(layout, other, leg, overlap)
    }

    return
  }
}

// Claims the pair for the overlap, or merges it if that's none, and so on along both straps for as
// long as their joints touch the other band. Returns the pairs that it claimed, leader first.
fn Overlaps.spread(edit self, layout: Layout, a: Int, b: Int, overlap: Int?) -> List<(Int, Int)> {
  var claimed = List<(Int, Int)>(), waiting: List<(Int, Int)> = [(a, b)]
  while waiting.pop() is some((leader, other)) {
    pair = unordered(leader, other)
    if leader == other { continue }
    if @contacts.get(pair) is some(known) {
      if overlap is some(id) and known == :layered(overlap: id, leader: other) { @twisted.add(id) }
      continue
    }

    if overlap is none and layout.passing_pairs.has(pair) { continue }

    @contacts[pair] = if overlap is some(id) {
      :layered(overlap: id, leader: leader)
    } else {
      :merged
    }

    claimed.push((leader, other))
    waiting.append(layout.steps_from(leader, other))
  }

  claimed
}

// Returns the pairs that are one joint away from this one, in the same order.
fn Layout.steps_from(self, a: Int, b: Int) -> List<(Int, Int)> {
  var pairs = List<(Int, Int)>()
  @for_each_step(a, b, step => pairs.push((step, b)))
  @for_each_step(b, a, step => pairs.push((a, step)))
  pairs
}

// Visits the leg's neighbors whose joints with it touch the other leg's band.
fn Layout.for_each_step(self, leg: Int, other: Int, visit: fn(Int)) {
  outline = @bands[other].outline
  if @pattern.legs[leg].next is some(next) and touch(@joints[leg], outline) { visit(next) }
  if @pattern.legs[leg].previous is some(previous) and touch(@joints[previous], outline) {
    visit(previous)
  }
}

// Returns the pairs of legs whose bands touch, apart from those that are already known.
fn touching_pairs(pattern: Pattern, bands: [Band], known: Overlaps) -> List<(Int, Int)> {
  capsules = List.filled_by(bands.size, id => bands[id].capsule(pattern.legs[id]))
  grid = Grid.of(capsules)
  found = parallel.filled_by(bands.size, a => {
    var others = grid.near(capsules[a])
    others.retain(
      b => a < b and known.contact(a, b) is none and touch(bands[a].outline, bands[b].outline)
    )
    others.map(b => (a, b))
  })

  found.flatten()
}

fn touch(these: [Polygon], those: [Polygon]) -> Bool {
  these.any(one => those.any(other => one.touches(other)))
}
