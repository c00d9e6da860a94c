// A tight rope is one overlap, with any number of crossings. Each two of its legs only need those
// that could be the nearest to a place that they share, or could put a seam there.
part of scene

// It's as quick to weigh this many anchors as to choose among them.
const few_anchors = 2

// An upright rectangle.
data Bounds { low: Vector, high: Vector }

// Two layered legs, and a rectangle that holds all that their bands share.
data Patch { leader: Int, follower: Int, bounds: Bounds }

// Returns the anchors of each leader and follower, unless they're just those of their overlap.
fn Scene.find_local_anchors(self) -> Map<(Int, Int), List<Anchor>> {
  var patches_of = Map<Int, List<Patch>>()
  @overlaps.for_each_layered((overlap, leader, follower) => {
    if @overlaps.all[overlap].anchors.size <= few_anchors { return }
    bounds = Bounds.around(@bands[leader]).shared_with(Bounds.around(@bands[follower]))
    patches_of.get_or_insert(overlap, []).push(Patch { leader, follower, bounds })
  })

  var local = Map<(Int, Int), List<Anchor>>()
  for overlap, patches in patches_of {
    along_strap = patches.sorted_by(patch => (patch.leader, patch.follower))
    @share_out(@overlaps.all[overlap].anchors, along_strap, edit local)
  }

  local
}

// Keeps the anchors that any of the patches needs, and then does the same for each half of them.
fn Scene.share_out(
  self,
  anchors: [Anchor],
  patches: [Patch],
  edit local: Map<(Int, Int), List<Anchor>>,
) {
  var bounds = patches[0].bounds
  for patch in patches { bounds = bounds.joined_with(patch.bounds) }
  needed = @needed_in(bounds, anchors)
  if needed.size <= few_anchors or patches.size == 1 {
    for patch in patches { local[(patch.leader, patch.follower)] = needed }
    return
  }

  @share_out(needed, patches[..patches.size / 2], edit local)
  @share_out(needed, patches[patches.size / 2..], edit local)
}

// A crossing neither wins nor makes a seam where another is nearer by more than a border. Such
// places form a convex area, so it's enough to try the corners.
fn Scene.needed_in(self, bounds: Bounds, anchors: [Anchor]) -> List<Anchor> {
  corners = bounds.corners()
  places = anchors
    .filter(anchor => @is_hidden_by_lids(anchor.crossing))
    .map(anchor => @crossings[anchor.crossing].at)
  rivals = corners.filter_map(corner => places.min_by(place => place.distance(corner)))
  anchors.filter(anchor => {
    at = @crossings[anchor.crossing].at

    // One that a lid doesn't hide may win where all the nearer ones are hidden.
    not @is_hidden_by_lids(anchor.crossing) or not rivals.any(rival => {
      corners.all(corner => corner.distance(rival) + @border + lap < corner.distance(at))
    })
  })
}

fn Bounds.around(band: Band) -> Bounds {
  first = band.outline[0].corners[0]
  var bounds = Bounds { low: first, high: first }
  for polygon in band.outline {
    for corner in polygon.corners {
      bounds = bounds.joined_with(Bounds { low: corner, high: corner })
    }
  }

  bounds
}

fn Bounds.joined_with(self, other: Bounds) -> Bounds {
  Bounds { low: lesser(@low, other.low), high: greater(@high, other.high) }
}

fn Bounds.shared_with(self, other: Bounds) -> Bounds {
  Bounds { low: greater(@low, other.low), high: lesser(@high, other.high) }
}

fn Bounds.corners(self) -> List<Vector> {
  [@low, Vector { x: @high.x, y: @low.y }, @high, Vector { x: @low.x, y: @high.y }]
}

fn lesser(a: Vector, b: Vector) -> Vector { Vector { x: min(a.x, b.x), y: min(a.y, b.y) } }
fn greater(a: Vector, b: Vector) -> Vector { Vector { x: max(a.x, b.x), y: max(a.y, b.y) } }
