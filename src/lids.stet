// Straps often cross just before they're tucked under a frame. That crossing may be nearer than the
// tuck to a part of the frame, and would then bring the ends up through it. This keeps them under.
part of scene

// A leg's lids are the legs that it's tucked under. Both lists are empty if there's no tuck.
pub data Lids {
  of_leg: List<List<Int>> = [],
  shows_through: List<Bool> = [],  // for each overpass, whether its own point is under a lid
}

fn Scene.find_lids(self) -> Lids {
  if not @overpasses.any(overpass => overpass.kind is :tuck) { return Lids {} }

  var of_leg = List.filled(@bands.size, List<Int>())
  @overlaps.for_each_layered((overlap, leader, follower) => {
    // If the two straps also cross in this overlap, or each ends on the other, the nearest decides.
    anchors = @overlaps.all[overlap].anchors
    [anchor, ..] = anchors else return
    if anchors.all(
      each => @overpasses[each.overpass].kind is :tuck and each.leading == anchor.leading
    ) {
      if anchor.leading == @overpasses[anchor.overpass].top {
        of_leg[follower].push(leader)
      } else {
        of_leg[leader].push(follower)
      }
    }
  })

  shows_through = @overpasses.map(overpass => {
    [overpass.first, overpass.second]
      .flat_map(passage => of_leg[passage.arriving] + of_leg[passage.leaving])
      .any(lid => @bands[lid].outline.any(polygon => polygon.contains(overpass.at)))
  })

  Lids { of_leg, shows_through }
}

// Whether a lid among these covers takes away the bid's say. It never hides a crossing's own point.
fn Scene.is_buried(self, bid: Bid, covers: [Cover]) -> Bool {
  id = bid.overpass else return false
  if @overpasses[id].kind is :tuck { return @is_under_lid(bid.upper, covers) }
  @is_hidden_by_lids(id) and (@is_under_lid(bid.upper, covers) or @is_under_lid(bid.lower, covers))
}

// Whether this overpass loses its say wherever either of its two bands is under a lid.
fn Scene.is_hidden_by_lids(self, id: Int) -> Bool {
  @overpasses[id].kind is :crossing(_)
    and (@lids.shows_through.is_empty() or not @lids.shows_through[id])
}

fn Scene.is_under_lid(self, leg: Int, covers: [Cover]) -> Bool {
  covers.any(cover => @lids.of_leg[leg].has(cover.leg))
}
