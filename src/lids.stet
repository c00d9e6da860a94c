// Straps often cross just before they're tucked under a frame. That crossing may be nearer than the
// tuck to a part of the frame, and would then bring the ends up through it. This keeps them under.
import ./bands { Band }
import ./covers { Cover }
import ./overlaps { Overlaps }
import ./overpasses { Overpass }

// A leg's lids are the legs that it's tucked under.
pub type Lids {
  of_leg: List<List<Int>>,  // it's empty if there's no tuck
  can_hide: List<Bool>,     // for each overpass
}

pub fn Lids.of(overpasses: [Overpass], bands: [Band], overlaps: Overlaps) -> Lids {
  if not overpasses.any(overpass => overpass.kind is :tuck) {
    return Lids { of_leg: [], can_hide: List.filled(overpasses.size, true) }
  }

  var of_leg = List.filled(bands.size, List<Int>())
  overlaps.for_each_pair(pair => {
    // If the two straps also cross in this overlap, or each ends on the other, the nearest decides.
    anchors = overlaps.all[pair.overlap].anchors
    [anchor, ..] = anchors else return
    are_tucks = anchors.all(each => overpasses[each.overpass].kind is :tuck)
    if are_tucks and anchors.all(each => each.leading == anchor.leading) {
      (upper, lower) = pair.stacked_by(overpasses[anchor.overpass], anchor.leading)
      of_leg[lower].push(upper)
    }
  })

  can_hide = overpasses.map(overpass => {
    overpass.kind is :crossing(_)
      and not [overpass.first, overpass.second]
        .flat_map(passage => of_leg[passage.arriving] + of_leg[passage.leaving])
        .any(lid => bands[lid].outline.any(polygon => polygon.contains(overpass.at)))
  })

  Lids { of_leg, can_hide }
}

pub fn Lids.is_empty(self) -> Bool { @of_leg.is_empty() }

// Whether this overpass loses its say wherever either of its two bands is under a lid. A crossing
// does, unless its own point is under one.
pub fn Lids.hides(self, overpass: Int) -> Bool { @can_hide[overpass] }

pub fn Lids.is_over(self, leg: Int, covers: [Cover]) -> Bool {
  covers.any(cover => @of_leg[leg].has(cover.leg))
}
