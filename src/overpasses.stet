// The picture layers crossings and tucks in the same way. An overpass is either of them: a place
// where one band is put over another.
import ./geometry { Vector }
import ./pattern { Passage, Pattern, Side }
import ./weave { Basis, Weave }

pub type Kind = crossing(Basis) | tuck

pub data Overpass { kind: Kind, at: Vector, first: Passage, second: Passage, top: Side }

pub fn Overpass.passage(self, side: Side) -> Passage {
  if side is :first { @first } else { @second }
}

// The crossings come before the tucks, and so win where a place is as near to one of each.
pub fn list(pattern: Pattern, weave: Weave) -> List<Overpass> {
  var all = List<Overpass>()
  for id, crossing in pattern.crossings {
    (first, second) = (crossing.first, crossing.second)
    kind: Kind = :crossing(weave.bases[id])
    all.push(Overpass { kind, at: crossing.at, first, second, top: weave.tops[id] })
  }

  for tuck in pattern.tucks {
    all.push(Overpass {
      kind: :tuck,
      at: tuck.at,
      first: tuck.upper,
      second: tuck.lower,
      top: :first,
    })
  }

  all
}
