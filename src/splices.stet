// Joins the ends of a copy's pieces to the ends of my straps, which only roughly agree with them.
import ./courses { Piece, Splice }
import ./grid { Capsule, Grid }
import ./pattern { StrapEnd }
import ./polygon { hairline }

// A piece's end may be lengthened or shortened by this many widths of my end, and then mine has to
// be within this many of it, and point along it to within this angle.
const widths_along = 2.0
const widths_aside = 0.5
const widest_degrees = 30.0

// A way for a piece's end to meet one of mine. Piece n has the tips 2n and 2n + 1.
data Fit {
  tip: Size,
  mine: Size,
  along: F64,   // the place on the piece's course that's nearest to my end
  change: F64,  // how far that is from the tip
  splice: Splice,
}

// Returns the pieces with their ends joined, apart from those that have nothing left.
pub fn join(take pieces: List<Piece>, mine: [StrapEnd], snap: F64) -> List<Piece> {
  grid = Grid.of(mine.map(end => {
    Capsule.around(end.at.vector(), (widths_along + widths_aside) * F64(end.width))
  }))

  // A piece that's left out mustn't keep an end of mine from another, so the rest are joined again.
  var left = pieces
  loop {
    joined = spliced(left, choose(find_fits(left, mine, grid)))
    if not joined.any(piece => piece.is_spent(snap)) { return joined }
    for index, piece in reverse joined {
      if piece.is_spent(snap) { left.remove(index) }
    }
  }
}

fn spliced(take pieces: List<Piece>, fits: [Fit]) -> List<Piece> {
  for fit in fits {
    edit piece = pieces[fit.tip / 2]
    if fit.tip % 2 == 0 {
      (piece.start, piece.start_splice) = (fit.along, fit.splice)
    } else {
      (piece.end, piece.end_splice) = (fit.along, fit.splice)
    }
  }

  pieces
}

// The closest come first, and among equals, those that change the length least.
fn find_fits(pieces: [Piece], mine: [StrapEnd], grid: Grid) -> List<Fit> {
  var fits = List<Fit>()
  for index, piece in pieces {
    if piece.is_loop { continue }
    runs = piece.runs()
    for side, at in [runs[0].segment.from, runs[runs.size - 1].segment.to] {
      for id in grid.near(Capsule.around(at, 0.0)) {
        if find_fit(piece, 2 * index + side, id, mine[id]) is some(fit) { fits.push(fit) }
      }
    }
  }

  fits.sorted_by(fit => (fit.splice.distance.round(), fit.change.round()))
}

fn find_fit(piece: Piece, tip: Size, mine: Size, end: StrapEnd) -> Fit? {
  (origin, inward) = if tip % 2 == 0 { (piece.start, 1.0) } else { (piece.end, -1.0) }
  (to, reach) = (end.at.vector(), widths_along * F64(end.width))
  runs = piece.course.between(origin - reach, origin + reach)
  least = try runs.map(run => run.segment.distance(to)).min()
  if least > widths_aside * F64(end.width) + hairline { return none }

  // Two runs may be as near, to a micrometer, as they are when the place is a corner.
  runs
    .filter(run => run.segment.distance(to) < least + 1.0)
    .filter(run => run.heading.times(inward).angle_to(end.heading) <= widest_degrees.to_radians())
    .map(run => {
      along = run.along(run.segment.fraction_nearest(to))
      Fit {
        tip,
        mine,
        along,
        change: (along - origin).abs(),
        splice: Splice { to, distance: least },
      }
    })
    .min_by(fit => fit.change)
}

// Takes each fit in turn, if both of its ends are still free.
fn choose(fits: [Fit]) -> List<Fit> {
  // Each end meets one other at most, and two ends that fit are never both left free.
  claim every index, fit in result {
    every other in result[..index] { other.tip != fit.tip and other.mine != fit.mine }
  }

  claim every fit in fits {
    any taken in result { taken.tip == fit.tip or taken.mine == fit.mine }
  }

  var chosen = List<Fit>(), tips = Set<Size>(), mine = Set<Size>()
  for fit in fits {
    invariant every tip in tips {
      any taken in chosen { taken.tip == tip }
    }

    invariant every end in mine {
      any taken in chosen { taken.mine == end }
    }

    if tips.has(fit.tip) or mine.has(fit.mine) { continue }
    tips.add(fit.tip)
    mine.add(fit.mine)
    chosen.push(fit)
  }

  chosen
}
