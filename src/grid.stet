// Finds the things that may be near a place, without looking at all of them.
import ./bounds { Bounds }
import ./geometry { Vector }

// All that's within `reach` of the segment between two places.
pub data Capsule { from: Vector, to: Vector, reach: F64 }

pub fn Capsule.around(center: Vector, reach: F64) -> Capsule {
  Capsule { from: center, to: center, reach }
}

// Only the square cells that hold something are stored.
pub type Grid { cell_size: F64, cells: Map<(Int, Int), List<Int>> }

// Every capsule is widened by this many micrometers, so that rounding can't hide a neighbor.
const slack = 1.0

pub fn Grid.new(cell_size: F64) -> Grid { Grid { cell_size: max(cell_size, slack), cells: Map() } }

// Returns a grid in which each capsule's id is its position in the list.
pub fn Grid.of(capsules: [Capsule]) -> Grid {
  var grid = Grid.new(fitting_cell_size(capsules))
  for id, capsule in capsules { grid.add(id, capsule) }
  grid
}

// Small cells separate more capsules, and large ones list each capsule fewer times.
fn fitting_cell_size(capsules: [Capsule]) -> F64 {
  if capsules.is_empty() { return slack }
  var bounds = Bounds.empty(), total_length = 0.0, total_squared_reach = 0.0
  for capsule in capsules {
    bounds = bounds.joined_with(Bounds.around([capsule.from, capsule.to]))
    total_length += capsule.from.distance(capsule.to)
    total_squared_reach += capsule.reach * capsule.reach
  }

  count = F64(capsules.size)
  even_spacing = bounds.low.distance(bounds.high) / count.sqrt()
  max(min(total_length / count, even_spacing), 2.0 * (total_squared_reach / count).sqrt())
}

pub fn Grid.add(edit self, id: Int, capsule: Capsule) {
  for_each_cell(@cell_size, capsule, cell => @cells.get_or_insert(cell, []).push(id))
}

// Returns the ids, in order, of all that touches the capsule, and of some that doesn't.
pub fn Grid.near(self, capsule: Capsule) -> List<Int> {
  var ids = List<Int>()
  for_each_cell(@cell_size, capsule, cell => {
    if @cells.get(cell) is some(held) { ids.extend(held) }
  })

  ids.sort()
  ids.dedup()
  ids
}

fn cell_at(position: F64, cell_size: F64) -> Int {
  (position / cell_size).floor().to_int() else panic("a survey's coordinates are limited")
}

// Goes along the capsule a row of cells at a time, so that a long diagonal visits few of them.
fn for_each_cell(cell_size: F64, capsule: Capsule, visit: fn((Int, Int))) {
  reach = capsule.reach + slack
  is_rising = capsule.from.y <= capsule.to.y
  low = if is_rising { capsule.from } else { capsule.to }
  high = if is_rising { capsule.to } else { capsule.from }
  rise = high.y - low.y

  for row in cell_at(low.y - reach, cell_size)..=cell_at(high.y + reach, cell_size) {
    bottom = F64(row) * cell_size - reach
    top = F64(row + 1) * cell_size + reach
    enters = if low.y < bottom < high.y { low.toward(high, (bottom - low.y) / rise) } else { low }
    leaves = if low.y < top < high.y { low.toward(high, (top - low.y) / rise) } else { high }
    first = cell_at(min(enters.x, leaves.x) - reach, cell_size)
    last = cell_at(max(enters.x, leaves.x) + reach, cell_size)
    for column in first..=last { visit((column, row)) }
  }
}
