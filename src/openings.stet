// Even with no evidence, a damaged pattern may not alternate all the way. The straps divide the
// panel into openings, and they can't alternate around one that holds an odd number of loose ends.
// A path of conflicts has to lead from each such opening to another, and this finds short paths.
import graph
import ./pattern { Pattern }

// The openings on the two sides of each link. Half 2n goes forward along link n, and 2n + 1 back.
type Openings { count: Size, beside_half: List<Int> }

// Returns links that form a tree between the openings, which has short paths between the odd ones.
// The links outside such a tree close no loop, so they can all alternate. That leaves conflicts
// only on the paths that pair the odd openings. `conflicts` are those of any weave.
pub fn links_to_yield(pattern: Pattern, conflicts: [Int]) -> Set<Int> {
  openings = Openings.of(pattern)
  var is_odd = List.filled(openings.count, false)
  for link in conflicts {
    for half in [2 * link, 2 * link + 1] {
      edit odd = is_odd[openings.beside_half[half]]
      odd = not odd
    }
  }

  // Grow a tree from each odd opening, and then join the trees where they're closest.
  (distances, reached_by) = openings.spread_from(is_odd)
  var closest_first = List.filled_by(pattern.links.size, link => link)
  closest_first.sort_by_int(link => {
    [2 * link, 2 * link + 1].sum(half => distances[openings.beside_half[half]] else 0)
  })

  var joined = graph.UnionFind.new(), tree = Set<Int>()
  for link in reached_by + closest_first {
    if joined.union(openings.beside_half[2 * link], openings.beside_half[2 * link + 1]) {
      tree.add(link)
    }
  }

  tree
}

// Walks around each opening, by taking the next turn at every crossing.
fn Openings.of(pattern: Pattern) -> Openings {
  var leaving = List.filled(pattern.crossings.size, List<(F64, Int)>())
  for id, link in pattern.links {
    // The order around a crossing is that of the legs as they're drawn, and not as surveyed.
    forward = pattern.leg_of(link.from).direction()
    backward = pattern.legs[pattern.passage(link.to).arriving].direction().times(-1.0)
    leaving[link.from.crossing].push((forward.y.atan2(forward.x), 2 * id))
    leaving[link.to.crossing].push((backward.y.atan2(backward.x), 2 * id + 1))
  }

  var walks = graph.UnionFind.new()
  for edit halves in leaving {
    halves.sort()
    for index, (_, half) in halves {
      _ = walks.union(half ^ 1, halves[(index + 1) % halves.size].1)
    }
  }

  var numbers = Map<Int, Int>(), beside_half = List<Int>()
  for half in 0..2 * pattern.links.size {
    unused_number = numbers.size
    beside_half.push(numbers.get_or_insert(walks.find(half), unused_number))
  }

  Openings { count: numbers.size, beside_half }
}

// Returns how many links lie between each opening and the nearest start, and the links that such
// shortest ways cross. An opening has no distance if its part of the pattern has no start.
fn Openings.spread_from(self, is_start: [Bool]) -> (List<Int?>, List<Int>) {
  var halves_of = List.filled(@count, List<Int>())
  for half, opening in @beside_half { halves_of[opening].push(half) }

  var distances = List<Int?>.filled(@count, none), queue = Deque<(Int, Int)>()
  for opening, starts in is_start {
    if not starts { continue }
    distances[opening] = 0
    queue.push_back((opening, 0))
  }

  var crossed = List<Int>()
  while queue.pop_front() is some((opening, distance)) {
    for half in halves_of[opening] {
      beyond = @beside_half[half ^ 1]
      if distances[beyond] is not none { continue }
      distances[beyond] = distance + 1
      queue.push_back((beyond, distance + 1))
      crossed.push(half / 2)
    }
  }

  (distances, crossed)
}
