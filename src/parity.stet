// Keeps track of facts such as "these two differ" about yes-or-no values that aren't known yet.
// It's a union-find in which each item also knows whether it differs from its parent.

pub type Parities { parents: List<Int>, differs_from_parent: List<Bool>, sizes: List<Int> }

// An item's root is the same for all the items that are related to it.
pub data Standing { root: Int, differs: Bool }

pub fn Parities.new(count: Size) -> Parities {
  Parities {
    parents: List.filled_by(count, item => item),
    differs_from_parent: List.filled(count, false),
    sizes: List.filled(count, 1),
  }
}

pub fn Parities.standing(self, item: Int) -> Standing {
  var root = item, differs = false
  while @parents[root] != root {
    differs = differs != @differs_from_parent[root]
    root = @parents[root]
  }

  Standing { root, differs }
}

// Records whether two items differ. If they're already related, the earlier facts win.
pub fn Parities.relate(edit self, first: Int, second: Int, differ: Bool) {
  (a, b) = (@standing(first), @standing(second))
  if a.root == b.root { return }

  // Hanging the smaller tree from the larger keeps every path short.
  (child, parent) = if @sizes[a.root] < @sizes[b.root] {
    (a.root, b.root)
  } else {
    (b.root, a.root)
  }

  @parents[child] = parent
  @differs_from_parent[child] = (a.differs != b.differs) != differ
  @sizes[parent] += @sizes[child]
}

test "facts combine, and a later one that contradicts them is dropped" {
  var parities = Parities.new(4)
  parities.relate(0, 1, true)
  parities.relate(2, 1, true)
  parities.relate(0, 2, true)
  expect parities.standing(0) == parities.standing(2)
  expect parities.standing(0).differs != parities.standing(1).differs
  expect parities.standing(3).root != parities.standing(0).root
}
