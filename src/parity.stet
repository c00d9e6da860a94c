// Keeps track of facts such as "these two differ" about yes-or-no values that aren't known yet.
// It's a union-find in which each item also knows whether it differs from its parent.

pub type Parities {
  parents: List<Int>,
  differs_from_parent: List<Bool>,
  sizes: List<Int>,
  pub readonly standings: ProofOnly<List<Standing>>,  // where each item's path of parents leads
}
  claim @parents.size == @standings.size and @differs_from_parent.size == @standings.size
  claim every item, standing in @standings {
    0 <= standing.root < @standings.size
      and @parents[standing.root] == standing.root
      and 0 <= @parents[item] < @standings.size
      and if @parents[item] == item {
        standing.root == item and not standing.differs
      } else {
        standing.root == @standings[@parents[item]].root
          and standing.differs == (@standings[@parents[item]].differs != @differs_from_parent[item])
      }
  }

// An item's root is the same for all the items that are related to it.
pub data Standing { root: Int, differs: Bool }

pub spec fn Parities.are_related(self, first: Int, second: Int) -> Bool {
  @standings.get(first) is some(a) and @standings.get(second) is some(b) and a.root == b.root
}

// Whether the facts that were kept settle that the two items differ, or that they don't.
pub spec fn Parities.knows(self, first: Int, second: Int, differ: Bool) -> Bool {
  @are_related(first, second)
    and (@standings[first].differs != @standings[second].differs) == differ
}

// Whether these values fit all the facts that were kept.
pub spec fn Parities.allows(self, values: [Bool]) -> Bool {
  values.size == @standings.size and every item, standing in @standings {
    values.get(standing.root) == (values[item] != standing.differs)
  }
}

pub fn Parities.new(count: Size) -> Parities {
  claim result.standings.size == count
  claim every item, standing in result.standings { standing.root == item and not standing.differs }

  Parities {
    parents: List.filled_by(count, item => item),
    differs_from_parent: List.filled(count, false),
    sizes: List.filled(count, 1),
    standings: proof_only(range_list(0, count).map(root => Standing { root, differs: false })),
  }
}

pub fn Parities.standing(self, item: Int) -> Standing {
  claim @standings.get(item) == result

  var root = item, differs = false
  while @parents[root] != root {
    invariant (0 <= root < @standings.size) == (0 <= item < @standings.size)
    invariant if 0 <= item < @standings.size { @knows(item, root, differs) }

    differs = differs != @differs_from_parent[root]
    root = @parents[root]
  }

  Standing { root, differs }
}

// Records whether two items differ. If they're already related, the earlier facts win.
pub fn Parities.relate(edit self, first: Int, second: Int, differ: Bool) {
  claim @standings.size == old @standings.size
  claim @are_related(first, second)
  claim (old self).are_related(first, second) or @knows(first, second, differ)

  // Nothing is forgotten.
  claim every a in 0..@standings.size {
    every b in 0..@standings.size {
      if (old self).are_related(a, b) {
        @knows(a, b, (old @standings)[a].differs != (old @standings)[b].differs)
      }
    }
  }

  // Items that were related to neither are left alone.
  claim every item in 0..@standings.size {
    (old self).are_related(first, item)
      or (old self).are_related(second, item)
      or @standings[item] == (old @standings)[item] and not @are_related(first, item)
  }

  // Nothing is made up.
  claim every values: List<Bool> {
    if (old self).allows(values)
        and ((old self).are_related(first, second) or (values[first] != values[second]) == differ) {
      @allows(values)
    }
  }

  (a, b) = (@standing(first), @standing(second))
  if a.root == b.root { return }

  // Hanging the smaller tree from the larger keeps every path short.
  (child, parent) = if @sizes[a.root] < @sizes[b.root] {
    (a.root, b.root)
  } else {
    (b.root, a.root)
  }

  roots_differ = (a.differs != b.differs) != differ
  @parents[child] = parent
  @differs_from_parent[child] = roots_differ
  @sizes[parent] += @sizes[child]
  @standings = proof_only(
    @standings.map(each => {
      if each.root != child {
        each
      } else {
        Standing { root: parent, differs: each.differs != roots_differ }
      }
    })
  )
}

test "facts combine, and a later one that contradicts them is dropped" {
  var parities = Parities.new(4)
  parities.relate(0, 1, true)
  parities.relate(2, 1, true)
  parities.relate(0, 2, true)
  expect parities.standing(0) == parities.standing(2)
  expect parities.standing(0).differs != parities.standing(1).differs
  expect parities.standing(3).root != parities.standing(0).root
}
