// What it costs to reach each item. Items are named by their positions.
import bitset { BitSet }
import ./problem { Problem }

// A removal is shared if it costs something, and more than one item needs it.
pub data Access {
  // The shared removals that each item needs, which may include its own.
  needs: List<BitSet>,
  // What each item's renewal costs apart from its shared removals.
  own_cost: List<Int>,
  // What it costs with them.
  full_cost: List<Int>,
}

pub fn Access.new(problem: Problem) -> Access {
  items = problem.items
  removals = List.filled_by(items.size, at => problem.removals([at]))
  var shared = BitSet.new()
  for at, needed in removals {
    for other in needed {
      if other != at and items[other].removal_cost > 0 { shared.add(other) }
    }
  }

  var access = Access { needs: [], own_cost: [], full_cost: [] }
  for at, item in items {
    var needs = BitSet.new()
    for other in removals[at] {
      if shared.has(other) { needs.add(other) }
    }

    access.needs.push(needs)
    access.own_cost.push(item.renewal_cost + if shared.has(at) { 0 } else { item.removal_cost })
    access.full_cost.push(item.renewal_cost + removals[at].sum(other => items[other].removal_cost))
  }

  access
}
