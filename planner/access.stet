// What it costs to reach each item. Items are named by their positions.
import bitset { BitSet }
import graph { Graph }
import ./problem { Problem }

// A removal is shared if it costs something, and more than one item needs it.
pub data Access {
  // The shared removals that each item needs, which may include its own.
  needs: List<List<Int>>,
  // What each item's renewal costs apart from its shared removals.
  own_cost: List<Int>,
  // What it costs with them.
  full_cost: List<Int>,
  // Each item's assembly. Items in different assemblies have no removal in common.
  assembly: List<u32>,
  // The items that need a shared removal. A group comes before any that needs less than it does.
  groups: List<Group>,
}

// Items that need exactly the same shared removals.
pub data Group {
  members: List<Int>,
  // The items whose renewal makes all of those removals, including the members.
  openers: List<Int>,
}

pub fn Access.new(problem: Problem) -> Access {
  items = problem.items
  removals = List.filled_by(items.size, at => problem.removals([at]))
  var shared = BitSet.new()
  for at, needed in removals {
    for other in needed {
      if other != at and items[other].removal_cost > 0 { shared.add(other) }
    }
  }

  needs = removals.map(needed => needed.filter(other => shared.has(other)))
  full_cost = List.filled_by(items.size, at => {
    items[at].renewal_cost + removals[at].sum(other => items[other].removal_cost)
  })

  own_cost = List.filled_by(items.size, at => {
    full_cost[at] - needs[at].sum(other => items[other].removal_cost)
  })

  assembly = Graph.of_lists(needs).connected_components().labels
  Access { needs, own_cost, full_cost, assembly, groups: groups_of(needs) }
}

fn groups_of(needs: [List<Int>]) -> List<Group> {
  positions = List.filled_by(needs.size, at => at)
  sets = needs.map(needed => {
    var set = BitSet.new()
    for other in needed { set.add(other) }
    set
  })

  positions
    .filter(at => not needs[at].is_empty())
    .sorted_by(at => (-needs[at].size, needs[at][..]))
    .chunks_by(at => needs[at][..])
    .map(members => Group {
      members,
      openers: positions.filter(at => sets[at].has_all(sets[members[0]])),
    })
}
