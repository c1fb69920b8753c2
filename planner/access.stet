// What it costs to reach each item. Items are named by their positions.
import bitset { BitSet }
import ./ceiling
import ./problem { Problem }

// A removal is shared if it costs something, and more than one item needs it.
pub type Access {
  pub readonly problem: read Problem,
  // The shared removals that each item needs, which may include its own.
  pub readonly needs: List<List<Int>>,
  // What each item's renewal costs apart from its shared removals.
  pub readonly own_cost: List<Int>,
  // What it costs with them.
  pub readonly full_cost: List<Int>,
  // Each item's assembly. Items in different assemblies have no removal in common.
  pub readonly assembly: List<Size>,
  // The items that need a shared removal. A group comes before any that needs less than it does.
  pub readonly groups: List<Group>,
}
  claim @problem.items.size == @needs.size == @own_cost.size == @full_cost.size == @assembly.size
  claim every needed in @needs { @problem.has_all(needed) }
  claim every group in @groups {
    @problem.has_all(group.members) and @problem.has_all(group.openers)
  }
  claim every at in 0..@problem.items.size {
    @own_cost[at] >= 0 and @shared_cost(at) >= 0 and @full_cost[at] >= 0
  }
  claim every needed in @needs {
    every at in needed { @shared_cost(at) == @problem.items[at].removal_cost }
  }

// The part of an item's renewal and removal that isn't in its own cost.
pub spec fn Access.shared_cost(self, at: Int) -> Int {
  item = @problem.items.get(at) else return 0
  item.renewal_cost + item.removal_cost - (@own_cost.get(at) else 0)
}

// Items that need exactly the same shared removals.
pub data Group {
  members: List<Int>,
  // The items whose renewal makes all of those removals, including the members.
  openers: List<Int>,
}

pub fn Access.new(problem: Problem) -> Access {
  claim identical(result.problem, problem)

  items = problem.items
  removals = List.filled_by(items.size, at => problem.removals([at]))
  prove every needed in removals { problem.has_all(needed) }
  var shared = BitSet.new()
  for at, needed in removals {
    for other in needed {
      if other != at and items[other].removal_cost > 0 { shared.add(other) }
    }
  }

  needs = removals.map(needed => needed.filter(other => shared.has(other)))
  full_cost = List.filled_by(items.size, at => {
    proof ceiling.one_item_fits(items, at)
    items[at].renewal_cost + cost_of_removing(problem, removals[at])
  })

  own_cost = List.filled_by(items.size, at => {
    proof ceiling.one_item_fits(items, at)
    items[at].renewal_cost + if shared.has(at) { 0 } else { items[at].removal_cost }
  })

  // Only shared removals are listed as needs, and none of those is in an own cost too.
  prove every needed in needs {
    every at in needed { 0 <= at < items.size and shared.has(at) }
  }

  prove every at in 0..items.size {
    if shared.has(at) { own_cost[at] == items[at].renewal_cost }
  }

  assembly = assemblies_of(needs)
  Access { problem, needs, own_cost, full_cost, assembly, groups: groups_of(needs) }
}

fn cost_of_removing(problem: Problem, positions: [Int]) -> Int {
  proved require problem.has_all(positions)
  proved require every index in 1..positions.size { positions[index - 1] < positions[index] }

  claim 0 <= result <= problem.items.sum(item => item.removal_cost)

  var cost = 0
  spec var passed = 0
  for index, at in positions {
    invariant passed == if index == 0 { 0 } else { positions[index - 1] + 1 }
    invariant 0 <= cost <= problem.items[..passed].sum(item => item.removal_cost)

    proof ceiling.one_item_fits(problem.items, at)
    cost += problem.items[at].removal_cost
    spec passed = at + 1
  }

  cost
}

// Gives each item the same label as all that it needs.
fn assemblies_of(needs: [List<Int>]) -> List<Size> {
  proved require every needed in needs {
    every other in needed { 0 <= other < needs.size }
  }

  claim result.size == needs.size

  var labels = List.filled_by(needs.size, at => Size(at))
  for at, needed in needs {
    for other in needed {
      (kept, merged) = (labels[at], labels[other])
      if kept != merged {
        labels = labels.map(label => if label == merged { kept } else { label })
      }
    }
  }

  labels
}

fn groups_of(needs: [List<Int>]) -> List<Group> {
  proved require every needed in needs {
    every other in needed { 0 <= other < needs.size }
  }

  claim every group in result {
    every at in group.members + group.openers { 0 <= at < needs.size }
  }

  positions = List.filled_by(needs.size, at => at)
  sets = needs.map(needed => {
    var set = BitSet.new()
    for other in needed { set.add(other) }
    set
  })

  positions
    .filter(at => not needs[at].is_empty())
    .sorted_by(at => (-needs[at].size, needs[at][..]))
    .chunks_by(at => needs[at][..])
    .map(members => Group {
      members,
      openers: positions.filter(at => sets[at].has_all(sets[members[0]])),
    })
}
