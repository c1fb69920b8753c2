// The states of the search, and which of them aren't worth keeping.
import ./access { Access }

// The moment when a visit has been paid for, and its work hasn't begun.
pub data State {
  period: Size,
  // The last period in which each item can be renewed. The sooner that is, the older the item.
  due: List<Int>,
  // All that's been spent so far.
  cost: Int,
  // The state at the visit before.
  previous: Frozen<State>?,
}

// Drops each state that's both older and dearer than another. They must all be in one period.
pub fn drop_dominated(edit states: List<State>, access: Access) {
  states.sort_by_int(state => state.cost)
  for state in replace(edit states, []) {
    if not states.any(kept => kept.dominates(state, access)) { states.push(state) }
  }
}

// Whether this state can do whatever the other can, for no more. That's so even where some of its
// items are older, if what it has saved would pay to renew them at this visit.
fn State.dominates(self, other: State, access: Access) -> Bool {
  var saved = other.cost - @cost
  for at, due in @due {
    if saved < 0 { return false }
    if due < other.due[at] { saved -= access.full_cost[at] }
  }

  saved >= 0
}
