// The states of the search, and which of them aren't worth keeping.
import ../renewals { StateLimit }
import ./access { Access }

// The moment when a visit has been paid for, and its work hasn't begun.
pub data State {
  period: Size,
  // The last period in which each item can be renewed. The sooner that is, the older the item.
  due: List<Int>,
  // All that's been spent so far.
  cost: Int,
  // The state at the visit before.
  previous: Frozen<State>?,
}

// The states that have reached one period, each with a guess at what its whole plan would cost.
pub type Shortlist { limit: StateLimit, entries: List<Entry> }

type Entry { state: State, guess: F64 }

pub fn Shortlist.new(limit: StateLimit) -> Shortlist { Shortlist { limit, entries: [] } }

pub fn Shortlist.add<E>(
  edit self,
  take state: State,
  guess: F64,
  access: Access,
  on_overflow: fn() fails E,
) fails E {
  @entries.push(Entry { state, guess })

  // Thinning is slow, so it waits until it's sure to drop half of the states.
  if @entries.size / 2 >= @limit { @thin(access, on_overflow) }
}

// Removes all the states, and returns those that are worth going on from.
pub fn Shortlist.drain<E>(edit self, access: Access, on_overflow: fn() fails E) -> List<State>
    fails E {
  @thin(access, on_overflow)
  var states = List<State>()
  for entry in replace(edit @entries, []) { states.push(entry.state) }
  states
}

// Drops each state that's both older and dearer than another, and then any that are over the limit.
fn Shortlist.thin<E>(edit self, access: Access, on_overflow: fn() fails E) fails E {
  // A state's guess is no lower than that of one which dominates it, so one pass finds them.
  @entries.sort_by(entry => entry.guess)
  for entry in replace(edit @entries, []) {
    if @entries.any(kept => kept.state.dominates(entry.state, access)) { continue }
    if @entries.size == @limit { return on_overflow() }
    @entries.push(entry)
  }
}

// Whether this state can do whatever the other can, for no more. That's so even where some of its
// items are older, if what it has saved would pay to renew them at this visit.
fn State.dominates(self, other: State, access: Access) -> Bool {
  var saved = other.cost - @cost
  for at, due in @due {
    if saved < 0 { return false }
    if due < other.due[at] { saved -= access.full_cost[at] }
  }

  saved >= 0
}
