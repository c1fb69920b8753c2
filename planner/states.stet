// The states of the search, and which of them aren't worth keeping.
import ../renewals { StateLimit }
import ./access { Access }
import ./ceiling
import ./problem { Problem, due_after }

// The moment when a visit has been paid for, and its work hasn't begun.
pub data State {
  period: Size,
  // The last period in which each item can be renewed. The sooner that is, the older the item.
  due: List<Int>,
  // All that's been spent so far.
  cost: Int,
  // The state at the visit before.
  previous: Frozen<State>?,
}

// Whether the visits that led here have got every item through to its due date.
pub spec fn State.is_reachable(self, problem: Problem) -> Bool {
  problem.is_date(@period)
    and 0 <= @cost <= Int.max_value() - ceiling.most_left(problem.items, problem.periods, @period)
    and are_due_dates(problem, @due, @period)
    and (every due in @due { @period <= due })
    and if @previous is some(before) {
      before.is_reachable(problem)
        and before.period < @period
        and are_due_dates(problem, @due, before.period)
    } else {
      every at, item in problem.items { @due[at] <= problem.first_due(item) }
    }
}

// There's a date for each item, and it's no later than a renewal in this period would make it.
pub spec fn are_due_dates(problem: Problem, due: [Int], period: Int) -> Bool {
  due.size == problem.items.size and every at, date in due {
    problem.is_date(date) and date <= due_after(problem.items[at], period)
  }
}

// The states that have reached one period, each with a guess at what its whole plan would cost.
pub type Shortlist {
  pub readonly access: read Access,
  pub readonly period: Size,
  limit: StateLimit,
  entries: List<Entry>,
}
  claim every entry in @entries {
    entry.state.is_reachable(@access.problem) and entry.state.period == @period
  }

type Entry { state: State, guess: F64 }

pub fn Shortlist.new(access: Access, period: Size, limit: StateLimit) -> Shortlist {
  Shortlist { access, period, limit, entries: [] }
}

pub fn Shortlist.size(self) -> Size { @entries.size }

pub fn Shortlist.add<E>(edit self, take state: State, guess: F64, on_too_many: fn() fails E)
    fails E {
  proved require state.is_reachable(@access.problem) and state.period == @period

  @entries.push(Entry { state, guess })

  // Thinning is slow, so it waits until it's sure to drop half of the states.
  if @entries.size / 2 >= @limit { @thin(on_too_many) }
}

// Removes all the states, and returns those that are worth going on from, the most promising first.
pub fn Shortlist.drain<E>(edit self, on_too_many: fn() fails E) -> List<State> fails E {
  claim if succeeds {
    every state in result {
      state.is_reachable(@access.problem) and state.period == @period
    }
  }

  @thin(on_too_many)
  var states = List<State>()
  for entry in replace(edit @entries, []) { states.push(entry.state) }
  states
}

// Drops each state that's both older and dearer than another, and then any that are over the limit.
fn Shortlist.thin<E>(edit self, on_too_many: fn() fails E) fails E {
  // A state's guess is no lower than that of one which dominates it, so one pass finds them.
  @entries.sort_by(entry => entry.guess)
  for entry in replace(edit @entries, []) {
    if @entries.any(kept => kept.state.dominates(entry.state, @access)) { continue }
    if @entries.size == @limit { return on_too_many() }
    @entries.push(entry)
  }
}

// Whether this state can do whatever the other can, for no more. That's so even where some of its
// items are older, if what it has saved would pay to renew them at this visit.
fn State.dominates(self, other: State, access: Access) -> Bool {
  proved require @due.size == other.due.size == access.full_cost.size
  proved require @cost >= 0 and other.cost >= 0

  var saved = other.cost - @cost
  for at, due in @due {
    if saved < 0 { return false }
    if due < other.due[at] { saved -= access.full_cost[at] }
  }

  saved >= 0
}
