// The ways to get from one visit to the next. A choice is only left out if putting some work off
// would cost no more, so at least one of the cheapest plans is always among those that are left.
import bitset { BitSet }
import ./access { Access }
import ./calendar { Calendar, visit_cost }
import ./problem { Problem }
import ./states { State }

pub data Moves { problem: read Problem, calendar: read Calendar, access: read Access }

// A visit that's under way, with the shared removals that it has paid for.
data Work { period: Size, due: List<Int>, cost: Int, removed: BitSet }

// Returns a state for each date that the first visit could have.
pub fn Moves.first_states(self) -> List<State> {
  due = @problem.items.map(item => Int(@calendar.first_due(item)))
  soonest = due.min() else @problem.horizon()
  var states = List<State>()
  for period in 0..=soonest {
    cost = visit_cost(@problem, period) else continue
    if @calendar.can_put_off(period, soonest) { continue }
    states.push(State { period, due, cost, previous: none })
  }

  states
}

// Tries each date for the next visit, and renews the items that wouldn't last until then. That may
// be none of them, since a state that's kept has to stand in for the older ones that it dominates.
pub fn Moves.next_states(self, state: Frozen<State>) -> List<State> {
  by_due = List.filled_by(state.due.size, at => at).sorted_by(at => state.due[at])
  var work = Work { period: state.period, due: state.due, cost: state.cost, removed: BitSet.new() }
  var states = List<State>(), renewed = 0, soonest_renewed = @problem.horizon()
  for next in state.period + 1..=@problem.horizon() {
    next_cost = visit_cost(@problem, next) else continue
    while by_due.get(renewed) is some(at) and work.due[at] < next {
      @renew(edit work, at)
      soonest_renewed = min(soonest_renewed, work.due[at])
      renewed += 1
    }

    // Even a new item wouldn't last until this date.
    if soonest_renewed < next { break }

    soonest_left = by_due.get(renewed).map(at => work.due[at]) else @problem.horizon()
    if @calendar.can_put_off(next, min(soonest_renewed, soonest_left)) { continue }
    states.push(State { period: next, due: work.due, cost: work.cost + next_cost, previous: state })
  }

  states
}

fn Moves.renew(self, edit work: Work, at: Int) {
  work.due[at] = @calendar.due_after_renewal(@problem.items[at], work.period)
  work.cost += @access.own_cost[at]
  for other in @access.needs[at].iter() {
    if work.removed.add(other) { work.cost += @problem.items[other].removal_cost }
  }
}
