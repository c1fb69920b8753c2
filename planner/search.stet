// Searches over the dates of visits, from the first period to the horizon.
import ../renewals { Plan, StateLimit, Visit }
import ./access { Access }
import ./calendar { Calendar }
import ./moves { Moves }
import ./outlook { Outlook }
import ./problem { Problem }
import ./rules
import ./states { Shortlist, State }

// How much a search may keep.
pub data Limits {
  // The states of one period.
  states: StateLimit,
  // The choices of work for one visit, given the date of the next.
  choices: StateLimit,
}

// Returns the cheapest plan that it finds, or the known one if it finds none that's cheaper.
//
// Where more than the limits allow are worth keeping, it calls on_overflow, and unless that fails,
// goes on with the most promising. If that never happens, the plan is the cheapest there is.
pub fn improve<E>(
  problem: Problem,
  take known: Plan,
  limits: Limits,
  on_overflow: fn() fails E,
) -> Plan fails E {
  proved require rules.is_sound(problem.items, problem.periods, known)

  claim if succeeds { rules.is_sound(problem.items, problem.periods, result) }
  claim if succeeds { rules.is_same_or_cheaper(result, old known) }

  calendar = Calendar.new(problem)
  access = Access.new(problem)
  outlook = Outlook.new(problem, calendar, access)
  moves = Moves { problem, calendar, access, outlook, max_choices: limits.choices }

  // The states that have been reached, by the period of their visit.
  var waiting = List.filled(problem.horizon() + 1, Shortlist.new(limits.states))
  for state in moves.first_states() { waiting[state.period].add(state, 0.0, access, on_overflow) }
  for period in 0..problem.horizon() {
    for state in waiting[period].drain(access, on_overflow) {
      for next in moves.next_states(Frozen.of(state), on_overflow) {
        forecast = outlook.forecast(next.period, next.due)
        if next.cost + forecast.at_least >= known.cost { continue }
        waiting[next.period].add(next, F64(next.cost) + forecast.likely, access, on_overflow)
      }
    }
  }

  finished = waiting[problem.horizon()].drain(access, on_overflow)
  best = finished.min_by(state => state.cost) else return known
  found = plan_ending_in(problem, best)
  if found.cost < known.cost { found } else { known }
}

// The search only renews an item where that makes it due later, so the dates show what it renewed.
fn plan_ending_in(problem: Problem, last: State) -> Plan {
  claim rules.is_sound(problem.items, problem.periods, result)

  var visits = List<Visit>(), after = Frozen.of(last)
  while after.previous is some(state) {
    var renewed = List<Int>()
    for at in 0..problem.items.size {
      if state.due[at] != after.due[at] { renewed.push(at) }
    }

    if not renewed.is_empty() { visits.push(problem.visit(state.period, renewed)) }
    after = state
  }

  visits.reverse()
  problem.plan(visits)
}
