// Searches over the dates of visits, from the first period to the horizon.
import /renewals { Plan, Visit }
import ./access { Access }
import ./calendar { Calendar }
import ./moves { Moves }
import ./outlook { Outlook }
import ./problem { Problem, plan_of }
import ./states { State, drop_dominated }

// Returns the cheapest plan, which is the known one if none is cheaper.
pub fn improve(problem: Problem, take known: Plan) -> Plan {
  calendar = Calendar.new(problem)
  access = Access.new(problem)
  outlook = Outlook.new(problem, calendar, access)
  moves = Moves { problem, calendar, access }

  // The states that have been reached, by the period of their visit.
  var waiting = List.filled(problem.horizon() + 1, List<State>())
  for state in moves.first_states() { waiting[state.period].push(state) }
  for period in 0..problem.horizon() {
    var states = replace(edit waiting[period], [])
    drop_dominated(edit states, access)
    for state in take states {
      for next in moves.next_states(Frozen.of(state)) {
        if next.cost + outlook.lower_bound(next.period, next.due) < known.cost {
          waiting[next.period].push(next)
        }
      }
    }
  }

  best = waiting[problem.horizon()].min_by(state => state.cost) else return known
  found = plan_ending_in(problem, best)
  if found.cost < known.cost { found } else { known }
}

// The search only renews an item where that makes it due later, so the dates show what it renewed.
fn plan_ending_in(problem: Problem, last: State) -> Plan {
  var visits = List<Visit>(), after = Frozen.of(last)
  while after.previous is some(state) {
    var renewed = List<Int>()
    for at, due in state.due {
      if due != after.due[at] { renewed.push(at) }
    }

    if not renewed.is_empty() { visits.push(problem.visit(state.period, renewed)) }
    after = state
  }

  visits.reverse()
  plan_of(visits)
}
