// Searches over the dates of visits, from the first period to the horizon.
import ../renewals { Plan, StateLimit, Visit }
import ./access { Access }
import ./agenda { Agenda }
import ./calendar { Calendar }
import ./moves { Moves }
import ./outlook { Outlook }
import ./pace { Pace }
import ./problem { Problem }
import ./rules
import ./states { State }

// How much a search may keep and do.
pub data Limits {
  // The states of one period.
  states: StateLimit,
  // The choices of work for one visit, given the date of the next.
  choices: StateLimit,
  // The work of the whole search, as pace.stet counts it.
  steps: F64 = F64.infinity(),
}

// Returns the cheapest plan that it finds, or the known one if it finds none that's cheaper.
//
// Where more than the limits allow are worth trying, it calls on_too_many, and unless that fails,
// goes on with the most promising. If that never happens, the plan is the cheapest there is.
pub fn improve<E>(
  problem: Problem,
  take known: Plan,
  limits: Limits,
  on_too_many: fn() fails E,
) -> Plan fails E {
  proved require rules.is_sound(problem.items, problem.periods, known)

  claim if succeeds { rules.is_sound(problem.items, problem.periods, result) }
  claim if succeeds { rules.is_same_or_cheaper(result, old known) }
  claim terminates
  claim never panics

  prove problem.strands_nothing()
  calendar = Calendar.new(problem)
  access = Access.new(problem)
  outlook = Outlook.new(problem, calendar, access)
  moves = Moves.new(problem, calendar, access, outlook, limits.choices)
  var pace = Pace.new(access, limits.steps)
  var agenda = Agenda.new(access, outlook, limits.states)
  for state in moves.first_states() { agenda.add(state, 0.0, edit pace, on_too_many) }

  for period in 0..problem.horizon() {
    agenda.begin_period(period, on_too_many)
    while agenda.next_state(pace, on_too_many) is some(state) {
      decreases agenda.states_left()

      for next in moves.next_states(Frozen.of(state), edit pace, on_too_many) {
        pace.count_choices(1)
        forecast = outlook.forecast(next.period, next.due)
        if next.period <= period or next.cost + forecast.at_least >= known.cost { continue }
        agenda.add(next, F64(next.cost) + forecast.likely, edit pace, on_too_many)
      }
    }
  }

  best = agenda.finish(on_too_many) else return known
  found = plan_ending_in(problem, best)
  if found.cost < known.cost { found } else { known }
}

// The search only renews an item where that makes it due later, so the dates show what it renewed.
fn plan_ending_in(problem: Problem, last: State) -> Plan {
  proved require last.is_reachable(problem) and last.period == problem.horizon()

  claim rules.is_sound(problem.items, problem.periods, result)

  var visits = List<Visit>(), after = Frozen.of(last)
  while after.previous is some(state) {
    invariant after.is_reachable(problem)
    invariant every visit in visits {
      visit.period >= after.period
        and rules.has_right_work(problem.items, visit)
        and rules.has_right_price(problem.items, problem.periods, visit)
    }

    invariant every at, item in problem.items {
      every period in after.due[at]..problem.horizon() {
        rules.is_within_lifetime(item, visits, period)
      }
    }

    invariant every at, item in problem.items {
      if item.booked_period is some(booked) and booked >= after.due[at] {
        rules.keeps_booking(item, visits, problem.horizon())
      }
    }

    var renewed = List<Int>()
    for at in 0..problem.items.size {
      invariant every other: Int {
        renewed.has(other) == (0 <= other < at and state.due[other] != after.due[other])
      }

      if state.due[at] != after.due[at] { renewed.push(at) }
    }

    if not renewed.is_empty() { visits.push(problem.visit(state.period, renewed)) }
    after = state
  }

  visits.reverse()
  problem.plan(visits)
}
