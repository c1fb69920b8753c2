// Searches for the cheapest plan where time is short. Any item can then be worth renewing at any
// visit, to leave room at a later one, so none of search.stet's shortcuts is safe. This goes a
// period at a time, and tries every set of renewals that fits.
import ../renewals { Plan, StateLimit }
import ./access { Access }
import ./calendar { Calendar, visit_cost }
import ./outlook { Outlook }
import ./problem { Problem, is_as_new, time_in }
import ./rules
import ./schedule { History, checked_plan, schedule_of }
import ./search { Overflow }

// A set of items to renew, and what that comes to apart from the visit itself.
data Choice { renewed: List<Int>, cost: Int, time: Int }

// One way to have got through the periods so far.
data Way {
  // The last period in which each item can be renewed.
  due: List<Int>,
  // How much less has been spent than the known plan costs.
  budget: Int,
  history: Frozen<History>?,
}

// Returns the cheapest plan that fits, which is the known one unless another costs less.
pub fn improve(problem: Problem, take known: Plan, max_states: StateLimit) -> Plan fails Overflow {
  proved require rules.is_sound_and_fits(problem.items, problem.periods, known)

  claim if succeeds {
    rules.is_sound_and_fits(problem.items, problem.periods, result)
  }

  claim if succeeds { rules.is_same_or_cheaper(result, old known) }

  choices = choices_of(problem, max_states)
  calendar = Calendar.new(problem)
  access = Access.new(problem)
  outlook = Outlook.new(problem, calendar, access)
  due = problem.items.map(item => Int(calendar.first_due(item)))
  var ways: List<Way> = [Way { due, budget: known.cost, history: none }]
  for period in 0..problem.horizon() {
    ways = next_ways(calendar, outlook, period, ways, choices, max_states)
  }

  best = ways.first() else return known
  found = checked_plan(problem, schedule_of(best.history, problem.horizon())) else fail Overflow {}
  if found.cost < known.cost { found } else { known }
}

// Returns every set of renewals that some period has time for, beginning with the empty one.
fn choices_of(problem: Problem, max_states: StateLimit) -> List<Choice> {
  most_time = problem.periods.map(time_in).max() else 0
  var choices: List<Choice> = [Choice { renewed: [], cost: 0, time: 0 }]
  for at in problem.wearing_out() {
    for index in 0..choices.size {
      renewed = choices[index].renewed + [at]
      time = problem.time_for(renewed)
      if time <= most_time {
        choices.push(Choice { renewed, cost: problem.cost_for(renewed), time })
      }
    }

    if choices.size > max_states { fail Overflow {} }
  }

  choices
}

// Returns the ways through this period that could still beat the known plan, the cheapest first.
fn next_ways(
  calendar: Calendar,
  outlook: Outlook,
  period: Size,
  ways: [Way],
  choices: [Choice],
  max_states: StateLimit,
) -> List<Way> {
  problem = calendar.problem
  fee = visit_cost(problem, period) else return ways
  renewed_due = problem.items.map(item => Int(calendar.due_after_renewal(item, period)))
  var next = Map<List<Int>, Way>()
  for way in ways {
    for choice in choices {
      if not problem.allows(period, choice.time) { continue }
      var due = copy way.due
      for at in choice.renewed { due[at] = renewed_due[at] }
      if due.any(date => date <= period) { continue }

      budget = if choice.renewed.is_empty() { way.budget } else { way.budget - fee - choice.cost }
      if budget <= outlook.forecast(period, due).at_least { continue }
      if next.get(due) is some(rival) and rival.budget >= budget { continue }
      next[due] = Way { due, budget, history: History.after(way.history, period, choice.renewed) }
    }

    // Thinning is slow, so it waits until it's sure to drop most of the ways.
    if next.size / 8 >= max_states {
      next = Map.of(unbeaten(next.values(), max_states), kept => (kept.due, kept))
    }
  }

  unbeaten(next.values(), max_states)
}

// Drops each way that's both older and dearer than another, and returns the cheapest first.
fn unbeaten(take ways: List<Way>, max_states: StateLimit) -> List<Way> {
  ways.sort_by(way => (way.budget, way.due[..]))
  var kept = List<Way>()
  while ways.pop() is some(way) {
    if kept.any(cheaper => is_as_new(cheaper.due, way.due)) { continue }
    if kept.size == max_states { fail Overflow {} }
    kept.push(way)
  }

  kept
}
