// Searches for the cheapest plan where time is short. Any item can then be worth renewing at any
// visit, to leave room at a later one, so none of search.stet's shortcuts is safe. This goes a
// period at a time, and tries every set of renewals that fits.
import ../renewals { Cost, Plan, StateLimit, Time }
import ./access { Access }
import ./calendar { Calendar, visit_cost }
import ./outlook { Outlook }
import ./problem { Problem, time_allowed }
import ./rules
import ./schedule { checked_plan }
import ./too_many { TooManyToTry }
import ./ways { History, is_as_new, schedule_of }

// A set of items to renew, and what that comes to apart from the visit itself.
data Choice { renewed: List<Int>, cost: Cost, time: Time }

// One way to have got through the periods so far.
data PricedWay {
  // The last period in which each item can be renewed.
  due: List<Int>,
  // How much less has been spent than the known plan costs.
  budget: Int,
  history: Frozen<History>?,
}

// Each way has a date for each item, and hasn't overspent.
spec fn are_ways(problem: Problem, ways: [PricedWay]) -> Bool {
  every way in ways {
    way.budget >= 0
      and way.due.size == problem.items.size
      and every date in way.due { date <= problem.horizon() }
  }
}

// Returns the cheapest plan that fits, which is the known one unless another costs less.
pub fn improve(problem: Problem, take known: Plan, max_states: StateLimit) -> Plan
    fails TooManyToTry {
  proved require rules.is_sound_and_fits(problem.items, problem.periods, known)

  claim if succeeds {
    rules.is_sound_and_fits(problem.items, problem.periods, result)
  }

  claim if succeeds { rules.is_same_or_cheaper(result, old known) }

  choices = choices_of(problem, max_states)
  calendar = Calendar.new(problem)
  access = Access.new(problem)
  outlook = Outlook.new(problem, calendar, access)
  due = calendar.first_due_dates()
  var ways: List<PricedWay> = [PricedWay { due, budget: known.cost, history: none }]
  for period in 0..problem.horizon() {
    invariant are_ways(problem, ways)

    ways = next_ways(calendar, outlook, period, ways, choices, max_states)
  }

  best = ways.first() else return known
  found = checked_plan(problem, schedule_of(best.history, problem.horizon()))
    else fail TooManyToTry {}
  if found.cost < known.cost { found } else { known }
}

// Returns every set of renewals that some period has time for, beginning with the empty one.
fn choices_of(problem: Problem, max_states: StateLimit) -> List<Choice> {
  claim if succeeds {
    every choice in result { problem.has_all(choice.renewed) }
  }

  most_time = problem.periods.map(time_allowed).max() else 0
  var choices: List<Choice> = [Choice { renewed: [], cost: 0, time: 0 }]
  for at in problem.wearing_out() {
    invariant every choice in choices { problem.has_all(choice.renewed) }

    for index in 0..choices.size {
      renewed = choices[index].renewed + [at]
      time = problem.time_to_renew(renewed)
      if time <= most_time {
        choices.push(Choice { renewed, cost: problem.cost_to_renew(renewed), time })
      }
    }

    if choices.size > max_states { fail TooManyToTry {} }
  }

  choices
}

// Returns the ways through this period that could still beat the known plan, the cheapest first.
fn next_ways(
  calendar: Calendar,
  outlook: Outlook,
  period: Size,
  ways: [PricedWay],
  choices: [Choice],
  max_states: StateLimit,
) -> List<PricedWay> {
  proved require identical(outlook.problem, calendar.problem)
    and period < calendar.problem.horizon()
  proved require are_ways(calendar.problem, ways)
  proved require every choice in choices { calendar.problem.has_all(choice.renewed) }

  claim if succeeds { are_ways(calendar.problem, result) }

  problem = calendar.problem
  fee = visit_cost(problem, period) else return ways
  renewed_due = problem.items.map(item => Int(calendar.due_after_renewal(item, period)))
  var next = Map<List<Int>, PricedWay>()
  for way in ways {
    invariant are_ways(problem, next.values())

    for choice in choices {
      if not problem.allows(period, choice.time) { continue }
      var due = copy way.due
      for at in choice.renewed {
        invariant every date in due { date <= problem.horizon() }

        due[at] = renewed_due[at]
      }

      if due.any(date => date <= period) { continue }

      var budget = way.budget
      if not choice.renewed.is_empty() {
        if budget - fee <= choice.cost { continue }
        budget = budget - fee - choice.cost
      }

      if budget <= outlook.forecast(period, due).at_least { continue }
      if next.get(due) is some(rival) and rival.budget >= budget { continue }
      next[due] = PricedWay {
        due,
        budget,
        history: History.after(way.history, period, choice.renewed),
      }
    }

    // Thinning is slow, so it waits until it's sure to drop most of the ways.
    if next.size / 8 >= max_states {
      next = Map.of(unbeaten(problem, next.values(), max_states), kept => (kept.due, kept))
    }
  }

  unbeaten(problem, next.values(), max_states)
}

// Drops each way that's both older and dearer than another, and returns the cheapest first.
fn unbeaten(
  problem: Problem,
  take ways: List<PricedWay>,
  max_states: StateLimit,
) -> List<PricedWay> {
  proved require are_ways(problem, ways)

  claim if succeeds { are_ways(problem, result) }

  ways.sort_by(way => (way.budget, way.due[..]))
  var kept = List<PricedWay>()
  while ways.pop() is some(way) {
    invariant are_ways(problem, ways) and are_ways(problem, kept)

    if kept.any(cheaper => is_as_new(cheaper.due, way.due)) { continue }
    if kept.size == max_states { fail TooManyToTry {} }
    kept.push(way)
  }

  kept
}
