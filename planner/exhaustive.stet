// Settles whether any plan fits. It ignores costs, so it can always renew as much as there's time
// for, and needs far fewer states than the search for the cheapest plan.
import bitset { BitSet }
import ../renewals { StateLimit }
import ./problem { Problem, is_as_new }
import ./rules
import ./schedule { History, schedule_of }
import ./search { Overflow }

// One way to have got through the periods so far.
data Way {
  // The first period that each item can't run through.
  due: List<Int>,
  history: Frozen<History>?,
}

// Returns what to renew in each period, or none if no plan fits.
pub fn find_schedule(problem: Problem, max_states: StateLimit) -> List<BitSet>? fails Overflow {
  claim if succeeds and result is none { not rules.can_be_planned(problem.items, problem.periods) }

  longest_first = problem.wearing_out().sorted_by(at => -problem.time_for([at]))
  due = problem.items.map(item => Int(problem.first_due(item)))
  var ways: List<Way> = [Way { due, history: none }]
  for period in 0..problem.horizon() {
    ways = next_ways(problem, period, ways, longest_first, max_states)
  }

  schedule_of((try ways.first()).history, problem.horizon())
}

// Returns the ways through one more period, leaving out any whose items are all as old as
// another's.
fn next_ways(
  problem: Problem,
  period: Size,
  ways: [Way],
  order: [Int],
  max_states: StateLimit,
) -> List<Way> {
  var next = List<Way>()
  for way in ways {
    for renewed in take fullest_visits(problem, period, way.due, order, max_states) {
      due = problem.due_after_visit(way.due, period, renewed)
      if next.any(other => is_as_new(other.due, due)) { continue }
      next.retain(other => not is_as_new(due, other.due))
      next.push(Way { due, history: History.after(way.history, period, renewed) })
      if next.size > max_states { fail Overflow {} }
    }
  }

  next
}

// Returns sets of renewals that fit the period, and leave nothing overdue. Any other such set is
// part of one of them, apart from items that gain nothing. It makes the fewest if the longest jobs
// are first in the order.
fn fullest_visits(
  problem: Problem,
  period: Size,
  due: [Int],
  order: [Int],
  max_states: StateLimit,
) -> List<List<Int>> {
  needed = order.filter(at => due[at] <= period)
  if not needed.is_empty() and not problem.has_time_for(period, needed) { return [] }

  optional = order.filter(at => {
    period < due[at] < problem.due_after_renewal(problem.items[at], period)
  })

  var unfinished: List<List<Int>> = [needed], finished = List<List<Int>>()
  for index, at in optional {
    for chosen in replace(edit unfinished, []) {
      with_the_rest = chosen + optional[index..]
      if problem.has_time_for(period, with_the_rest) {
        finished.push(with_the_rest)
        continue
      }

      with_this = chosen + [at]
      if problem.has_time_for(period, with_this) { unfinished.push(with_this) }
      unfinished.push(chosen)
    }

    if finished.size + unfinished.size > max_states { fail Overflow {} }
  }

  finished + unfinished
}
