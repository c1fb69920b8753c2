// Settles whether any plan fits. It ignores costs, so it can always renew as much as there's time
// for, and needs far fewer states than the search for the cheapest plan.
part proofs/exhaustive

import bitset { BitSet }
import ../renewals { StateLimit, Visit }
import ./keeping_up { covers, keeps_up, renews, renews_all, would_work }
import ./problem { Problem }
import ./rules
import ./too_many { TooManyToTry }
import ./ways { History, is_as_new, schedule_of }
import ./workload { could_renew }

// One way to have got through the periods so far.
data Way {
  // The first period that each item can't get through without a renewal.
  due: List<Int>,
  history: Frozen<History>?,
}

// Returns what to renew in each period, or none if no plan fits.
pub fn find_schedule(problem: Problem, max_states: StateLimit) -> List<BitSet>? fails TooManyToTry {
  claim if succeeds and result is none { not rules.can_be_planned(problem.items, problem.periods) }

  longest_first = problem.wearing_out().sorted_by(at => -problem.time_alone(at))
  due = problem.first_due_dates()
  var ways: List<Way> = [Way { due, history: none }]
  for period in 0..problem.horizon() {
    // So if the ways run out, there are no visits that would work.
    invariant are_ways(problem, ways) and misses_no_plan(problem, ways, period)

    ways = next_ways(problem, period, ways, longest_first, max_states)
  }

  schedule_of((try ways.first()).history, problem.horizon())
}

// Returns the ways through one more period, leaving out any whose items are all as old as
// another's.
fn next_ways(
  problem: Problem,
  period: Size,
  ways: [Way],
  order: [Int],
  max_states: StateLimit,
) -> List<Way> {
  proved require period < problem.horizon() and is_order(problem, order)
  proved require are_ways(problem, ways) and misses_no_plan(problem, ways, period)

  claim if succeeds {
    are_ways(problem, result) and misses_no_plan(problem, result, period + 1)
  }

  var next = List<Way>()
  for index, way in ways {
    invariant every visits: List<Visit> {
      if would_work(problem, visits) and any_keeps_up(problem, ways[..index], visits, period) {
        any_keeps_up(problem, next, visits, period + 1)
      }
    }

    spec before = next
    choices = fullest_visits(problem, period, way.due, order, max_states)
    for number, renewed in choices {
      invariant every visits: List<Visit> {
        if would_work(problem, visits)
            and (any_keeps_up(problem, before, visits, period + 1)
              or (keeps_up(problem, way.due, visits, period)
                and any_covers(problem, choices[..number], way.due, visits, period))) {
          any_keeps_up(problem, next, visits, period + 1)
        }
      }

      due = problem.due_after_visit(way.due, period, renewed)
      prove every visits: List<Visit> {
        if keeps_up(problem, way.due, visits, period)
            and covers(problem, renewed, way.due, visits, period) {
          keeps_up(problem, due, visits, period + 1)
        }
      }

      keep(problem, edit next, Way { due, history: History.after(way.history, period, renewed) })
      if next.size > max_states { fail TooManyToTry {} }
    }
  }

  next
}

// Adds the way unless another is as good, and drops any that it's as good as.
fn keep(problem: Problem, edit ways: List<Way>, take way: Way) {
  proved require are_ways(problem, ways) and way.due.size == problem.items.size

  claim are_ways(problem, ways)
  claim every visits: List<Visit> {
    every period: Int {
      if keeps_up(problem, (old way).due, visits, period)
          or any_keeps_up(problem, old ways, visits, period) {
        any_keeps_up(problem, ways, visits, period)
      }
    }
  }

  if ways.any(other => is_as_new(other.due, way.due)) { return }
  ways.retain(other => not is_as_new(way.due, other.due))
  ways.push(way)
}

// Returns sets of renewals that fit the period, and leave nothing overdue. Any other such set is
// part of one of them, apart from items that gain nothing. It makes the fewest if the longest jobs
// are first in the order.
fn fullest_visits(
  problem: Problem,
  period: Size,
  due: [Int],
  order: [Int],
  max_states: StateLimit,
) -> List<List<Int>> {
  proved require period < problem.horizon()
    and is_order(problem, order)
    and due.size == problem.items.size

  claim if succeeds {
    every renewed in result { problem.has_all(renewed) }
  }

  claim if succeeds {
    every visits: List<Visit> {
      if would_work(problem, visits) and keeps_up(problem, due, visits, period) {
        any_covers(problem, result, due, visits, period)
      }
    }
  }

  needed = order.filter(at => due[at] <= period)
  prove every visits: List<Visit> {
    if would_work(problem, visits) and keeps_up(problem, due, visits, period) {
      renews_all(problem, visits, period, needed)
    }
  }

  if not could_renew(problem, period, needed) { return [] }
  optional = order.filter(at => {
    period < due[at] < problem.due_after_renewal(problem.items[at], period)
  })

  fullest_additions(problem, period, needed, optional, max_states)
}

// Decides on each optional item in turn, and stops as soon as all the rest would fit.
fn fullest_additions(
  problem: Problem,
  period: Size,
  needed: [Int],
  optional: [Int],
  max_states: StateLimit,
) -> List<List<Int>> {
  proved require period < problem.horizon()
    and problem.has_all(needed)
    and problem.has_all(optional)

  claim if succeeds {
    every renewed in result { problem.has_all(renewed) }
  }

  claim if succeeds {
    every visits: List<Visit> {
      if would_work(problem, visits) and renews_all(problem, visits, period, needed) {
        any renewed in result { includes(problem, renewed, needed, optional, visits, period) }
      }
    }
  }

  var unfinished: List<List<Int>> = [needed], finished = List<List<Int>>()
  for index, at in optional {
    invariant are_choices(problem, finished) and are_choices(problem, unfinished)
    invariant every visits: List<Visit> {
      if would_work(problem, visits) and renews_all(problem, visits, period, needed) {
        any_includes(problem, finished, needed, optional, visits, period)
          or any_matches(problem, unfinished, needed, optional[..index], visits, period)
      }
    }

    drafts = replace(edit unfinished, [])
    spec finished_before = finished
    for number, chosen in drafts {
      invariant every visits: List<Visit> {
        if would_work(problem, visits)
            and (any_includes(problem, finished_before, needed, optional, visits, period)
              or any_matches(
                problem,
                drafts[..number],
                needed,
                optional[..index],
                visits,
                period,
              )) {
          any_includes(problem, finished, needed, optional, visits, period)
            or any_matches(problem, unfinished, needed, optional[..index + 1], visits, period)
        }
      }

      with_the_rest = chosen + optional[index..]
      if could_renew(problem, period, with_the_rest) {
        prove every visits: List<Visit> {
          if includes(problem, chosen, needed, optional[..index], visits, period) {
            includes(problem, with_the_rest, needed, optional, visits, period)
          }
        }

        finished.push(with_the_rest)
        continue
      }

      with_this = chosen + [at]
      prove every visits: List<Visit> {
        if matches(problem, chosen, needed, optional[..index], visits, period) {
          if renews(problem, visits, period, at) {
            matches(problem, with_this, needed, optional[..index + 1], visits, period)
          } else {
            matches(problem, chosen, needed, optional[..index + 1], visits, period)
          }
        }
      }

      if could_renew(problem, period, with_this) { unfinished.push(with_this) }
      unfinished.push(chosen)
    }

    if finished.size + unfinished.size > max_states { fail TooManyToTry {} }
  }

  finished + unfinished
}
