// Two quick ways to show that no plan fits by adding up time, which work however many items there
// are. One looks at each period by itself, and the other at the work of many periods together. If
// neither finds a shortage, there still may be no plan.
part proofs/workload

import ../renewals { Item, Visit }
import ./keeping_up { covers, keeps_up, renews, renews_all, would_work }
import ./problem { Problem, time_allowed }
import ./rules

// Whether some period hasn't time for its bookings, and the renewals that can be made in no other.
pub fn overfills_a_period(problem: Problem) -> Bool {
  claim if result { not rules.can_be_planned(problem.items, problem.periods) }

  // No plan has an item due later than it would be if it were renewed at every chance.
  var due = problem.first_due_dates()
  for period in 0..problem.horizon() {
    invariant due.size == problem.items.size and every visits: List<Visit> {
      if would_work(problem, visits) { keeps_up(problem, due, visits, period) }
    }

    var possible = List<Int>(), forced = List<Int>()
    for at, date in due {
      invariant problem.has_all(possible) and every other in 0..at {
        if problem.is_open_for(other, period) { possible.has(other) }
      }

      invariant problem.has_all(forced) and every visits: List<Visit> {
        if would_work(problem, visits) { renews_all(problem, visits, period, forced) }
      }

      if problem.is_open_for(at, period) { possible.push(at) }
      if not problem.is_last_chance(at, period, date) { continue }
      prove every visits: List<Visit> {
        if would_work(problem, visits) { renews(problem, visits, period, at) }
      } by {
        keeping_up.a_last_chance_is_taken(problem, due, visits, period, at)
      }

      forced.push(at)
    }

    if not could_renew(problem, period, forced) { return true }
    prove every visits: List<Visit> {
      if would_work(problem, visits) { covers(problem, possible, due, visits, period) }
    }

    due = problem.due_after_visit(due, period, possible)
  }

  false
}

// Whether a plan could renew all these items in this period.
pub fn could_renew(problem: Problem, period: Size, positions: [Int]) -> Bool {
  proved require period < problem.horizon() and problem.has_all(positions)

  claim every visits: List<Visit> {
    if would_work(problem, visits) and renews_all(problem, visits, period, positions) { result }
  }

  positions.is_empty() or problem.allows(period, problem.time_to_renew(positions))
}

// Whether the work that falls due over some run of periods takes longer than they allow in all.
//
// Counting back from the horizon, each item's periods fall into stretches of one lifetime. It has
// to be renewed in each stretch that it couldn't get through unrenewed, so by the start of one, the
// periods that have been counted must have had time for that.
pub fn exceeds_total_time(problem: Problem) -> Bool {
  claim if result { not rules.can_be_planned(problem.items, problem.periods) }

  items = problem.items
  causes = removal_causes(problem)

  // Where each item's current stretch ends, and the time that's left for those stretches.
  var ends = List.filled(items.size, Int(problem.horizon())), spare = 0
  prove every visits: List<Visit> {
    load(items, causes, renewed_in(items, visits, problem.horizon(), ends)) == 0
  }

  for period in reverse 0..problem.horizon() {
    invariant ends.size == items.size and every end in ends { period <= end <= problem.horizon() }
    invariant every visits: List<Visit> {
      if would_work(problem, visits) {
        load(items, causes, renewed_in(items, visits, period, ends)) <= spare
      }
    }

    is_owed = List.filled_by(items.size, at => {
      problem.first_due(items[at]) < ends[at]
        and (period == 0 or ends[at] - period == items[at].lifetime)
    })

    next_ends = List.filled_by(items.size, at => if is_owed[at] { period } else { ends[at] })
    left = i128(spare) + time_allowed(problem.periods[period]) - time_owed(problem, causes, is_owed)
    prove every visits: List<Visit> {
      if would_work(problem, visits) {
        0
          <= load(items, causes, renewed_in(items, visits, period, next_ends))
          <= min(left, problem.all_time)
      }
    } by {
      what_is_owed_was_paid(problem, causes, visits, period, ends, is_owed, next_ends)
    }

    if left < 0 { return true }

    // No item needs more than one renewal in its stretch, so any more time than that is lost.
    spare = Int(min(left, problem.all_time))
    ends = next_ends
  }

  false
}

fn time_owed(problem: Problem, causes: [Int], is_owed: [Bool]) -> Int {
  proved require problem.has_all(causes) and causes.size == is_owed.size == problem.items.size

  claim result == load(problem.items, causes, is_owed)

  var time = 0
  for at, item in problem.items {
    invariant 0 <= time <= rules.all_time(problem.items[..at])

    if is_owed[at] { time += item.renewal_time }
    if is_owed[causes[at]] { time += item.removal_time }
  }

  time
}

// Returns, for each item, one whose renewal takes it off. That's the shortest-lived that wears out.
fn removal_causes(problem: Problem) -> List<Int> {
  claim are_causes(problem, result)

  var causes = List.filled_by(problem.items.size, at => at)
  for cause in problem.wearing_out().sorted_by(at => -problem.items[at].lifetime) {
    for at in problem.removals([cause]) { causes[at] = cause }
  }

  causes
}
