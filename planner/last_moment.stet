// The plan that renews nothing until it has to.
import ../renewals { BlockedBooking, Item, NoPlan, Plan, Visit }
import ./problem { Problem }
import ./refusals
import ./rules

// Each item is planned as if it were alone, so if this fails for one, every other plan does too.
// The visits may not fit.
pub fn plan(problem: Problem) -> Plan {
  spec items = problem.items
  spec periods = problem.periods

  claim if succeeds { rules.is_sound(items, periods, result) }
  claim if succeeds { rules.renews_at_last_moments(items, periods, result.visits) }
  claim succeeds == rules.can_each_get_through(items, periods)
  claim if not rules.has_limits(periods) { succeeds == rules.can_be_planned(items, periods) }
  claim (fails BlockedBooking(_)) == not rules.are_bookings_open(items, periods)
  claim if fails BlockedBooking(error) {
    rules.is_blocked_booking(items, periods, error.item, error.period)
  }

  claim if fails NoPlan(error) { rules.is_dead_end(items, periods, error.item, error.period) }

  proof refusals.no_plan_strands_an_item(items, periods)
  if first_blocked_booking(problem) is some(error) { fail error }

  var due = problem.first_due_dates()
  var visits = List<Visit>()
  var period = problem.next_open(0)
  loop {
    // No renewal so far could have waited.
    invariant rules.renews_at_last_moments(items, periods, visits)
    invariant every date in due { 0 <= date <= periods.size }
    invariant every at, item in items {
      if due[at] < periods.size and has_no_chance(problem, item, period, due[at]) {
        rules.is_stranded(items, item, periods, due[at])
      }
    }

    invariant every at, item in items {
      every earlier in 0..due[at] { not rules.is_stranded(items, item, periods, earlier) }
    }

    invariant every at, item in items {
      if due[at] < periods.size and item.booked_period != due[at] {
        not rules.is_within_lifetime(item, visits, due[at])
      }
    }

    invariant every at, item in items { rules.gets_through(item, visits, due[at]) }
    invariant rules.is_in_order(visits) and every visit in visits { visit.period < period }

    if due.find_where(date => date < period) is some(at) {
      fail NoPlan { item: problem.items[at].name, period: due[at] }
    }

    if period == problem.horizon() { return problem.plan(visits) }

    renewed = renew_at_last_chance(problem, period, edit due)
    prove every at, item in items {
      if renewed.has(at) and item.booked_period != period {
        rules.is_last_moment(items, item, periods, visits, period)
      }
    }

    if not renewed.is_empty() { visits.push(problem.visit(period, renewed)) }
    period = problem.next_open(period + 1)
  }
}

// No period from the first to the last is open for the item.
spec fn has_no_chance(problem: Problem, item: Item, first: Int, last: Int) -> Bool {
  every period in first..=last {
    not rules.is_open_for(problem.items, item, problem.periods, period)
  }
}

spec fn cannot_wait(problem: Problem, item: Item, period: Int, due: Int) -> Bool {
  due < problem.periods.size
    and rules.is_open_for(problem.items, item, problem.periods, period)
    and has_no_chance(problem, item, period + 1, due)
}

fn first_blocked_booking(problem: Problem) -> BlockedBooking? {
  claim (result is none) == rules.are_bookings_open(problem.items, problem.periods)
  claim if result is some(error) {
    rules.is_blocked_booking(problem.items, problem.periods, error.item, error.period)
  }

  for at, item in problem.items {
    period = item.booked_period else continue
    if period < problem.horizon() and not problem.is_open_for(at, period) {
      return BlockedBooking { item: item.name, period }
    }
  }

  none
}

// Renews the items that can't wait for another period, and returns their positions.
fn renew_at_last_chance(problem: Problem, period: Size, edit due: [Int]) -> List<Int> {
  require due.size == problem.items.size, period < problem.horizon()
  proved require rules.is_open(problem.periods, period)
  proved require every date in due { period <= date <= problem.horizon() }

  claim problem.has_all(result)
  claim every at, item in problem.items {
    result.has(at) == cannot_wait(problem, item, period, (old due)[at])
      and due[at]
        == if result.has(at) { problem.due_after_renewal(item, period) } else { (old due)[at] }
  }

  // With no limits, every item's next chance is the same, which is quicker to test.
  var renewed = List<Int>()
  if problem.has_limits {
    for at, date in due {
      invariant every other: Int {
        renewed.has(other)
          == (0 <= other < at and cannot_wait(problem, problem.items[other], period, due[other]))
      }

      if problem.is_last_chance(at, period, date) { renewed.push(at) }
    }
  } else {
    next_chance = problem.next_open(period + 1)
    for at, date in due {
      invariant every other: Int {
        renewed.has(other) == (0 <= other < at and due[other] < next_chance)
      }

      if date < next_chance { renewed.push(at) }
    }
  }

  for index, at in renewed {
    invariant every other, item in problem.items {
      due[other]
        == if renewed[..index].has(other) {
          problem.due_after_renewal(item, period)
        } else {
          (old due)[other]
        }
    }

    due[at] = problem.due_after_renewal(problem.items[at], period)
  }

  renewed
}
