// The plan that renews nothing until it has to.
import ../renewals { NoPlan, Plan, Visit }
import ./problem { Problem }
import ./rules

// Each item is planned as if it were alone, so if this fails for one, every other plan does too.
// The visits may not fit.
pub fn plan(problem: Problem) -> Plan {
  spec items = problem.items
  spec periods = problem.periods

  claim if succeeds { rules.is_sound(items, periods, result) }
  claim if succeeds { rules.renews_at_last_moments(items, periods, result.visits) }
  claim succeeds == rules.can_each_get_through(items, periods)
  claim if fails NoPlan(error) { rules.is_dead_end(items, periods, error.item, error.period) }

  // Only a limit reads these, and they take a while to find where many items are behind others.
  times = List.filled_by(problem.items.size, at => {
    if problem.has_limits { Int(problem.time_for([at])) } else { 0 }
  })

  var due = problem.items.map(item => Int(problem.first_due(item)))
  var visits = List<Visit>()
  var period = problem.next_open(0)
  loop {
    invariant due.size == items.size and period <= periods.size
    invariant rules.renews_at_last_moments(items, periods, visits)
    invariant every at, item in items {
      if due[at] < period { rules.is_stranded(items, item, periods, due[at]) }
    }

    invariant every at, item in items {
      every earlier in 0..due[at] { not rules.is_stranded(items, item, periods, earlier) }
    }

    invariant every at, item in items {
      if due[at] < periods.size { not rules.is_within_lifetime(item, visits, due[at]) }
    }

    invariant every at, item in items { rules.lasts(item, visits, due[at]) }
    invariant rules.is_in_order(visits) and every visit in visits { visit.period < period }

    if due.find_where(date => date < period) is some(at) {
      fail NoPlan { item: problem.items[at].name, period: due[at] }
    }

    if period == problem.horizon() { return problem.plan(visits) }

    renewed = renew_at_last_chance(problem, times, period, edit due)
    if not renewed.is_empty() { visits.push(problem.visit(period, renewed)) }
    period = problem.next_open(period + 1)
  }
}

// Whether there's time for the work in this period, and in no other before it's due.
fn is_last_chance(problem: Problem, time: Int, period: Size, due: Int) -> Bool {
  proved require period < problem.horizon()

  claim result
    == (due < problem.horizon()
      and problem.allows(period, time)
      and every later in period + 1..=due { not problem.allows(later, time) })

  if due >= problem.horizon() or not problem.allows(period, time) { return false }
  for later in period + 1..=due {
    if problem.allows(later, time) { return false }
  }

  true
}

// Renews the items that can't wait for another period, and returns their positions.
fn renew_at_last_chance(
  problem: Problem,
  times: [Int],
  period: Size,
  edit due: [Int],
) -> List<Int> {
  require due.size == times.size == problem.items.size, period < problem.horizon()

  claim problem.has_all(result)
  claim every at, item in problem.items {
    result.has(at) == is_last_chance(problem, times[at], period, (old due)[at])
      and due[at]
        == if result.has(at) { problem.due_after_renewal(item, period) } else { (old due)[at] }
  }

  var renewed = List<Int>()
  for at, item in problem.items {
    invariant every other in 0..due.size {
      renewed.has(other)
          == (other < at and is_last_chance(problem, times[other], period, (old due)[other]))
        and due[other]
          == if renewed.has(other) {
            problem.due_after_renewal(problem.items[other], period)
          } else {
            (old due)[other]
          }
    }

    if is_last_chance(problem, times[at], period, due[at]) {
      renewed.push(at)
      due[at] = problem.due_after_renewal(item, period)
    }
  }

  renewed
}
