// The plan that renews nothing until it has to.
import ../renewals { NoPlan, Plan, Visit }
import ./problem { Problem }
import ./rules

// A visit can renew any number of items, so if this fails for an item, every other plan does too.
pub fn plan(problem: Problem) -> Plan {
  spec items = problem.items
  spec periods = problem.periods

  claim if succeeds { rules.is_sound(items, periods, result) }
  claim if succeeds { rules.renews_at_last_moments(items, periods, result.visits) }
  claim succeeds == rules.can_be_planned(items, periods)
  claim if fails NoPlan(error) { rules.is_dead_end(items, periods, error.item, error.period) }

  var due = problem.items.map(item => Int(problem.first_due(item)))
  var visits = List<Visit>()
  var period = problem.next_open(0)
  loop {
    invariant due.size == items.size and period <= periods.size
    invariant rules.renews_at_last_moments(items, periods, visits)
    invariant every at, item in items {
      if due[at] < period { rules.is_stranded(item, periods, due[at]) }
    }

    invariant every at, item in items {
      every earlier in 0..due[at] { not rules.is_stranded(item, periods, earlier) }
    }

    invariant every at, item in items {
      if due[at] < periods.size { not rules.is_within_lifetime(item, visits, due[at]) }
    }

    invariant every at, item in items { rules.lasts(item, visits, due[at]) }
    invariant rules.is_in_order(visits) and every visit in visits { visit.period < period }

    if due.find_where(date => date < period) is some(at) {
      fail NoPlan { item: problem.items[at].name, period: due[at] }
    }

    if period == problem.horizon() { return problem.plan(visits) }

    next_chance = problem.next_open(period + 1)
    renewed = renew_due_before(next_chance, problem, period, edit due)
    if not renewed.is_empty() { visits.push(problem.visit(period, renewed)) }
    period = next_chance
  }
}

// Renews the items that wouldn't last until the deadline, and returns their positions.
fn renew_due_before(deadline: Size, problem: Problem, period: Size, edit due: [Int]) -> List<Int> {
  require due.size == problem.items.size, period < problem.horizon()

  claim problem.has_all(result)
  claim every at, item in problem.items {
    result.has(at) == ((old due)[at] < deadline)
      and due[at]
        == if result.has(at) { problem.due_after_renewal(item, period) } else { (old due)[at] }
  }

  var renewed = List<Int>()
  for at, item in problem.items {
    invariant every other in 0..due.size {
      renewed.has(other) == (other < at and (old due)[other] < deadline)
        and due[other]
          == if renewed.has(other) {
            problem.due_after_renewal(problem.items[other], period)
          } else {
            (old due)[other]
          }
    }

    if due[at] < deadline {
      renewed.push(at)
      due[at] = problem.due_after_renewal(item, period)
    }
  }

  renewed
}
