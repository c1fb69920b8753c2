// The plan that renews nothing until it has to.
import /renewals { NoPlan, Plan, Visit }
import ./problem { Problem }
import ./rules

// A visit can renew any number of items, so if this fails for an item, every other plan does too.
pub fn plan(problem: Problem) -> Plan {
  claim if succeeds { rules.is_sound(problem.items, problem.periods, result) }

  var due = problem.items.map(item => problem.first_due(item))
  var visits = List<Visit>()
  var period = problem.next_open(0)
  loop {
    invariant every visit in visits { rules.has_right_price(problem.items, problem.periods, visit) }

    if due.find_where(date => date < period) is some(at) {
      fail NoPlan { item: problem.items[at].name, period: due[at] }
    }

    if period == problem.horizon() { return problem.plan(visits) }

    next_chance = problem.next_open(period + 1)
    var renewed = List<Int>()
    for at, item in problem.items {
      if due[at] < next_chance {
        renewed.push(at)
        due[at] = problem.due_after_renewal(item, period)
      }
    }

    if not renewed.is_empty() { visits.push(problem.visit(period, renewed)) }
    period = next_chance
  }
}
