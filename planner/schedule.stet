// Turns proposed renewals into a plan, so that whatever proposes them needn't be trusted.
import bitset { BitSet }
import ../renewals { Plan, Visit }
import ./problem { Problem }
import ./rules

// The schedule has the positions of the items to renew in each period. Returns none if it breaks a
// rule.
pub fn checked_plan(problem: Problem, schedule: [BitSet]) -> Plan? {
  spec items = problem.items
  spec periods = problem.periods

  claim if result is some(plan) { rules.is_sound_and_fits(items, periods, plan) }

  if schedule.size != problem.horizon() { return none }
  positions = List.filled_by(problem.items.size, at => at)
  var due = problem.first_due_dates()
  var visits = List<Visit>()
  for period, proposed in schedule {
    invariant due.size == items.size and every date in due { date >= period }
    invariant every at, item in items { rules.gets_through(item, visits, due[at]) }

    renewed = positions.filter(at => proposed.has(at))
    if not renewed.is_empty() {
      if problem.periods[period] is :blocked { return none }
      visits.push(problem.visit(period, renewed))
      due = problem.due_after_visit(due, period, renewed)
    }

    if due.any(date => date <= period) { return none }
  }

  if problem.first_overfull(visits) is not none { return none }
  problem.plan(visits)
}
