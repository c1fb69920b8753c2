// Shows that no plan fits by adding up time, which works however many items there are.
//
// Counting back from the horizon, each item's periods fall into stretches of one lifetime. It has
// to be renewed in each stretch that it couldn't get through unrenewed, so by the start of one, the
// periods that have been counted must have had time for that.
import ./problem { Problem, time_in }
import ./rules

// If this returns false, there still may be no plan.
pub fn is_overloaded(problem: Problem) -> Bool {
  claim if result { not rules.can_be_planned(problem.items, problem.periods) }

  items = problem.items
  causes = removal_causes(problem)
  all_work = problem.time_for(List.filled_by(items.size, at => at))

  // Where each item's current stretch ends, and the time that's left for those stretches.
  var ends = List.filled(items.size, Int(problem.horizon())), spare = 0
  for period in reverse 0..problem.horizon() {
    is_owed = List.filled_by(items.size, at => {
      problem.first_due(items[at]) < ends[at]
        and (period == 0 or ends[at] - period == items[at].lifetime)
    })

    var owed = 0
    for at, item in items {
      if is_owed[at] { owed += item.renewal_time }
      if is_owed[causes[at]] { owed += item.removal_time }
    }

    left = i128(spare) + time_in(problem.periods[period]) - owed
    if left < 0 { return true }

    // No item needs more than one renewal in its stretch, so any more time than that is lost.
    spare = Int(min(left, all_work))
    ends = List.filled_by(items.size, at => if is_owed[at] { period } else { ends[at] })
  }

  false
}

// Returns, for each item, one whose renewal takes it off. That's the shortest-lived that wears out.
fn removal_causes(problem: Problem) -> List<Int> {
  var causes = List.filled_by(problem.items.size, at => at)
  for cause in problem.wearing_out().sorted_by(at => -problem.items[at].lifetime) {
    for at in problem.removals([cause]) { causes[at] = cause }
  }

  causes
}
