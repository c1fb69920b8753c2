// Terms for showing that no plan has been overlooked: whichever visits would work, a list of due
// dates keeps up with them. Only proofs use this.
import ../renewals { Visit }
import ./problem { Problem, due_after }
import ./rules

pub spec fn would_work(problem: Problem, visits: [Visit]) -> Bool {
  rules.would_work(problem.items, problem.periods, visits)
}

// No item is due sooner than it would be after the visits before this period.
pub spec fn keeps_up(problem: Problem, due: [Int], visits: [Visit], period: Int) -> Bool {
  due.size == problem.items.size and every at, item in problem.items {
    due[at] >= problem.first_due(item) and every visit in visits {
      if visit.period < period and visit.renewed.has(item.name) {
        due[at] >= min(due_after(item, visit.period), problem.horizon())
      }
    }
  }
}

pub spec fn renews(problem: Problem, visits: [Visit], period: Int, at: Int) -> Bool {
  0 <= at < problem.items.size and any visit in visits {
    visit.period == period and visit.renewed.has(problem.items[at].name)
  }
}

pub spec fn renews_all(problem: Problem, visits: [Visit], period: Int, positions: [Int]) -> Bool {
  every at in positions { renews(problem, visits, period, at) }
}

// The choice has all that the visits renew in this period, apart from items that gain nothing.
pub spec fn covers(
  problem: Problem,
  choice: [Int],
  due: [Int],
  visits: [Visit],
  period: Int,
) -> Bool {
  due.size == problem.items.size and every at, item in problem.items {
    if renews(problem, visits, period, at) {
      choice.has(at)
        or due[at] >= min(due_after(item, period), problem.horizon())
        or problem.first_due(item) == problem.horizon()
    }
  }
}

// If no later period is open for an item until it's due, every plan renews it in this one.
pub proof fn a_last_chance_is_taken(
  problem: Problem,
  due: [Int],
  visits: [Visit],
  period: Int,
  at: Int,
) {
  require would_work(problem, visits) and keeps_up(problem, due, visits, period)
  require 0 <= at < due.size and due[at] < problem.horizon()
  require every later in period + 1..=due[at] {
    not rules.is_open_for(problem.items, problem.items[at], problem.periods, later)
  }

  claim renews(problem, visits, period, at)
}
