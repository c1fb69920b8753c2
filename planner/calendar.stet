// What the search needs to know about dates. It counts the horizon as one more open period, whose
// visit is free, so that every plan ends there.
import ../renewals { Item }
import ./ceiling
import ./problem { Problem }
import ./rules

pub type Calendar {
  pub readonly problem: read Problem,
  // For each period, the last open one that isn't after it.
  last_open: List<Size?>,
  // For each open period, the next whose visit costs no more. The horizon has none.
  next_as_cheap: List<Size?>,
}
  claim @problem.strands_nothing()
  claim @last_open.size == @problem.horizon() + 1 and @next_as_cheap.size == @last_open.size
  claim every period, latest in @last_open { is_last_date(@problem, latest, period) }

// It's the last date that isn't after this period, or none if there's no such date.
spec fn is_last_date(problem: Problem, latest: Size?, period: Int) -> Bool {
  (if latest is some(date) { date <= period and problem.is_date(date) })
    and every other in 0..=period {
      if problem.is_date(other) { latest is some(date) and other <= date }
    }
}

pub fn Calendar.new(problem: Problem) -> Calendar {
  proved require problem.strands_nothing()

  claim identical(result.problem, problem)

  var last_open = List<Size?>(), latest: Size? = none
  var next_as_cheap = List<Size?>.filled(problem.horizon() + 1, none)

  // The periods that haven't met one as cheap yet, each with its cost. The dearest is last.
  var unmatched = List<(Size, Int)>()
  for period in 0..problem.horizon() + 1 {
    invariant last_open.size == period and is_last_date(problem, latest, period - 1)

    if visit_cost(problem, period) is some(cost) {
      latest = period
      while unmatched.last() is some((earlier, earlier_cost)) and cost <= earlier_cost {
        next_as_cheap[earlier] = period
        _ = unmatched.pop()
      }

      unmatched.push((period, cost))
    }

    last_open.push(latest)
  }

  Calendar { problem, last_open, next_as_cheap }
}

// Returns none for a blocked period.
pub fn visit_cost(problem: Problem, period: Size) -> Int? {
  proved require period <= problem.horizon()

  claim (result is not none) == problem.is_date(period)
  claim if result is some(cost) { cost == ceiling.fee(problem.periods, period) }

  if period == problem.horizon() { return 0 }
  if problem.periods[period] is :open(cost) { cost } else { none }
}

// In the search, an item that falls due in a blocked period is due in the last open one before it.
pub fn Calendar.first_due(self, item: Item) -> Size {
  proved require @problem.items.has(item)

  prove not rules.is_stranded(item, @problem.periods, @problem.first_due(item))
  @open_by(@problem.first_due(item))
}

pub fn Calendar.due_after_renewal(self, item: Item, period: Size) -> Size {
  proved require @problem.is_date(period)

  @open_by(@problem.due_after_renewal(item, period))
}

fn Calendar.open_by(self, period: Size) -> Size {
  proved require period <= @problem.horizon() and any date in 0..=period { @problem.is_date(date) }

  claim result <= period and @problem.is_date(result)
  claim every other in 0..=period {
    if @problem.is_date(other) { other <= result }
  }

  @last_open[period] else panic("only a problem that has a plan is searched")
}

// Whether a visit could be put off at no extra cost, given when the first item is due.
pub fn Calendar.can_put_off(self, period: Size, soonest_due: Int) -> Bool {
  proved require period <= @problem.horizon()

  @next_as_cheap[period] is some(later) and later <= soonest_due
}
