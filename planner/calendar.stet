// What the search needs to know about dates. It counts the horizon as one more open period, whose
// visit is free, so that every plan ends there.
import ../renewals { Item }
import ./ceiling
import ./problem { Problem }

pub type Calendar {
  pub readonly problem: read Problem,
  // For each period, the last open one that isn't after it.
  last_open: List<Size?>,
  // For each open period, the next whose visit costs no more. The horizon has none.
  next_as_cheap: List<Size?>,
  // For each period, the first that isn't before it and that a cheapest plan could stop in.
  next_useful: List<Int>,
}
  claim @problem.strands_nothing()
  claim @last_open.size == @problem.horizon() + 1 and @next_as_cheap.size == @last_open.size
  claim @next_useful.size == @last_open.size
  claim every period, latest in @last_open { is_last_date(@problem, latest, period) }

// It's the last date that isn't after this period, or none if there's no such date.
spec fn is_last_date(problem: Problem, latest: Size?, period: Int) -> Bool {
  (if latest is some(date) { date <= period and problem.is_date(date) })
    and every other in 0..=period {
      if problem.is_date(other) { latest is some(date) and other <= date }
    }
}

pub fn Calendar.new(problem: Problem) -> Calendar {
  proved require problem.strands_nothing()

  claim identical(result.problem, problem)

  var last_open = List<Size?>(), latest: Size? = none
  var next_as_cheap = List<Size?>.filled(problem.horizon() + 1, none)
  var last_cheaper = List<Size?>.filled(problem.horizon() + 1, none)

  // The periods that haven't met one as cheap yet, each with its cost. The dearest is last.
  var unmatched = List<(Size, Int)>()
  for period in 0..problem.horizon() + 1 {
    invariant last_open.size == period and is_last_date(problem, latest, period - 1)

    if visit_cost(problem, period) is some(cost) {
      latest = period
      while unmatched.last() is some((earlier, earlier_cost)) and cost <= earlier_cost {
        next_as_cheap[earlier] = period
        _ = unmatched.pop()
      }

      if unmatched.last() is some((earlier, _)) { last_cheaper[period] = earlier }
      unmatched.push((period, cost))
    }

    last_open.push(latest)
  }

  Calendar { problem, last_open, next_as_cheap, next_useful: useful_dates(problem, last_cheaper) }
}

// A visit would save money by moving to the last cheaper period, so it's only useful where it is if
// that lets some item last until a later useful date that it would otherwise miss.
fn useful_dates(problem: Problem, last_cheaper: [Size?]) -> List<Int> {
  proved require last_cheaper.size == problem.horizon() + 1

  claim result.size == last_cheaper.size

  var next_useful = List.filled(last_cheaper.size, Int(problem.horizon()))
  for period in reverse 0..problem.horizon() {
    next_useful[period] = next_useful[period + 1]
    if problem.periods[period] is :blocked { continue }
    is_useful = last_cheaper[period] is not some(earlier) or problem.items.any(item => {
      missed = max(problem.due_after_renewal(item, earlier), period) + 1
      next_useful.get(missed) is some(date) and date <= problem.due_after_renewal(item, period)
    })

    if is_useful { next_useful[period] = period }
  }

  next_useful
}

// Returns none for a blocked period.
pub fn visit_cost(problem: Problem, period: Size) -> Int? {
  proved require period <= problem.horizon()

  claim (result is not none) == problem.is_date(period)
  claim if result is some(cost) { cost == ceiling.fee(problem.periods, period) }

  if period == problem.horizon() { return 0 }
  if problem.periods[period] is :open(cost) | :limited(cost, _) { cost } else { none }
}

// In the search, an item that falls due in a blocked period is due in the last open one before it.
fn Calendar.first_due(self, item: Item) -> Size {
  proved require @problem.items.has(item)

  // There is such a period, as the item isn't stranded.
  prove not @problem.is_blocked_out(item, @problem.first_due(item))
  @open_by(@problem.first_due(item))
}

pub fn Calendar.first_due_dates(self) -> List<Int> {
  @problem.items.map(item => Int(@first_due(item)))
}

pub fn Calendar.due_after_renewal(self, item: Item, period: Size) -> Size {
  proved require @problem.is_date(period)

  @open_by(@problem.due_after_renewal(item, period))
}

fn Calendar.open_by(self, period: Size) -> Size {
  proved require period <= @problem.horizon() and any date in 0..=period { @problem.is_date(date) }

  claim result <= period and @problem.is_date(result)
  claim every other in 0..=period {
    if @problem.is_date(other) { other <= result }
  }

  @last_open[period] else panic("only a problem that has a plan is searched")
}

// Whether a visit could be put off at no extra cost, given when the first item is due.
pub fn Calendar.can_put_off(self, period: Size, soonest_due: Int) -> Bool {
  proved require period <= @problem.horizon()

  @next_as_cheap[period] is some(later) and later <= soonest_due
}

// Whether any plan with a visit in this period could be made cheaper by bringing one forward.
pub fn Calendar.can_bring_forward(self, period: Size) -> Bool {
  proved require period <= @problem.horizon()

  @next_useful[period] != period
}
