// Why costs that pass has_costs_that_fit can't overflow. Only proofs use this.
import ../renewals { Item, Period, Visit }
import ./rules

// What it costs to take off and renew every item.
pub spec fn all_work(items: [Item]) -> Int {
  items.sum(item => item.renewal_cost + item.removal_cost)
}

// The most that visits in these periods can cost.
pub spec fn most_in(items: [Item], periods: [Period]) -> Int {
  work = all_work(items)
  periods.sum(period => if period is :open(cost) | :limited(cost, _) { cost + work } else { 0 })
}

pub proof fn visit_fits(items: [Item], periods: [Period], period: Int) {
  require rules.has_costs_that_fit(items, periods) and rules.is_open(periods, period)

  claim periods[period] is :open(cost) | :limited(cost, _)
    and cost + all_work(items) <= Int.max_value()
}

pub proof fn work_fits(items: [Item], renewed: Set<Text>, removed: Set<Text>) {
  spec renewals = items.sum(item => if renewed.has(item.name) { item.renewal_cost } else { 0 })
  spec removals = items.sum(item => if removed.has(item.name) { item.removal_cost } else { 0 })

  claim renewals >= 0 and removals >= 0 and renewals + removals <= all_work(items)
  claim every at in 0..=items.size {
    0
      <= items[..at].sum(item => if renewed.has(item.name) { item.renewal_cost } else { 0 })
      <= renewals
  }

  claim every at in 0..=items.size {
    0
      <= items[..at].sum(item => if removed.has(item.name) { item.removal_cost } else { 0 })
      <= removals
  }
}

// Visits that are all before the end cost no more than the most for the periods before it.
pub proof fn visits_fit(items: [Item], periods: [Period], visits: [Visit], end: Int) {
  require 0 <= end <= periods.size and rules.is_in_order(visits)
  require every visit in visits { rules.has_right_price(items, periods, visit) }
  require if visits.last() is some(last) { last.period < end }
  decreases end

  claim visits.sum(visit => visit.cost) <= most_in(items, periods[..end])

  if visits.last() is some(last) {
    if last.period == end - 1 {
      visits_fit(items, periods, visits[..visits.size - 1], end - 1)
    } else {
      visits_fit(items, periods, visits, end - 1)
    }
  }
}

// What a visit in this period costs by itself. It's 0 if there can't be one.
pub spec fn fee(periods: [Period], period: Int) -> Int {
  claim result >= 0

  if 0 <= period < periods.size and periods[period] is :open(cost) | :limited(cost, _) {
    cost
  } else {
    0
  }
}

pub spec fn fees_from(periods: [Period], start: Int) -> Int {
  decreases periods.size - start
  claim result >= 0

  if start >= periods.size { 0 } else { fee(periods, start) + fees_from(periods, start + 1) }
}

pub spec fn open_periods_from(periods: [Period], start: Int) -> Int {
  decreases periods.size - start
  claim 0 <= result <= max(periods.size - start, 0)

  if start >= periods.size { return 0 }
  open_periods_from(periods, start + 1) + if rules.is_open(periods, start) { 1 } else { 0 }
}

// The most that a plan can still spend, once it has paid the fee for a visit in this period.
pub spec fn most_left(items: [Item], periods: [Period], period: Int) -> Int {
  fees_from(periods, period + 1) + all_work(items) * open_periods_from(periods, period)
}

pub proof fn less_is_left(periods: [Period], early: Int, late: Int) {
  require early <= late
  decreases late - early

  claim fees_from(periods, late) <= fees_from(periods, early)
  claim open_periods_from(periods, late) <= open_periods_from(periods, early)

  if early < late { less_is_left(periods, early + 1, late) }
}

proof fn most_from(items: [Item], periods: [Period], start: Int) {
  require 0 <= start <= periods.size
  decreases periods.size - start

  claim most_in(items, periods[start..])
    == fees_from(periods, start) + all_work(items) * open_periods_from(periods, start)

  if start < periods.size { most_from(items, periods, start + 1) }
}

pub proof fn first_visit_fits(items: [Item], periods: [Period], period: Int) {
  require rules.has_costs_that_fit(items, periods) and 0 <= period <= periods.size

  claim fees_from(periods, period)
    <= fee(periods, period) + most_left(items, periods, period)
    <= Int.max_value()

  most_from(items, periods, period)
  prove most_in(items, periods[..period]) >= 0
}

pub proof fn one_item_fits(items: [Item], at: Int) {
  require 0 <= at < items.size

  claim items[at].renewal_cost + items.sum(item => item.removal_cost) <= all_work(items)
  claim items[at].renewal_cost + items[at].removal_cost <= all_work(items)
}

// What's left after one visit covers all its work, the fee for the next, and what's left after
// that.
pub proof fn next_visit_fits(items: [Item], periods: [Period], period: Int, next: Int) {
  require rules.is_open(periods, period) and period < next

  claim most_left(items, periods, next) >= 0
  claim all_work(items) + fee(periods, next) + most_left(items, periods, next)
    <= most_left(items, periods, period)
}
