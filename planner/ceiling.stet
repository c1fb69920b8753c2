// Why costs that pass has_costs_that_fit can't overflow. Only proofs use this.
import ../renewals { Item, Period, Visit }
import ./rules

// What it costs to take off and renew every item.
pub spec fn all_work(items: [Item]) -> Int {
  items.sum(item => item.renewal_cost + item.removal_cost)
}

// The most that visits in these periods can cost.
pub spec fn most_in(items: [Item], periods: [Period]) -> Int {
  work = all_work(items)
  periods.sum(period => if period is :open(cost) { cost + work } else { 0 })
}

pub proof fn visit_fits(items: [Item], periods: [Period], period: Int) {
  require rules.has_costs_that_fit(items, periods) and rules.is_open(periods, period)

  claim periods[period] is :open(cost) and cost + all_work(items) <= Int.max_value()
}

pub proof fn work_fits(items: [Item], renewed: Set<Text>, removed: Set<Text>) {
  spec renewals = items.sum(item => if renewed.has(item.name) { item.renewal_cost } else { 0 })
  spec removals = items.sum(item => if removed.has(item.name) { item.removal_cost } else { 0 })

  claim renewals >= 0 and removals >= 0 and renewals + removals <= all_work(items)
  claim every at in 0..=items.size {
    0
      <= items[..at].sum(item => if renewed.has(item.name) { item.renewal_cost } else { 0 })
      <= renewals
  }

  claim every at in 0..=items.size {
    0
      <= items[..at].sum(item => if removed.has(item.name) { item.removal_cost } else { 0 })
      <= removals
  }
}

// Visits that are all before the end cost no more than the most for the periods before it.
pub proof fn visits_fit(items: [Item], periods: [Period], visits: [Visit], end: Int) {
  require 0 <= end <= periods.size and rules.is_in_order(visits)
  require every visit in visits { rules.has_right_price(items, periods, visit) }
  require if visits.last() is some(last) { last.period < end }
  decreases end

  claim visits.sum(visit => visit.cost) <= most_in(items, periods[..end])

  if visits.last() is some(last) {
    if last.period == end - 1 {
      work_fits(items, last.renewed, last.removed)
      visits_fit(items, periods, visits[..visits.size - 1], end - 1)
    } else {
      visits_fit(items, periods, visits, end - 1)
    }
  }
}
