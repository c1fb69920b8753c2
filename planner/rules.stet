// What a plan has to be, in the terms that the user gave. Only claims use these definitions.
import /renewals { Item, Period, Plan, Visit }

pub spec fn is_sound(items: [Item], periods: [Period], plan: Plan) -> Bool {
  (every item in items { lasts(item, plan.visits, periods.size) })
    and (every visit in plan.visits { is_open(periods, visit.period) })
    and (every visit in plan.visits { has_right_removals(items, visit) })
    and is_charged_once(items, periods, plan)
}

pub spec fn is_open(periods: [Period], period: Int) -> Bool {
  0 <= period < periods.size and periods[period] is :open(_)
}

// At the end of the period, the first item is within its lifetime, or else a newer one is.
pub spec fn is_within_lifetime(item: Item, visits: [Visit], period: Int) -> Bool {
  item.age + period + 1 <= item.lifetime or any visit in visits {
    visit.renewed.has(item.name) and 1 <= period + 1 - visit.period <= item.lifetime
  }
}

pub spec fn lasts(item: Item, visits: [Visit], horizon: Int) -> Bool {
  every period in 0..horizon { is_within_lifetime(item, visits, period) }
}

// An item comes off exactly when it's renewed, or is in the way of another that comes off.
pub spec fn has_right_removals(items: [Item], visit: Visit) -> Bool {
  every item in items {
    visit.removed.has(item.name)
      == (visit.renewed.has(item.name) or any other in items {
        other.name != item.name and visit.removed.has(other.name) and other.behind.has(item.name)
      })
  }
}

// No period has two visits, each has the right price, and the total is just those prices.
pub spec fn is_charged_once(items: [Item], periods: [Period], plan: Plan) -> Bool {
  is_in_order(plan.visits)
    and (every visit in plan.visits { has_right_price(items, periods, visit) })
    and plan.cost == plan.visits.sum(visit => visit.cost)
}

pub spec fn is_in_order(visits: [Visit]) -> Bool {
  every at in 1..visits.size { visits[at - 1].period < visits[at].period }
}

pub spec fn has_right_price(items: [Item], periods: [Period], visit: Visit) -> Bool {
  visit.period < periods.size
    and periods[visit.period] is :open(visit_cost)
    and visit.cost
      == visit_cost
        + items.sum(item => if visit.renewed.has(item.name) { item.renewal_cost } else { 0 })
        + items.sum(item => if visit.removed.has(item.name) { item.removal_cost } else { 0 })
}
