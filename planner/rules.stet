// What a plan has to be, in the terms that the user gave. Only claims use these definitions.
import ../renewals { Item, Overfull, Period, Plan, Visit }

pub spec fn is_sound_and_fits(items: [Item], periods: [Period], plan: Plan) -> Bool {
  is_sound(items, periods, plan) and all_fit(periods, plan.visits)
}

// The plan keeps every rule but the time limits.
pub spec fn is_sound(items: [Item], periods: [Period], plan: Plan) -> Bool {
  is_feasible(items, periods, plan.visits)
    and (every visit in plan.visits { has_right_work(items, visit) })
    and is_charged_once(items, periods, plan)
}

pub spec fn is_feasible(items: [Item], periods: [Period], visits: [Visit]) -> Bool {
  (every item in items { gets_through(item, visits, periods.size) })
    and every visit in visits { is_open(periods, visit.period) }
}

pub spec fn is_open(periods: [Period], period: Int) -> Bool {
  0 <= period < periods.size and periods[period] is not :blocked
}

// At the end of the period, the first item is within its lifetime, or else a newer one is.
pub spec fn is_within_lifetime(item: Item, visits: [Visit], period: Int) -> Bool {
  item.age + period + 1 <= item.lifetime or any visit in visits {
    visit.renewed.has(item.name) and 1 <= period + 1 - visit.period <= item.lifetime
  }
}

pub spec fn lasts(item: Item, visits: [Visit], horizon: Int) -> Bool {
  every period in 0..horizon { is_within_lifetime(item, visits, period) }
}

// A booking at or past the horizon doesn't count.
pub spec fn keeps_booking(item: Item, visits: [Visit], horizon: Int) -> Bool {
  if item.booked_period is some(booked) and booked < horizon {
    any visit in visits { visit.period == booked and visit.renewed.has(item.name) }
  }
}

pub spec fn gets_through(item: Item, visits: [Visit], horizon: Int) -> Bool {
  lasts(item, visits, horizon) and keeps_booking(item, visits, horizon)
}

pub spec fn has_right_work(items: [Item], visit: Visit) -> Bool {
  is_right_work(items, visit.renewed, visit.removed)
    and visit.time == time_of(items, visit.renewed, visit.removed)
}

pub spec fn time_of(items: [Item], renewed: Set<Text>, removed: Set<Text>) -> Int {
  items.sum(item => {
    (if renewed.has(item.name) { item.renewal_time } else { 0 })
      + if removed.has(item.name) { item.removal_time } else { 0 }
  })
}

pub spec fn is_right_work(items: [Item], renewed: Set<Text>, removed: Set<Text>) -> Bool {
  not renewed.is_empty()
    and (every name in renewed { is_known(items, name) })
    and (every name in removed { is_known(items, name) })
    and are_right_removals(items, renewed, removed)
    and is_nothing_needless(items, renewed, removed)
}

pub spec fn is_known(items: [Item], name: Text) -> Bool {
  any item in items { item.name == name }
}

// An item comes off exactly when it's renewed, or is in the way of another that comes off.
pub spec fn are_right_removals(items: [Item], renewed: Set<Text>, removed: Set<Text>) -> Bool {
  every item in items {
    removed.has(item.name)
      == (renewed.has(item.name) or any other in items {
        other.name != item.name and removed.has(other.name) and other.behind.has(item.name)
      })
  }
}

// There's no way to make these renewals that leaves on any of what the visit takes off. Without
// this, items that are behind each other in a circle could each be the excuse for the next.
pub spec fn is_nothing_needless(items: [Item], renewed: Set<Text>, removed: Set<Text>) -> Bool {
  every off: Set<Text> {
    if can_come_off(items, off) and every name in renewed { off.has(name) } {
      every name in removed { off.has(name) }
    }
  }
}

// None of these items is behind one that stays on.
pub spec fn can_come_off(items: [Item], off: Set<Text>) -> Bool {
  every item in items {
    if off.has(item.name) {
      every name in item.behind { off.has(name) }
    }
  }
}

// No period has two visits, each has the right price, and the total is just those prices.
pub spec fn is_charged_once(items: [Item], periods: [Period], plan: Plan) -> Bool {
  is_in_order(plan.visits)
    and (every visit in plan.visits { has_right_price(items, periods, visit) })
    and plan.cost == plan.visits.sum(visit => visit.cost)
}

pub spec fn is_in_order(visits: [Visit]) -> Bool {
  every at in 1..visits.size { visits[at - 1].period < visits[at].period }
}

pub spec fn has_right_price(items: [Item], periods: [Period], visit: Visit) -> Bool {
  visit.period < periods.size
    and periods[visit.period] is :open(visit_cost) | :limited(visit_cost, _)
    and visit.cost
      == visit_cost
        + items.sum(item => if visit.renewed.has(item.name) { item.renewal_cost } else { 0 })
        + items.sum(item => if visit.removed.has(item.name) { item.removal_cost } else { 0 })
}

pub spec fn all_fit(periods: [Period], visits: [Visit]) -> Bool {
  every visit in visits {
    visit.period < periods.size
      and if periods[visit.period] is :limited(_, limit) { visit.time <= limit }
  }
}

pub spec fn has_limits(periods: [Period]) -> Bool {
  any period in periods { period is :limited(_, _) }
}

// The period is open, and long enough to renew this item if nothing else is renewed.
pub spec fn is_open_for(items: [Item], item: Item, periods: [Period], period: Int) -> Bool {
  is_open(periods, period)
    and if periods[period] is :limited(_, limit) {
      any renewed: Set<Text> {
        renewed.has(item.name)
          and any removed: Set<Text> { can_be_done_in(items, renewed, removed, limit) }
      }
    }
}

// Enough comes off for these renewals, and the work takes no longer than the limit.
pub spec fn can_be_done_in(
  items: [Item],
  renewed: Set<Text>,
  removed: Set<Text>,
  limit: Int,
) -> Bool {
  is_enough_off(items, renewed, removed) and time_of(items, renewed, removed) <= limit
}

pub spec fn is_enough_off(items: [Item], renewed: Set<Text>, removed: Set<Text>) -> Bool {
  can_come_off(items, removed) and every name in renewed { removed.has(name) }
}

// A plan only takes another's place if it saves something.
pub spec fn is_same_or_cheaper(plan: Plan, other: Plan) -> Bool {
  identical(plan, other) or plan.cost < other.cost
}

// The item is too old to run in this period, and so would be one from any period that's open for
// it.
pub spec fn is_stranded(items: [Item], item: Item, periods: [Period], period: Int) -> Bool {
  0 <= period < periods.size
    and item.age + period + 1 > item.lifetime
    and every earlier in 0..=period {
      if period + 1 - earlier <= item.lifetime { not is_open_for(items, item, periods, earlier) }
    }
}

// Each renewal is booked, or couldn't wait.
pub spec fn renews_at_last_moments(items: [Item], periods: [Period], visits: [Visit]) -> Bool {
  every at, visit in visits {
    every item in items {
      if visit.renewed.has(item.name) and item.booked_period != visit.period {
        is_last_moment(items, item, periods, visits[..at], visit.period)
      }
    }
  }
}

// With only the earlier visits, the item would pass its lifetime before the next period that's open
// for it.
pub spec fn is_last_moment(
  items: [Item],
  item: Item,
  periods: [Period],
  earlier: [Visit],
  now: Int,
) -> Bool {
  is_open_for(items, item, periods, now) and any period in now..periods.size {
    not is_within_lifetime(item, earlier, period)
      and every later in now + 1..=period { not is_open_for(items, item, periods, later) }
  }
}

// The error describes the first visit of a last-moment plan that doesn't fit.
pub spec fn is_overfull_at_last_moments(items: [Item], periods: [Period], error: Overfull) -> Bool {
  any plan: Plan {
    is_sound(items, periods, plan)
      and renews_at_last_moments(items, periods, plan.visits)
      and is_first_overfull(periods, plan.visits, error)
  }
}

pub spec fn is_first_overfull(periods: [Period], visits: [Visit], error: Overfull) -> Bool {
  error.period < periods.size
    and periods[error.period] is :limited(_, limit)
    and limit == error.time_limit < error.time_needed
    and any at, visit in visits {
      visit.period == error.period
        and visit.time == error.time_needed
        and all_fit(periods, visits[..at])
    }
}

// Each booking before the horizon is for a period that's open for its item.
pub spec fn are_bookings_open(items: [Item], periods: [Period]) -> Bool {
  every item in items {
    if item.booked_period is some(booked) and booked < periods.size {
      is_open_for(items, item, periods, booked)
    }
  }
}

// The named item is booked for this period, which isn't open for it.
pub spec fn is_blocked_booking(items: [Item], periods: [Period], name: Text, period: Int) -> Bool {
  period < periods.size and any item in items {
    item.name == name
      and item.booked_period == period
      and not is_open_for(items, item, periods, period)
  }
}

// The input is good, no booking is blocked, and no item is stranded.
pub spec fn can_each_get_through(items: [Item], periods: [Period]) -> Bool {
  is_well_formed(items, periods) and are_bookings_open(items, periods) and every item in items {
    every period in 0..periods.size { not is_stranded(items, item, periods, period) }
  }
}

// Any visits that would work count, so a stricter is_sound can never excuse a refusal.
pub spec fn can_be_planned(items: [Item], periods: [Period]) -> Bool {
  is_well_formed(items, periods) and any visits: List<Visit> { would_work(items, periods, visits) }
}

// A period with a limit has at most one of these visits, and time for its work.
pub spec fn would_work(items: [Item], periods: [Period], visits: [Visit]) -> Bool {
  is_feasible(items, periods, visits) and every visit in visits {
    if periods[visit.period] is :limited(_, limit) {
      can_be_done_in(items, visit.renewed, visit.removed, limit) and every other in visits {
        if other.period == visit.period { identical(other, visit) }
      }
    }
  }
}

// There's a plan for the periods before this one, and none that gets through it too.
pub spec fn is_first_impassable(items: [Item], periods: [Period], period: Int) -> Bool {
  0 <= period < periods.size
    and can_be_planned(items, periods[..period])
    and not can_be_planned(items, periods[..period + 1])
}

// The input is good, and this is the first period in which the named item is stranded.
pub spec fn is_dead_end(items: [Item], periods: [Period], name: Text, period: Int) -> Bool {
  is_well_formed(items, periods) and any item in items {
    item.name == name
      and is_stranded(items, item, periods, period)
      and every earlier in 0..period { not is_stranded(items, item, periods, earlier) }
  }
}

pub spec fn is_name_of_two(items: [Item], name: Text) -> Bool {
  any at in 0..items.size {
    items[at].name == name and any earlier in 0..at { items[earlier].name == name }
  }
}

pub spec fn is_unknown_obstacle(items: [Item], name: Text, obstacle: Text) -> Bool {
  (any item in items { item.name == name and item.behind.has(obstacle) })
    and every item in items { item.name != obstacle }
}

pub spec fn is_well_formed(items: [Item], periods: [Period]) -> Bool {
  has_unique_names(items)
    and has_known_obstacles(items)
    and has_costs_that_fit(items, periods)
    and has_times_that_add_up(items)
}

pub spec fn has_known_obstacles(items: [Item]) -> Bool {
  every item in items {
    every name in item.behind { is_known(items, name) }
  }
}

pub spec fn has_costs_that_fit(items: [Item], periods: [Period]) -> Bool {
  work = items.sum(item => item.renewal_cost + item.removal_cost)
  work <= Int.max_value()
    and periods.sum(period => if period is :open(cost) | :limited(cost, _) {
      cost + work
    } else {
      0
    }) <= Int.max_value()
}

pub spec fn has_times_that_add_up(items: [Item]) -> Bool { all_time(items) <= Int.max_value() }

pub spec fn all_time(items: [Item]) -> Int {
  items.sum(item => item.renewal_time + item.removal_time)
}

pub spec fn has_unique_names(items: [Item]) -> Bool {
  every at in 0..items.size {
    every earlier in 0..at { items[earlier].name != items[at].name }
  }
}
