// A crew comes every few months, and a call-out in any other month costs far more.
import random
import renewals { Cost, Item, NoPlan, Period, good_plan }
import ./calls { plan_by, searches }
import ./helpers { limited }
import ./model
import ./samples { Machine }

// Each month allows 8 hours, and the crew's cost 500.
fn months(horizon: Size, crew_every: Int, call_out: Cost) -> List<Period> {
  List.filled_by(
    horizon,
    at => Period.limited(if at % crew_every == 0 { 500 } else { call_out }, 8),
  )
}

const twelve_parts = List.filled_by(12, at => {
  Item { name: "part {at}", lifetime: 6 + at, renewal_cost: 100, renewal_time: 1 + at % 3 }
})

test "twelve parts need no call-out, whatever one costs" {
  set_time_limit(120s)
  periods = months(36, crew_every: 3, call_out: each(5_000, 50_000))
  plan = good_plan(twelve_parts, periods)
  expect model.fault(twelve_parts, periods, plan) is none
  expect plan.visits.all(visit => visit.period % 3 == 0) and plan.cost <= 10_000
}

test "nor do sixteen parts of different ages" {
  set_time_limit(120s)
  items = List.filled_by(16, at => Item {
    name: "part {at}",
    age: at % 4,
    lifetime: 8 + at,
    renewal_cost: 100,
    renewal_time: 1 + at % 2,
  })

  periods = months(60, crew_every: 4, call_out: 5_000)
  plan = good_plan(items, periods)
  expect model.fault(items, periods, plan) is none
  expect plan.visits.all(visit => visit.period % 4 == 0) and plan.cost <= 14_600
}

fn blocked_from(fee: Cost, periods: [Period]) -> List<Period> {
  periods.map(period => if period is :limited(cost, _) and cost >= fee {
    Period.blocked
  } else {
    period
  })
}

test "if no plan fits below the first jump in cost, the periods above the next are the dear ones" {
  set_time_limit(120s)
  var periods = months(36, crew_every: 3, call_out: 5_000)
  for month in [0, 12, 24] { periods[month] = :limited(200, 8) }
  expect good_plan(twelve_parts, blocked_from(500, periods)) fails NoPlan { .. }

  plan = good_plan(twelve_parts, periods)
  expect plan.visits.all(visit => visit.period % 3 == 0) and plan.cost == 8_900
  expect good_plan(twelve_parts, blocked_from(5_000, periods)).cost == 8_900
}

test "a dear period is used where it saves a renewal" {
  call = each(searches)
  items =
    ["belt", "seal"].map(name => Item { name, lifetime: 4, renewal_cost: 400, renewal_time: 2 })
  var periods = limited(500, List.filled(7, 2))
  periods[3] = :limited(1_000, 2)
  plan = plan_by(call, items, periods)
  expect plan.visits.map(visit => (visit.period, visit.renewed.size)) == [(3, 1), (4, 1)]
  expect plan.cost == 2_300
  expect plan_by(call, items, blocked_from(1_000, periods)).cost == 2_700
}

// Draws parts that the crew has only just enough time for, and blocks the other months. The crew's
// price varies, and its first month may be free. So may a part be booked for another month, which
// is then open at a high price.
fn crew_only(edit rng: random.Rng) -> Machine {
  crew_every = 2 + rng.below(3)
  var items = List<Item>(), work = 0.0
  for at in 0..10 + rng.below(6) {
    (lifetime, renewal_time) = (crew_every + 3 + at, 1 + rng.below(3))
    items.push(Item { name: "part {at}", lifetime, renewal_cost: 100, renewal_time })
    work += F64(renewal_time) / F64(lifetime / crew_every)
  }

  limit = work.ceil().to_int_clamped(3, 99)
  var periods = List.filled_by(36, at => {
    if at % crew_every == 0 { Period.limited(400 + rng.below(101), limit) } else { :blocked }
  })

  if rng.below(3) == 0 { periods[0] = :limited(0, limit) }
  if rng.below(3) == 0 {
    items[0].booked_period = 13
    periods[13] = :limited(9_000, limit)
  }

  Machine { items, periods }
}

test "offering dear periods never makes the good plan dearer, and they're used where they pay" {
  set_time_limit(120s)
  var rng = random.new(1), compared = 0, cheaper = 0
  for _ in 0..60 {
    Machine { items, periods } = crew_only(edit rng)
    prices = [[1_000, 1_000], [5_000, 6_000], [1_500, 50_000]][rng.below(3)]
    offered = periods.map(period => {
      if period is :blocked { Period.limited(prices[rng.below(2)], 8) } else { period }
    })

    for max_states in [1, 5] {
      ceiling = good_plan(items, periods, max_states).cost catch _ { continue }
      plan = good_plan(items, offered, max_states)
      expect model.fault(items, offered, plan) is none
      expect plan.cost <= ceiling
      compared += 1
      if plan.cost < ceiling
          and prices[0] == 1_000
          and plan.visits.any(visit => periods[visit.period] is :blocked) {
        cheaper += 1
      }
    }
  }

  expect compared >= 60 and cheaper > 0
}
