// A crew comes every few months, and a call-out in any other month costs far more.
import renewals { Cost, Item, Period, good_plan }
import ./model

// Each month allows 8 hours, and the crew's cost 500.
fn months(horizon: Size, crew_every: Int, call_out: Cost) -> List<Period> {
  List.filled_by(
    horizon,
    at => Period.limited(if at % crew_every == 0 { 500 } else { call_out }, 8),
  )
}

test "twelve parts need no call-out, whatever one costs" {
  set_time_limit(120s)
  items = List.filled_by(12, at => {
    Item { name: "part {at}", lifetime: 6 + at, renewal_cost: 100, renewal_time: 1 + at % 3 }
  })

  periods = months(36, crew_every: 3, call_out: each(5_000, 50_000))
  plan = good_plan(items, periods)
  expect model.fault(items, periods, plan) is none
  expect plan.visits.all(visit => visit.period % 3 == 0) and plan.cost <= 10_000
}

test "nor do sixteen parts of different ages" {
  set_time_limit(120s)
  items = List.filled_by(16, at => Item {
    name: "part {at}",
    age: at % 4,
    lifetime: 8 + at,
    renewal_cost: 100,
    renewal_time: 1 + at % 2,
  })

  periods = months(60, crew_every: 4, call_out: 5_000)
  plan = good_plan(items, periods)
  expect model.fault(items, periods, plan) is none
  expect plan.visits.all(visit => visit.period % 4 == 0) and plan.cost <= 14_600
}
