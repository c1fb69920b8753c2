// Ten years of days, whose visit costs change a little from each to the next. A search that tries
// every pair of days runs out of time here.
import renewals { Item, Period, cheapest_plan, good_plan }
import ./helpers { outline }

const days = 3650

test "one item is planned at once, though a visit costs more every day" {
  certificate = Item { name: "certificate", lifetime: 1095, renewal_cost: 150 }
  periods = List.filled_by(days, day => Period.open(600 + day))
  plan = cheapest_plan([certificate], periods)
  expect outline(plan) == "365: certificate; 1460: certificate; 2555: certificate"
}

const belt_and_hose = ["belt", "hose"].map(name => {
  Item { name, lifetime: 1095, renewal_cost: 150, renewal_time: 5 }
})

test "two items that can't share a day are planned at once" {
  plan = cheapest_plan(belt_and_hose, List.filled(days, Period.limited(600, 8)))
  expect plan.visits.size == 6 and plan.cost == 4500
}

// Every pair of dates is then a state of its own, which is too many for cheapest_plan.
test "a good plan for them is still the cheapest, though a visit costs more every day" {
  plan = good_plan(belt_and_hose, List.filled_by(days, day => Period.limited(600 + day, 8)))
  expect plan.visits.map(visit => visit.period) == [365, 366, 1460, 1461, 2555, 2556]
}
