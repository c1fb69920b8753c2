// Ten years of days, whose visit costs change a little from each to the next. A search that tries
// every pair of days runs out of time here.
import renewals { Item, Period, cheapest_plan }
import ./helpers { outline }

const days = 3650

test "one item is planned at once, though a visit costs more every day" {
  certificate = Item { name: "certificate", lifetime: 1095, renewal_cost: 150 }
  periods = List.filled_by(days, day => Period.open(600 + day))
  plan = cheapest_plan([certificate], periods)
  expect outline(plan) == "365: certificate; 1460: certificate; 2555: certificate"
}
