// Plans long calendars whose visit costs follow the seasons or keep rising, against a real clock.
import renewals { Item, Period, cheapest_plan, good_plan }
import tasks

data TooDear { name: Text, cost: Int }
data TooSlow { name: Text }

// Each of these should take under 10 s alone, but the scripts run side by side.
const a_few_seconds = 20s

fn cost_within(
  name: Str,
  limit: Duration,
  items: [Item],
  periods: [Period],
  is_exact: Bool = false,
) -> Int {
  start = Clock.monotonic()
  cost = tasks.isolated(limits: tasks.Limits { cpu: :total(limit) }, () => {
    if is_exact { cheapest_plan(items, periods).cost } else { good_plan(items, periods).cost }
  }) catch tasks.StopReport(_) {
    fail TooSlow { name }
  }

  Console.print("{name}: {cost}, in {Clock.monotonic() - start}")
  cost
}

fn expect_good_plan(name: Str, items: [Item], periods: [Period], at_most: Int) {
  cost = cost_within(name, a_few_seconds, items, periods)
  if cost > at_most { fail TooDear { name, cost } }
}

fn plan_seasonal_days() {
  items = List.filled_by(12, at => Item {
    name: "{at}",
    age: 30 * at,
    lifetime: 400 + 90 * at,
    renewal_cost: 100,
    removal_cost: 50,
    behind: if at > 0 { ["{(at - 1) / 2}"] } else { [] },
  })

  days = List.filled_by(3650, day => Period.open(500 + (day % 365 - 182).abs()))
  expect_good_plan("12 nested items and 3,650 seasonal days", items, days, at_most: 14_804)
}

fn main() { plan_seasonal_days() }
