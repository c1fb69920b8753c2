// Periods that have a time limit which is too short for every item. Periods are months.
import renewals { Item, Period, cheapest_plan, good_plan }
import ./helpers { outline }

test "months that are closed by a time limit don't lose the cheapest plan" {
  set_time_limit(120s)
  limit = each(0, 1)
  items = List.filled_by(12, at => Item {
    name: "part {at}",
    age: at % 5,
    lifetime: 6 + 2 * at,
    renewal_cost: 100,
    renewal_time: limit + 1 + at % 3,
  })

  periods =
    List.filled_by(60, at => if at % 12 is 6 | 7 { Period.limited(500, limit) } else { :open(500) })
  expect cheapest_plan(items, periods).cost == 10_500
}

test "work that takes no time still fits a limit of 0" {
  items = [
    Item { name: "certificate", lifetime: 2, renewal_cost: 10 },
    Item { name: "belt", lifetime: 4, renewal_cost: 10, renewal_time: 1 },
  ]

  periods = List.filled_by(6, at => if at is 1..=3 { Period.limited(500, 0) } else { :open(500) })
  for plan in [cheapest_plan(items, periods), good_plan(items, periods)] {
    expect outline(plan) == "2: certificate; 4: certificate belt" and plan.cost == 1030
  }
}
