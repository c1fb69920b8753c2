// Plans long calendars whose visit costs follow the seasons or keep rising, against a real clock.
import renewals { Item, Period }
import ../tests/samples { rising_hours }
import ./timing { Deadline, a_few_seconds, plan_within }

pub data TooDear { name: Text, cost: Int }

fn expect_good_plan(name: Str, items: [Item], periods: [Period], at_most: Int) {
  cost = plan_within(name, a_few_seconds, :good, items, periods).cost
  if cost > at_most { fail TooDear { name, cost } }
}

fn plan_seasonal_days() {
  items = List.filled_by(12, at => Item {
    name: "{at}",
    age: 30 * at,
    lifetime: 400 + 90 * at,
    renewal_cost: 100,
    removal_cost: 50,
    behind: if at > 0 { ["{(at - 1) / 2}"] } else { [] },
  })

  days = List.filled_by(3650, day => Period.open(500 + (day % 365 - 182).abs()))
  expect_good_plan("12 nested items and 3,650 seasonal days", items, days, at_most: 14_804)
}

pub fn six_parts(booked_period: Int?) -> List<Item> {
  [
    Item { name: "a", lifetime: 15_910, age: 926, renewal_cost: 100 },
    Item { name: "b", lifetime: 14_058, age: 13_254, renewal_cost: 100 },
    Item { name: "c", lifetime: 11_927, age: 3476, renewal_cost: 100 },
    Item { name: "d", lifetime: 9056, age: 6447, renewal_cost: 100 },
    Item { name: "e", lifetime: 10_915, age: 7288, renewal_cost: 100, booked_period },
    Item { name: "f", lifetime: 7964, age: 3808, renewal_cost: 100 },
  ]
}

pub fn expect_cheapest(
  name: Str,
  deadline: Deadline,
  items: [Item],
  periods: [Period],
  lowest: Int,
) {
  cost = plan_within("the cheapest for {name}", deadline, :cheapest, items, periods).cost
  if cost != lowest { fail TooDear { name, cost } }
}

fn plan_rising_hours() {
  hours = rising_hours()
  expect_good_plan("6 items with no booking", six_parts(none), hours, at_most: 1_544_284)
  expect_cheapest("6 items with no booking", a_few_seconds, six_parts(none), hours, 1_544_284)
  expect_good_plan("6 items with one booked", six_parts(76_179), hours, at_most: 1_689_500)

  all_booked = [
    Item { name: "a", lifetime: 5898, age: 4854, renewal_cost: 100, booked_period: 71_333 },
    Item { name: "b", lifetime: 9766, age: 9516, renewal_cost: 100, booked_period: 79_157 },
    Item { name: "c", lifetime: 6249, age: 4512, renewal_cost: 100, booked_period: 76_133 },
    Item { name: "d", lifetime: 8506, age: 2467, renewal_cost: 100, booked_period: 1725 },
    Item { name: "e", lifetime: 8388, age: 248, renewal_cost: 100, booked_period: 61_503 },
  ]

  expect_good_plan("5 items that are all booked", all_booked, hours, at_most: 2_535_128)
}

fn main() {
  plan_rising_hours()
  plan_seasonal_days()
}
