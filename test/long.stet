// Plans long calendars whose visit costs follow the seasons or keep rising, against a real clock.
import renewals { Item, Period }
import ../tests/samples { rising_hours }
import ./timing { Deadline, a_few_seconds, plan_within }

pub data TooDear { name: Text, cost: Int }

fn expect_good_plan(name: Str, items: [Item], periods: [Period], at_most: Int) {
  cost = plan_within(name, a_few_seconds, :good, items, periods).cost
  if cost > at_most { fail TooDear { name, cost } }
}

fn plan_seasonal_days() {
  items = List.filled_by(12, at => Item {
    name: "{at}",
    age: 30 * at,
    lifetime: 400 + 90 * at,
    renewal_cost: 100,
    removal_cost: 50,
    behind: if at > 0 { ["{(at - 1) / 2}"] } else { [] },
  })

  days = List.filled_by(3650, day => Period.open(500 + (day % 365 - 182).abs()))
  expect_good_plan("12 nested items and 3,650 seasonal days", items, days, at_most: 14_804)
}

fn part(lifetime: Int, age: Int, booked_period: Int? = none) -> Item {
  Item { name: "{lifetime}", lifetime, age, renewal_cost: 100, booked_period }
}

pub fn six_parts(booked_period: Int?) -> List<Item> {
  [
    part(15_910, 926),
    part(14_058, 13_254),
    part(11_927, 3476),
    part(9056, 6447),
    part(10_915, 7288, booked_period),
    part(7964, 3808),
  ]
}

pub fn expect_cheapest(
  name: Str,
  deadline: Deadline,
  items: [Item],
  periods: [Period],
  lowest: Int,
) {
  cost = plan_within("the cheapest for {name}", deadline, :cheapest, items, periods).cost
  if cost != lowest { fail TooDear { name, cost } }
}

fn plan_rising_hours() {
  hours = rising_hours()
  expect_good_plan("6 items with no booking", six_parts(none), hours, at_most: 1_544_284)
  expect_cheapest("6 items with no booking", a_few_seconds, six_parts(none), hours, 1_544_284)
  expect_good_plan("6 items with one booked", six_parts(76_179), hours, at_most: 1_689_500)

  all_booked = [
    part(5898, 4854, 71_333),
    part(9766, 9516, 79_157),
    part(6249, 4512, 76_133),
    part(8506, 2467, 1725),
    part(8388, 248, 61_503),
  ]

  expect_good_plan("5 items that are all booked", all_booked, hours, at_most: 2_535_128)
}

fn main() {
  plan_rising_hours()
  plan_seasonal_days()
}
