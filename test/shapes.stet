// good_plan has to come back in seconds with a useful plan, whatever shape the visits' costs have.
import random
import renewals { Item, Period, last_moment_plan }
import ./timing { a_few_seconds, plan_within }

data LittleSaving { name: Text }
data DearVisit { name: Text }

type Shape = seasonal | rising | uneven | cheap_each_quarter

fn fee(shape: Shape, period: Int, year: Int, edit rng: random.Rng) -> Int {
  season = (period % year - year / 2).abs()
  match shape {
    :seasonal => 10 * year + season
    :rising => 10 * year + period
    :uneven => 10 * year + rng.below(year)
    :cheap_each_quarter => if period % (year / 4) == 0 { year } else { 10 * year + season }
  }
}

// They last one to three years. Most are behind another, and some may be booked.
fn items_of(count: Size, year: Int, has_bookings: Bool, edit rng: random.Rng) -> List<Item> {
  var items = List<Item>()
  for at in 0..count {
    items.push(Item {
      name: "{at}",
      age: rng.below(year / 2),
      lifetime: year + rng.below(2 * year),
      renewal_cost: 100,
      removal_cost: 50,
      behind: if at > 0 and rng.below(4) > 0 { ["{rng.below(at)}"] } else { [] },
      booked_period: if has_bookings and rng.below(2) == 0 { rng.below(10 * year) } else { none },
    })
  }

  items
}

fn main() {
  var rng = random.new(1)
  for shape in Shape.all {
    for (count, year) in [(40, 365), (6, 8760)] {
      name = "{count} items and {10 * year} periods, {shape.name}"
      items = items_of(count, year, has_bookings: shape != :cheap_each_quarter, edit rng)
      var periods = List<Period>()
      for period in 0..10 * year { periods.push(:open(fee(shape, period, year, edit rng))) }

      plan = plan_within(name, a_few_seconds, :good, items, periods)
      if plan.cost > last_moment_plan(items, periods).cost * 3 / 4 { fail LittleSaving { name } }
      if shape == :cheap_each_quarter and plan.visits.any(visit => visit.period % (year / 4) != 0) {
        fail DearVisit { name }
      }
    }
  }
}
