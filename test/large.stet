// Plans problems that are too large for the other tests. Every plan is proved to keep the rules,
// so what's left to see here is that each one finishes, and saves money.
import random
import renewals { Item, NotEnoughTime, Period, good_plan, last_moment_plan }
import ../tests/calls { Call }
import ../tests/samples { certificates, five_years, rising_hours, twenty_parts, with_time_limit }
import ./timing { finish_within, plan_within }

data NoSaving { name: Text }
data NoShortage { name: Text }

// Lifetimes start at shortest, and run to about eight times that. One item in three is behind
// another.
fn items_of(count: Size, shortest: Int) -> List<Item> {
  var rng = random.new(1), items = List<Item>()
  for at in 0..count {
    lifetime = shortest + rng.below(7 * shortest)
    var behind = List<Text>()
    if at % 3 == 2 { behind.push("item {rng.below(at)}") }
    items.push(Item {
      name: "item {at}",
      age: rng.below(lifetime),
      lifetime,
      renewal_cost: 20 + rng.below(200),
      removal_cost: 5 + rng.below(60),
      behind,
    })
  }

  items
}

fn periods_of(horizon: Size) -> List<Period> {
  var rng = random.new(2), periods = List<Period>()
  for period in 0..horizon {
    periods.push(if period % 7 == 6 { :blocked } else { :open(600 + rng.below(300)) })
  }

  periods
}

fn run(name: Str, items: [Item], periods: [Period], call: Call = :good) {
  plan = plan_within(name, :unlimited, call, items, periods)
  if plan.cost >= last_moment_plan(items, periods).cost { fail NoSaving { name } }
}

// Each renewal takes 1 to 6 hours and each removal up to 2, and no item is due at once.
fn timed(items: [Item]) -> List<Item> {
  var rng = random.new(3)
  items.map(item => Item {
    ..item,
    age: min(item.age, item.lifetime - 3),
    renewal_time: 1 + rng.below(6),
    removal_time: rng.below(3),
  })
}

// The last-moment plan seldom fits, so the saving is on the plan for the lowest limit on states.
fn run_timed(name: Str, items: [Item], periods: [Period], limit: Int, call: Call = :good) {
  (work, calendar) = (timed(items), with_time_limit(periods, limit))
  plan = plan_within("{name}, in visits of {limit}", :unlimited, call, work, calendar)
  if plan.cost >= good_plan(work, calendar, 1).cost { fail NoSaving { name } }
}

fn run_short_of_time(name: Str, items: [Item], periods: [Period], limit: Int) {
  _ = good_plan(timed(items), with_time_limit(periods, limit)) catch NotEnoughTime(error) {
    Console.print("{name}, in visits of {limit}: {error}")
    return
  }

  fail NoShortage { name }
}

// tests/levelling.tests checks these two plans, but has no real clock to time them by.
fn run_within_ten_seconds() {
  _ = finish_within("thirty certificates and twenty parts", :real(10s), () => {
    (
      good_plan(certificates, List.filled(60, Period.limited(500, 8))),
      good_plan(twenty_parts, five_years(:limited(1500, 24))),
    )
  })
}

fn main() {
  run("the cheapest for 12 items and 60 months", items_of(12, 4), periods_of(60), :cheapest)
  run("40 items and 260 weeks", items_of(40, 12), periods_of(260))
  run("12 items and 3,650 days", items_of(12, 60), periods_of(3650))
  run("200 items and 120 months", items_of(200, 6), periods_of(120))

  rising = rising_hours()
  run("the cheapest for 3 items and 87,600 ever dearer hours", items_of(3, 8760), rising, :cheapest)

  // The search keeps a chain of every visit, which mustn't overflow the stack when it's dropped.
  run("2 items and 300,000 periods", items_of(2, 2), periods_of(300_000))

  run_within_ten_seconds()
  run_timed("the cheapest for 5 items and 60 months", items_of(5, 4), periods_of(60), 10, :cheapest)
  run_timed("40 items and 260 weeks", items_of(40, 12), periods_of(260), 24)
  run_timed("12 items and 3,650 days", items_of(12, 60), periods_of(3650), 16)
  run_timed("200 items and 120 months", items_of(200, 6), periods_of(120), 100)
  run_timed("2,000 items and 120 months", items_of(2000, 6), periods_of(120), 1000)
  run_timed("2 items and 300,000 periods", items_of(2, 2), periods_of(300_000), 10)
  run_short_of_time("200 items and 120 months", items_of(200, 6), periods_of(120), 20)
}
