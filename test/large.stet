// Plans problems that are too large for the other tests. Every plan is proved to keep the rules,
// so what's left to see here is that each one finishes, and saves money.
import random
import renewals { Item, Period, Plan, cheapest_plan, good_plan, last_moment_plan }

data NoSaving { name: Text }

// Lifetimes start at shortest, and run to about eight times that. One item in three is behind
// another.
fn items_of(count: Size, shortest: Int) -> List<Item> {
  var rng = random.new(1), items = List<Item>()
  for at in 0..count {
    lifetime = shortest + rng.below(7 * shortest)
    var behind = List<Text>()
    if at % 3 == 2 { behind.push("item {rng.below(at)}") }
    items.push(Item {
      name: "item {at}",
      age: rng.below(lifetime),
      lifetime,
      renewal_cost: 20 + rng.below(200),
      removal_cost: 5 + rng.below(60),
      behind,
    })
  }

  items
}

fn periods_of(horizon: Size) -> List<Period> {
  var rng = random.new(2), periods = List<Period>()
  for period in 0..horizon {
    periods.push(if period % 7 == 6 { :blocked } else { :open(600 + rng.below(300)) })
  }

  periods
}

fn run(name: Str, items: [Item], periods: [Period], is_exact: Bool = false) {
  start = Clock.monotonic()
  plan = if is_exact { cheapest_plan(items, periods) } else { good_plan(items, periods) }
  ceiling = last_moment_plan(items, periods).cost
  Console.print("{name}: {plan.cost} against {ceiling}, in {Clock.monotonic() - start}")
  if plan.cost >= ceiling { fail NoSaving { name } }
}

fn main() {
  run("the cheapest for 12 items and 60 months", items_of(12, 4), periods_of(60), is_exact: true)
  run("40 items and 260 weeks", items_of(40, 12), periods_of(260))
  run("12 items and 3,650 days", items_of(12, 60), periods_of(3650))
  run("200 items and 120 months", items_of(200, 6), periods_of(120))

  rising = List.filled_by(87_600, hour => Period.open(100_000 + hour))
  run(
    "the cheapest for 3 items and 87,600 ever dearer hours",
    items_of(3, 8760),
    rising,
    is_exact: true,
  )

  // The search keeps a chain of every visit, which mustn't overflow the stack when it's dropped.
  run("2 items and 300,000 periods", items_of(2, 2), periods_of(300_000))
}
