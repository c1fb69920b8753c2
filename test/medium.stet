// Tests cheapest_plan on problems that are too large to try everything on. On small ones good_plan
// finds the cheapest plan too, so they can't tell whether the full search was any use.
import random
import renewals { Item, Period, cheapest_plan, good_plan }
import ../tests/samples { Machine }

data WrongCost { seed: Int, cost: Int, lowest: Int? }

// The full search never did better than good_plan, or no problem was small enough to compare.
data NothingShown {}

// Draws 6 to 10 items, about half of them behind another, and visits whose costs are uneven.
fn machine_of(seed: Int) -> Machine {
  var rng = random.new(seed), items = List<Item>()
  for at in 0..6 + rng.below(5) {
    lifetime = 4 + rng.below(21)
    var behind = List<Text>()
    if at > 0 and rng.below(2) == 0 { behind.push("item{rng.below(at)}") }
    items.push(Item {
      name: "item{at}",
      age: rng.below(lifetime),
      lifetime,
      renewal_cost: 20 + rng.below(200),
      removal_cost: 5 + rng.below(120),
      behind,
    })
  }

  var periods = List<Period>()
  for period in 0..24 + rng.below(17) {
    periods.push(if period % 12 == 11 { :blocked } else { :open(20 + rng.below(300)) })
  }

  Machine { items, periods }
}

// The first six items and two years of that, with times, and too little time to renew all at once.
fn timed_machine_of(seed: Int) -> Machine {
  var rng = random.new(seed), machine = machine_of(seed)
  machine.items.truncate(6)
  machine.periods.truncate(24)
  for edit item in machine.items {
    item.age = min(item.age, item.lifetime - 2)
    item.renewal_time = 1 + rng.below(4)
    item.removal_time = rng.below(2)
  }

  for edit period in machine.periods {
    if period is :open(cost) { period = :limited(cost + 300, 6 + rng.below(6)) }
  }

  machine
}

// Books about half of the items, each for a period that isn't blocked.
fn with_open_bookings(take machine: Machine, seed: Int) -> Machine {
  var rng = random.new(seed)
  for edit item in machine.items {
    period = rng.below(machine.periods.size)
    if rng.below(2) == 0 and machine.periods[period] is not :blocked { item.booked_period = period }
  }

  machine
}

// One way to have got this far.
data Way {
  // The periods that each item can still run, up to the horizon.
  life_left: List<Int>,
  // A bit for each item that's off at this visit.
  off: u64,
  // How long this visit has taken.
  time: Int = 0,
  cost: Int,
}

// Tries renewing each item in each open period, and returns none if no plan is within the budget.
// It calls nothing of the package's.
fn lowest_cost(items: [Item], periods: [Period], budget: Int) -> Int? {
  life_left = items.map(item => min(item.lifetime - item.age, periods.size))
  var ways: List<Way> = [Way { life_left, off: 0, cost: 0 }]
  for now, period in periods {
    periods_left = periods.size - now
    if period is :open(cost) | :limited(cost, _) {
      var visiting = ways.map(way => Way { ..way, cost: way.cost + cost })
      for at in 0..items.size {
        renewing = visiting.map(way => renewed(way, items, at, periods_left))
        if items[at].booked_period == now { visiting.clear() }
        visiting.append(renewing)
        visiting.retain(way => least_total(way, items, periods_left) <= budget)
        if period is :limited(_, limit) { visiting.retain(way => way.time <= limit) }
        visiting = unbeaten(visiting)
      }

      if items.any(item => item.booked_period == now) { ways.clear() }
      ways.append(visiting)
    }

    ways.retain(way => not way.life_left.has(0))
    for edit way in ways {
      way.off = 0
      way.time = 0
      for edit left in way.life_left { left -= 1 }
    }

    ways = unbeaten(ways)
  }

  ways.map(way => way.cost).min()
}

fn renewed(take way: Way, items: [Item], at: Int, periods_left: Int) -> Way {
  way.life_left[at] = min(items[at].lifetime, periods_left)
  way.cost += items[at].renewal_cost
  way.time += items[at].renewal_time
  var in_the_way: List<Int> = [at]
  while in_the_way.pop() is some(next) {
    if way.is_off(next) { continue }
    way.off |= u64(1) << next
    way.cost += items[next].removal_cost
    way.time += items[next].removal_time
    for other, item in items {
      if items[next].behind.has(item.name) { in_the_way.push(other) }
    }
  }

  way
}

fn Way.is_off(self, at: Int) -> Bool { ((@off >> at) & 1) == 1 }

// What the way would come to if all later visits were free, and nothing was in the way.
fn least_total(way: Way, items: [Item], periods_left: Int) -> Int {
  var total = way.cost
  for at, item in items {
    renewals = (periods_left - way.life_left[at]).ceil_div(item.lifetime)
    removals = if way.is_off(at) and renewals > 0 { renewals - 1 } else { renewals }
    total += renewals * item.renewal_cost + removals * item.removal_cost
  }

  total
}

// Drops each way that another is at least as good as in every respect.
fn unbeaten(take ways: List<Way>) -> List<Way> {
  ways.sort_by(way => (way.cost, -way.life_left.sum()))
  var kept = List<Way>()
  for way in take ways {
    if not kept.any(cheaper => cheaper.is_as_ready_as(way)) { kept.push(way) }
  }

  kept
}

fn Way.is_as_ready_as(self, other: Way) -> Bool {
  if (@off & other.off) != other.off or @time > other.time { return false }
  for at, left in @life_left {
    if left < other.life_left[at] { return false }
  }

  true
}

fn expect_cost(seed: Int, cost: Int, lowest: Int?) {
  if lowest != cost { fail WrongCost { seed, cost, lowest } }
}

fn compare_with_time_limits() {
  var improved = 0
  for seed in 0..40 {
    Machine { items, periods } = timed_machine_of(seed)
    cost = cheapest_plan(items, periods, Int.max_value()).cost
    if cost < good_plan(items, periods).cost { improved += 1 }
    expect_cost(seed, cost, lowest_cost(items, periods, budget: cost))
  }

  Console.print("with time limits, {improved} beat good_plan")
  if improved == 0 { fail NothingShown {} }
}

fn compare_with_bookings() {
  var compared = 0
  for seed in 0..60 {
    drawn = if seed % 3 == 0 { timed_machine_of(seed) } else { machine_of(seed) }
    Machine { items, periods } = with_open_bookings(drawn, seed)
    if items.size > 7 { continue }
    cost = cheapest_plan(items, periods, Int.max_value()).cost
    expect_cost(seed, cost, lowest_cost(items, periods, budget: cost))
    compared += 1
  }

  Console.print("with bookings, {compared} matched the plain search")
  if compared == 0 { fail NothingShown {} }
}

fn main() {
  compare_with_time_limits()
  compare_with_bookings()

  var plain_searches = 0, improved = 0
  for seed in 0..270 {
    Machine { items, periods } = machine_of(seed)
    cost = cheapest_plan(items, periods, Int.max_value()).cost
    if cost < good_plan(items, periods).cost { improved += 1 }

    // The order of the items changes how ties fall, but mustn't change the cost.
    expect_cost(seed, cost, cheapest_plan(items.reversed(), periods, Int.max_value()).cost)

    // With more items, the plain search can take minutes.
    if items.size <= 7 {
      expect_cost(seed, cost, lowest_cost(items, periods, budget: cost))
      plain_searches += 1
    }
  }

  Console.print("{plain_searches} matched the plain search, and {improved} beat good_plan")
  if plain_searches == 0 or improved == 0 { fail NothingShown {} }
}
