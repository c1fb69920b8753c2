import random
import renewals { Cost, Item, Period, Plan }
import ./samples { Machine }

// Returns a new item that costs 1,000 to renew, and takes no time.
pub fn part(name: Str, lifetime: Int = 9, removal_cost: Cost = 0, behind: [Text] = []) -> Item {
  Item { name, lifetime, renewal_cost: 1000, removal_cost, behind }
}

// Returns periods whose visits all cost the same, apart from those that are blocked.
pub fn calendar(horizon: Size, cost: Cost, blocked: [Int] = []) -> List<Period> {
  List.filled_by(horizon, period => if blocked.has(period) { Period.blocked } else { :open(cost) })
}

// Writes a plan's renewals as "2: filter belt; 5: filter".
pub fn outline(plan: Plan) -> Text {
  plan.visits.map(visit => "{visit.period}: {visit.renewed.keys().join(" ")}").join("; ")
}

// Draws a problem that's small enough for the model. Many have ties, free work, overdue items,
// circles of obstacles, visit costs that rise or no plan at all.
pub fn small_machine(edit rng: random.Rng) -> Machine {
  count = 1 + rng.below(5)
  longest = 3 + rng.below(5)
  crowding = rng.below(4)
  dearest_renewal = [2, 10, 50][rng.below(3)]
  dearest_removal = [2, 10, 50][rng.below(3)]
  var items = List<Item>()
  for at in 0..count {
    var behind = List<Text>()
    for other in 0..count {
      if rng.below(if other < at { 5 } else { 25 }) < crowding { behind.push("item{other}") }
    }

    lifetime = if rng.below(20) == 0 { 1 } else { 2 + rng.below(longest - 1) }
    items.push(Item {
      name: "item{at}",
      age: rng.below(lifetime + 2),
      lifetime,
      renewal_cost: rng.below(dearest_renewal),
      removal_cost: rng.below(dearest_removal),
      behind,
    })
  }

  base = [0, 5, 40][rng.below(3)]
  spread = [1, 3, 40][rng.below(3)]
  blocking = rng.below(3)
  rise = [0, 0, 0, 1, 2][rng.below(5)]
  var periods = List<Period>()
  for period in 0..rng.below(17) {
    cost = base + rise * period + rng.below(spread)
    periods.push(if rng.below(8) < blocking { :blocked } else { :open(cost) })
  }

  Machine { items, periods }
}

// Makes a problem of any size, in which about half of the items are behind another.
pub fn large_machine(count: Size, horizon: Size, seed: Int) -> Machine {
  var rng = random.new(seed), items = List<Item>()
  for at in 0..count {
    lifetime = 4 + rng.below(26)
    var behind = List<Text>()
    if at > 0 and rng.below(2) == 0 { behind.push("item{rng.below(at)}") }
    items.push(Item {
      name: "item{at}",
      age: rng.below(lifetime),
      lifetime,
      renewal_cost: 20 + rng.below(200),
      removal_cost: 5 + rng.below(60),
      behind,
    })
  }

  var periods = List<Period>()
  for period in 0..horizon {
    periods.push(if period % 12 == 11 { :blocked } else { :open(100 + rng.below(50)) })
  }

  Machine { items, periods }
}

// Returns periods that each have a visit of this cost, and one of these limits.
pub fn limited(cost: Cost, limits: [Int]) -> List<Period> {
  limits.map(limit => Period.limited(cost, limit))
}

// Draws a small problem with times. Its limits range from none at all to too short for anything.
pub fn timed_machine(edit rng: random.Rng) -> Machine {
  var machine = small_machine(edit rng), total = 0
  longest_removal = 1 + rng.below(3)
  for edit item in machine.items {
    item.age = rng.below(item.lifetime + 1)
    item.renewal_time = rng.below(5)
    item.removal_time = rng.below(longest_removal)
    total += item.renewal_time + item.removal_time
  }

  // Items that are alike compete for the same periods.
  if rng.below(4) == 0 and machine.items.size < 5 {
    machine.items.push(Item { ..machine.items[0], name: "twin", age: rng.below(3) })
  }

  least = total * rng.below(4) / 5
  spread = 1 + rng.below(total + 1)
  freedom = [0, 0, 1, 4, 7][rng.below(5)]
  for edit period in machine.periods {
    if period is :open(cost) and rng.below(8) >= freedom {
      period = :limited(cost, least + rng.below(spread))
    }
  }

  machine
}

// Books some of the items, often for the same period. A few bookings are for a blocked period, or
// are past the horizon.
pub fn with_bookings(take machine: Machine, edit rng: random.Rng) -> Machine {
  share = 1 + rng.below(4)
  var period = rng.below(machine.periods.size + 2)
  for edit item in machine.items {
    if rng.below(3) > 0 { period = rng.below(machine.periods.size + 2) }
    if rng.below(4) < share { item.booked_period = period }
  }

  machine
}
