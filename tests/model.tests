// A slow, plain version of the spec, which calls nothing of the package's. It follows each item's
// age through the periods, where the package works with due dates.
import renewals { Item, Period, Plan }

// Returns, for each item, whether it has to come off when the marked ones are renewed.
fn coming_off(items: [Item], is_renewed: [Bool]) -> List<Bool> {
  var is_off = copy is_renewed
  for _ in items {
    for at, item in items {
      for other_at, other in items {
        if is_off[at] and item.behind.has(other.name) { is_off[other_at] = true }
      }
    }
  }

  is_off
}

fn work_cost(items: [Item], is_renewed: [Bool]) -> Int {
  is_off = coming_off(items, is_renewed)
  var cost = 0
  for at, item in items {
    if is_renewed[at] { cost += item.renewal_cost }
    if is_off[at] { cost += item.removal_cost }
  }

  cost
}

fn work_time(items: [Item], is_renewed: [Bool]) -> Int {
  is_off = coming_off(items, is_renewed)
  var time = 0
  for at, item in items {
    if is_renewed[at] { time += item.renewal_time }
    if is_off[at] { time += item.removal_time }
  }

  time
}

fn fee(period: Period) -> Int? {
  if period is :open(cost) | :limited(cost, _) { cost } else { none }
}

fn has_time(period: Period, time: Int) -> Bool {
  if period is :limited(_, limit) { time <= limit } else { true }
}

// Returns the ages at the end of a period, or none if an item has passed its lifetime.
fn aged(items: [Item], ages: [Int], is_renewed: [Bool]) -> List<Int>? {
  var next = List<Int>()
  for at, item in items {
    age = if is_renewed[at] { 1 } else { ages[at] + 1 }
    if age > item.lifetime { return none }
    next.push(age)
  }

  next
}

fn keeps_bookings(items: [Item], now: Int, is_renewed: [Bool]) -> Bool {
  for at, item in items {
    if item.booked_period == now and not is_renewed[at] { return false }
  }

  true
}

// Carries a plan out, and says what's wrong with it, if anything is.
pub fn fault(items: [Item], periods: [Period], plan: Plan) -> Text? {
  var ages = items.map(item => Int(item.age)), done = 0, total = 0
  for now, period in periods {
    var is_renewed = items.map(_ => false)
    if plan.visits.get(done) is some(visit) and visit.period == now {
      visit_cost = fee(period) else return "a visit is in a blocked period"
      is_renewed = items.map(item => visit.renewed.has(item.name))
      if visit.renewed.is_empty() { return "a visit has nothing to do" }
      if visit.renewed.keys() != names(items, is_renewed) { return "the renewals are misnamed" }
      if visit.removed.keys() != names(items, coming_off(items, is_renewed)) {
        return "the wrong items come off"
      }

      if visit.cost != visit_cost + work_cost(items, is_renewed) { return "a visit is mispriced" }
      if visit.time != work_time(items, is_renewed) { return "a visit's time is wrong" }
      if not has_time(period, visit.time) { return "a visit doesn't fit" }
      total += visit.cost
      done += 1
    }

    if not keeps_bookings(items, now, is_renewed) { return "a booking isn't kept" }
    ages = aged(items, ages, is_renewed) else return "an item passes its lifetime"
  }

  if done != plan.visits.size { return "a visit is out of order" }
  if total != plan.cost { return "the total is wrong" }
  none
}

fn names(items: [Item], is_marked: [Bool]) -> List<Text> {
  var found = List<Text>()
  for at, item in items {
    if is_marked[at] { found.push(item.name) }
  }

  found
}

// Tries every set of renewals in every period. Returns none if there's no plan.
pub fn lowest_cost(items: [Item], periods: [Period]) -> Int? {
  choices = List.filled_by(1 << items.size, bits => {
    is_renewed = List.filled_by(items.size, at => ((bits >> at) & 1) == 1)
    (is_renewed, work_cost(items, is_renewed), work_time(items, is_renewed))
  })

  var costs = Map.of_pairs([(items.map(item => Int(item.age)), 0)])
  for now, period in periods {
    var next_costs = Map<List<Int>, Int>()
    for (is_renewed, work, time) in choices {
      if not keeps_bookings(items, now, is_renewed) { continue }
      var price = 0
      if is_renewed.has(true) {
        visit_cost = fee(period) else continue
        if not has_time(period, time) { continue }
        price = visit_cost + work
      }

      for ages, cost in costs {
        edit best =
          next_costs.get_or_insert(aged(items, ages, is_renewed) else continue, cost + price)
        best = min(best, cost + price)
      }
    }

    costs = next_costs
  }

  costs.values().min()
}

// Returns the first period that the item can't get through, if it's renewed whenever it can be and
// nothing else ever is.
pub fn stranded_in(items: [Item], periods: [Period], name: Str) -> Int? {
  item = items.first_where(each => each.name == name) else panic("there's no such item")
  time = work_time(items, items.map(each => each.name == name))
  var age = Int(item.age)
  for now, period in periods {
    age = if fee(period) is not none and has_time(period, time) { 1 } else { age + 1 }
    if age > item.lifetime { return now }
  }

  none
}

fn is_open_for(items: [Item], period: Period, name: Str) -> Bool {
  fee(period) is not none
    and has_time(period, work_time(items, items.map(each => each.name == name)))
}

// Returns each item that can't be renewed in its booked period, with that period.
pub fn blocked_bookings(items: [Item], periods: [Period]) -> List<(Text, Int)> {
  var found = List<(Text, Int)>()
  for now, period in periods {
    for item in items {
      if item.booked_period == now and not is_open_for(items, period, item.name) {
        found.push((item.name, now))
      }
    }
  }

  found
}

// Returns the periods that the item is renewed in, if it's only renewed when it's booked, or when
// it wouldn't last until another chance.
pub fn last_moments(items: [Item], periods: [Period], item: Item) -> List<Int> {
  var age = Int(item.age), dates = List<Int>()
  for now, period in periods {
    later = periods[now + 1..]
    wait = 1 + (later.find_where(each => is_open_for(items, each, item.name)) else later.size)
    is_last_chance = is_open_for(items, period, item.name) and age + wait > item.lifetime
    if item.booked_period == now or is_last_chance {
      dates.push(now)
      age = 0
    }

    age += 1
  }

  dates
}
