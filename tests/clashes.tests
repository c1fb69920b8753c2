// Bookings that leave a month too little time for what has to be done in it.
import random
import renewals { Item, NotEnoughTime, Period, cheapest_plan, good_plan, last_moment_plan }
import ./helpers { limited }
import ./model
import ./samples { Machine, five_years }

fn job(name: Str, lifetime: Int, booked_period: Int? = none) -> Item {
  Item { name, lifetime, renewal_cost: 100, renewal_time: 1, booked_period }
}

// One job is booked for month 20, and another for the month that's given.
fn jobs(filter_lifetime: Int, month: Int) -> List<Item> {
  List.filled_by(10, at => job("certificate {at}", 12))
    + [job("filter", filter_lifetime), job("pump", 100, 20), job("valve", 100, month)]
}

const months = limited(500, List.filled(60, 2))
const with_holidays = five_years(:limited(500, 2))

test "two bookings clash with a job that can be done in no other month" {
  set_time_limit(120s)
  (items, periods) = each((jobs(1, 20), months), (jobs(3, 20), with_holidays))
  expect good_plan(items, periods) fails NotEnoughTime { period: 20 }
  expect cheapest_plan(items, periods) fails NotEnoughTime { period: 20 }
}

test "moving one of the bookings gives a plan" {
  set_time_limit(120s)
  expect model.fault(jobs(1, 21), months, good_plan(jobs(1, 21), months)) is none
}

test "a clash just before a holiday names the month in which a job would run out" {
  set_time_limit(120s)

  // Renewed in month 16, the filter would get through 17 and 18.
  items = jobs(3, 20).map(item => Item { ..item, booked_period: item.booked_period.map(_ => 17) })
  expect good_plan(items, with_holidays) fails NotEnoughTime { period: 19 }
}

// Draws a rota that's too large to search, with a few bookings for this month. Each limit is about
// what the last-moment plan takes, and some are too short for the longer jobs. If it needs
// levelling, the busiest months have a little less.
fn rota(month: Size, needs_levelling: Bool, edit rng: random.Rng) -> Machine? {
  var items = List<Item>()
  for at in 0..10 + rng.below(8) {
    lifetime = if at < 3 { 1 + rng.below(4) } else { 6 + rng.below(8) }
    items.push(Item {
      ..job("job {at}", lifetime, if rng.below(6) == 0 { month } else { none }),
      age: rng.below(lifetime),
      renewal_time: 1 + rng.below(4),
    })
  }

  var periods = List.filled_by(30, _ => if rng.below(6) == 0 { Period.blocked } else { :open(500) })
  late = last_moment_plan(items, periods) catch _ { return none }
  (slack, least) = if needs_levelling {
    (-rng.below(3), 4 + rng.below(5))
  } else {
    (rng.below(2), 0)
  }

  for at, edit period in periods {
    time = late.visits.first_where(visit => visit.period == at)?.time else 0
    if period is :open(cost) { period = :limited(cost, max(time + slack, least)) }
  }

  Machine { items, periods }
}

// Returns the first period that the item couldn't get through without a renewal in this month.
fn needed_for(item: Item, periods: [Period], month: Size) -> Int? {
  if item.booked_period == month { return month }
  var without = copy periods
  without[month] = :blocked
  model.stranded_in([item], without, item.name)
}

test "any month that's too short for its bookings and forced renewals is reported as a shortage" {
  set_time_limit(120s)
  needs_levelling = each(false, true)
  var rng = random.new(1), clashes = 0
  for _ in 0..2000 {
    month = 5 + rng.below(20)
    var machine = rota(month, needs_levelling, edit rng) else continue

    // The limit leaves room for all but the last of the renewals that can't do without the month.
    forced = machine.items
      .filter_map(
        item => needed_for(item, machine.periods, month).map(need => (need, item.renewal_time))
      )
      .sorted()
    (impassable, _) = forced.last() else continue
    limit = forced.sum(each => each.1) - 1
    if forced.any(each => each.1 > limit) { continue }
    machine.periods[month] = :limited(500, limit)

    Machine { items, periods } = machine
    if items.any(item => model.stranded_in([item], periods, item.name) is not none) { continue }
    for max_states in [1, 2] {
      _ = good_plan(items, periods[..impassable], max_states) catch _ { continue }
      expect good_plan(items, periods, max_states) fails NotEnoughTime { period }
        and period == impassable
      clashes += 1
    }
  }

  expect clashes >= 200
}
