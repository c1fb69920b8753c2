// Compares the calls with the model, on small random problems. The first have no time limits or
// bookings, the next have time limits, and the last have bookings.
import random
import renewals {
  BlockedBooking, NoPlan, NotEnoughTime, Overfull, Plan, TooManyStates, cheapest_plan, good_plan,
  last_moment_plan,
}
import ./calls { Call, plan_by, searches }
import ./helpers { small_machine, timed_machine, with_bookings }
import ./model
import ./samples { Machine }

// A limit on states that even a small problem can reach.
type TightLimit = Int where 1 <= it <= 4

test "the last-moment plan is sound, and exists whenever any plan does" (seed: Int) {
  var rng = random.new(seed)
  Machine { items, periods } = small_machine(edit rng)
  if model.lowest_cost(items, periods) is none {
    expect last_moment_plan(items, periods) fails NoPlan { .. }
    return
  }

  expect model.fault(items, periods, last_moment_plan(items, periods)) is none
}

test "the cheapest plan is sound, and costs what trying everything finds" (seed: Int) {
  var rng = random.new(seed)
  Machine { items, periods } = small_machine(edit rng)
  lowest = model.lowest_cost(items, periods) else return
  plan = cheapest_plan(items, periods)
  expect model.fault(items, periods, plan) is none
  expect plan.cost <= last_moment_plan(items, periods).cost
  expect plan.cost == lowest
}

test "a plan only differs from the last-moment one if it's cheaper" (seed: Int) {
  var rng = random.new(seed)
  Machine { items, periods } = small_machine(edit rng)
  late = last_moment_plan(items, periods) catch NoPlan(_) { return }
  for plan in [cheapest_plan(items, periods), good_plan(items, periods, max_states: 1)] {
    expect plan == late or plan.cost < late.cost
  }
}

test "a good plan is sound, and no dearer than the last-moment one" (seed: Int, limit: TightLimit) {
  var rng = random.new(seed)
  Machine { items, periods } = small_machine(edit rng)
  ceiling = last_moment_plan(items, periods) catch NoPlan(_) {
    expect good_plan(items, periods, limit) fails NoPlan { .. }
    expect cheapest_plan(items, periods, limit) fails NoPlan { .. }
    return
  }

  plan = good_plan(items, periods, limit)
  expect model.fault(items, periods, plan) is none
  expect plan.cost <= ceiling.cost
}

test "under a tight limit, the cheapest plan is right or is refused" (
  seed: Int,
  limit: TightLimit,
) {
  var rng = random.new(seed)
  Machine { items, periods } = small_machine(edit rng)
  lowest = model.lowest_cost(items, periods) else return
  plan = cheapest_plan(items, periods, limit) catch TooManyStates(error) {
    expect error.max_states == limit
    return
  }

  expect plan.cost == lowest
}

test "a difference of 1 still counts among costs that nearly fill an Int" (seed: Int) {
  var rng = random.new(seed)
  var machine = small_machine(edit rng)
  scale = Int.max_value() / 10_000
  for edit item in machine.items {
    item.renewal_cost = item.renewal_cost * scale + rng.below(2)
    item.removal_cost = item.removal_cost * scale + rng.below(2)
  }

  for edit period in machine.periods {
    if period is :open(cost) { period = :open(cost * scale + rng.below(2)) }
  }

  lowest = model.lowest_cost(machine.items, machine.periods) else return
  expect cheapest_plan(machine.items, machine.periods).cost == lowest
}

test "the last-moment plan fits, or names a stranded item, or an overfull period" (seed: Int) {
  var rng = random.new(seed)
  for _ in 0..10 {
    Machine { items, periods } = timed_machine(edit rng)
    is_stranded = items.any(item => model.stranded_in(items, periods, item.name) is not none)
    plan = last_moment_plan(items, periods) catch error {
      match error {
        NoPlan(stranded) =>
          expect model.stranded_in(items, periods, stranded.item) == stranded.period
        Overfull(full) => {
          expect not is_stranded and full.time_needed > full.time_limit
          expect periods[full.period] is :limited(_, limit) and limit == full.time_limit
        }
        else => panic("the input is good")
      }

      continue
    }

    expect model.fault(items, periods, plan) is none
  }
}

// Expects a plan that fits, or a failure that's true. Returns false if there were too many states.
fn is_settled(call: Call, machine: Machine, max_states: Int) -> Bool {
  Machine { items, periods } = machine
  late: Plan? = some(last_moment_plan(items, periods)) catch _ { none }
  plan = plan_by(call, items, periods, max_states) catch error {
    match error {
      BlockedBooking(booking) =>
        expect model.blocked_bookings(items, periods).has((booking.item, booking.period))
      NoPlan(stranded) => expect model.stranded_in(items, periods, stranded.item) == stranded.period
      NotEnoughTime(short) => {
        expect items.all(item => model.stranded_in(items, periods, item.name) is none)
        expect model.lowest_cost(items, periods[..short.period]) is not none
        expect model.lowest_cost(items, periods[..short.period + 1]) is none
      }
      TooManyStates(limit) => {
        expect limit.max_states == max_states and (call == :cheapest or late is none)
        return false
      }
      else => panic("the input is good")
    }

    return true
  }

  expect model.fault(items, periods, plan) is none
  if late is some(ceiling) { expect plan == ceiling or plan.cost < ceiling.cost }
  if call == :cheapest { expect model.lowest_cost(items, periods) == plan.cost }
  true
}

test "at their default limits, the other two calls settle every small problem" (seed: Int) {
  var rng = random.new(seed)
  for _ in 0..5 {
    machine = timed_machine(edit rng)
    expect is_settled(:cheapest, machine, 5_000) and is_settled(:good, machine, 100)
  }
}

test "under a tight limit, they're right or say that there were too many states" (
  seed: Int,
  limit: TightLimit,
) {
  var rng = random.new(seed)
  for _ in 0..5 {
    machine = timed_machine(edit rng)
    for call in searches { _ = is_settled(call, machine, limit) }
  }
}

test "a difference of 1 still counts among times that nearly fill an Int" (seed: Int) {
  var rng = random.new(seed)
  var machine = timed_machine(edit rng)
  scale = Int.max_value() / 100
  for edit item in machine.items { item.renewal_time = item.renewal_time * scale + rng.below(2) }
  for edit item in machine.items { item.removal_time = item.removal_time * scale + rng.below(2) }
  for edit period in machine.periods {
    if period is :limited(cost, limit) { period = :limited(cost, limit * scale + rng.below(3)) }
  }

  expect is_settled(:cheapest, machine, 5_000) and is_settled(:good, machine, 100)
}

fn booked_machine(edit rng: random.Rng) -> Machine {
  machine = if rng.below(2) == 0 { small_machine(edit rng) } else { timed_machine(edit rng) }
  with_bookings(machine, edit rng)
}

test "the last-moment plan makes the booked renewals, and leaves the rest to the last" (seed: Int) {
  var rng = random.new(seed)
  for _ in 0..10 {
    Machine { items, periods } = booked_machine(edit rng)
    if not model.blocked_bookings(items, periods).is_empty() {
      expect last_moment_plan(items, periods) fails BlockedBooking { .. }
      continue
    }

    dates = items.map(item => model.last_moments(items, periods, item))
    plan = last_moment_plan(items, periods) catch error {
      match error {
        NoPlan(stranded) =>
          expect model.stranded_in(items, periods, stranded.item) == stranded.period
        Overfull(full) => expect dates.count(own => own.has(full.period)) > 1
        else => panic("the input is good")
      }

      continue
    }

    expect model.fault(items, periods, plan) is none
    for at, item in items {
      visits = plan.visits.filter(visit => visit.renewed.has(item.name))
      expect visits.map(visit => Int(visit.period)) == dates[at]
    }
  }
}

test "with bookings, the other two calls are right, and settle it at their default limits" (
  seed: Int,
  limit: TightLimit,
) {
  var rng = random.new(seed)
  for _ in 0..5 {
    machine = booked_machine(edit rng)
    expect is_settled(:cheapest, machine, 5_000) and is_settled(:good, machine, 100)
    for call in searches { _ = is_settled(call, machine, limit) }
  }
}
