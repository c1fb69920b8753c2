import random
import renewals { NoPlan, TooManyStates, cheapest_plan, good_plan, last_moment_plan }
import ./helpers { Machine, small_machine }
import ./model

test "the last-moment plan is sound, and exists whenever any plan does" (seed: Int) {
  var rng = random.new(seed)
  Machine { items, periods } = small_machine(edit rng)
  if model.lowest_cost(items, periods) is none {
    expect last_moment_plan(items, periods) fails NoPlan { .. }
    return
  }

  expect model.fault(items, periods, last_moment_plan(items, periods)) is none
}

test "the cheapest plan is sound, and costs what trying everything finds" (seed: Int) {
  var rng = random.new(seed)
  Machine { items, periods } = small_machine(edit rng)
  lowest = model.lowest_cost(items, periods) else return
  plan = cheapest_plan(items, periods)
  expect model.fault(items, periods, plan) is none
  expect plan.cost <= last_moment_plan(items, periods).cost
  expect plan.cost == lowest
}

test "a plan only differs from the last-moment one if it's cheaper" (seed: Int) {
  var rng = random.new(seed)
  Machine { items, periods } = small_machine(edit rng)
  late = last_moment_plan(items, periods) catch NoPlan(_) { return }
  for plan in [cheapest_plan(items, periods), good_plan(items, periods, max_states: 1)] {
    expect plan == late or plan.cost < late.cost
  }
}

type TightLimit = Int where 1 <= it <= 4

test "a good plan is sound, and no dearer than the last-moment one" (seed: Int, limit: TightLimit) {
  var rng = random.new(seed)
  Machine { items, periods } = small_machine(edit rng)
  ceiling = last_moment_plan(items, periods) catch NoPlan(_) {
    expect good_plan(items, periods, limit) fails NoPlan { .. }
    expect cheapest_plan(items, periods, limit) fails NoPlan { .. }
    return
  }

  plan = good_plan(items, periods, limit)
  expect model.fault(items, periods, plan) is none
  expect plan.cost <= ceiling.cost
}

test "under a tight limit, the cheapest plan is right or is refused" (
  seed: Int,
  limit: TightLimit,
) {
  var rng = random.new(seed)
  Machine { items, periods } = small_machine(edit rng)
  lowest = model.lowest_cost(items, periods) else return
  plan = cheapest_plan(items, periods, limit) catch TooManyStates(error) {
    expect error.max_states == limit
    return
  }

  expect plan.cost == lowest
}

test "a difference of 1 still counts among costs that nearly fill an Int" (seed: Int) {
  var rng = random.new(seed)
  var machine = small_machine(edit rng)
  scale = Int.max_value() / 10_000
  for edit item in machine.items {
    item.renewal_cost = item.renewal_cost * scale + rng.below(2)
    item.removal_cost = item.removal_cost * scale + rng.below(2)
  }

  for edit period in machine.periods {
    if period is :open(cost) { period = :open(cost * scale + rng.below(2)) }
  }

  lowest = model.lowest_cost(machine.items, machine.periods) else return
  expect cheapest_plan(machine.items, machine.periods).cost == lowest
}
