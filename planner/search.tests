// cheapest_plan starts from good_plan's answer, which on a small problem is the cheapest already
// and so would hide a fault in the search. These tests give the search no such help.
import random
import ../renewals { Item, Period }
import ../tests/helpers { small_machine, with_bookings }
import ../tests/model
import ../tests/samples { Machine }
import ./too_many { TooManyToTry }

const no_limit = Int.max_value()

// The search only reads the known plan's cost, so this gives it nothing more.
fn cost_found(machine: Machine, known_cost: Int, limits: Limits) -> Int {
  problem = Problem.new(machine.items, machine.periods)
  improve(problem, Plan { visits: [], cost: known_cost }, limits, () => {
    fail TooManyToTry {}
  }).cost
}

// This is where a bound that's too high would drop the cheapest plan.
test "the search finds the cheapest plan, even if that only saves 1" (seed: Int) {
  var rng = random.new(seed)
  for _ in 0..10 {
    machine = small_machine(edit rng)
    lowest = model.lowest_cost(machine.items, machine.periods) else continue
    expect cost_found(machine, lowest + 1, Limits { states: no_limit, choices: no_limit }) == lowest
  }
}

test "it finds the cheapest of the plans that keep the bookings" (seed: Int) {
  var rng = random.new(seed)
  for _ in 0..10 {
    machine = with_bookings(small_machine(edit rng), edit rng)
    lowest = model.lowest_cost(machine.items, machine.periods) else continue
    expect cost_found(machine, lowest + 1, Limits { states: no_limit, choices: no_limit }) == lowest
  }
}

test "under either limit, the search finds the cheapest plan or says there are too many to try" (
  seed: Int,
) {
  var rng = random.new(seed)
  for _ in 0..10 {
    machine = small_machine(edit rng)
    lowest = model.lowest_cost(machine.items, machine.periods) else continue
    for (states, choices) in [(1, no_limit), (2, no_limit), (no_limit, 1), (no_limit, 2)] {
      cost = cost_found(machine, lowest + 1000, Limits { states, choices }) catch TooManyToTry(_) {
        continue
      }

      expect cost == lowest
    }
  }
}

test "under a limit on steps, it finds the cheapest plan or says there are too many to try" (
  seed: Int,
) {
  var rng = random.new(seed)
  for _ in 0..10 {
    machine = with_bookings(small_machine(edit rng), edit rng)
    lowest = model.lowest_cost(machine.items, machine.periods) else continue
    for steps in [0.0, 100.0, 1000.0] {
      limits = Limits { states: no_limit, choices: no_limit, steps }
      cost = cost_found(machine, lowest + 1000, limits) catch TooManyToTry(_) { continue }
      expect cost == lowest
    }
  }
}

test "however few steps it has, a search that may drop states still gets to a sound plan" {
  steps = each(0.0, 300.0)
  var rng = random.new(1), possible = 0, found = 0
  for _ in 0..300 {
    Machine { items, periods } = with_bookings(small_machine(edit rng), edit rng)
    if model.lowest_cost(items, periods) is none { continue }
    possible += 1

    limits = Limits { states: 4, choices: 2, steps }
    plan =
      improve(Problem.new(items, periods), Plan { visits: [], cost: no_limit }, limits, () => {})
    if plan.cost == no_limit { continue }
    expect model.fault(items, periods, plan) is none
    found += 1
  }

  expect found == possible and possible >= 100
}

// The same problem in periods an eighth as long, and with costs in a unit an eighth as large. Each
// visit costs a little more than one in the period before.
fn in_shorter_periods(items: [Item], fees: [Int]) -> Machine {
  Machine {
    items: items.map(item => Item {
      ..item,
      age: item.age * 8,
      lifetime: item.lifetime * 8,
      renewal_cost: item.renewal_cost * 8,
      removal_cost: item.removal_cost * 8,
    }),
    periods: List.filled_by(fees.size * 8, at => Period.open(fees[at / 8] * 8 + at % 8)),
  }
}

// The extra dates are no use to a plan, so the search mustn't spend its states on them.
test "where visit costs rise, shorter periods need no more states" (seed: Int) {
  var rng = random.new(seed), fees = List<Int>()
  Machine { items, periods } = small_machine(edit rng)
  for _ in periods { fees.push((fees.last() else 0) + 1 + rng.below(9)) }

  coarse = Machine { items, periods: fees.map(fee => Period.open(fee)) }
  for states in [1, 2, 4, 8, no_limit] {
    limits = Limits { states, choices: no_limit }
    cost = cost_found(coarse, no_limit, limits) catch TooManyToTry(_) { continue }
    expect cost_found(in_shorter_periods(items, fees), no_limit, limits) == cost * 8
  }
}
