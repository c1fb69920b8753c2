// As in search.tests, the search gets no help from good_plan.
import random
import ../tests/helpers { timed_machine, with_bookings }
import ../tests/model
import ../tests/samples { Machine }

// The search only reads the known plan's cost, so this gives it nothing more.
fn cost_found(machine: Machine, known_cost: Int, max_states: Int) -> Int {
  problem = Problem.new(machine.items, machine.periods)
  improve(problem, Plan { visits: [], cost: known_cost }, max_states).cost
}

test "the search finds the cheapest plan that fits, even if that only saves 1" (seed: Int) {
  var rng = random.new(seed)
  for _ in 0..10 {
    machine = timed_machine(edit rng)
    lowest = model.lowest_cost(machine.items, machine.periods) else continue
    for known_cost in [lowest + 1, lowest + 50] {
      expect cost_found(machine, known_cost, Int.max_value()) == lowest
    }
  }
}

test "it finds the cheapest of the plans that fit and keep the bookings" (seed: Int) {
  var rng = random.new(seed)
  for _ in 0..10 {
    machine = with_bookings(timed_machine(edit rng), edit rng)
    lowest = model.lowest_cost(machine.items, machine.periods) else continue
    expect cost_found(machine, lowest + 1, Int.max_value()) == lowest
  }
}

test "under a limit, it finds the cheapest plan or says there are too many to try" (seed: Int) {
  var rng = random.new(seed)
  for _ in 0..10 {
    machine = timed_machine(edit rng)
    lowest = model.lowest_cost(machine.items, machine.periods) else continue
    for max_states in [2, 4, 8, 16] {
      cost = cost_found(machine, lowest + 1000, max_states) catch TooManyToTry(_) { continue }
      expect cost == lowest
    }
  }
}
