// cheapest_plan starts from good_plan's answer, which on a small problem is the cheapest already
// and so would hide a fault in the search. These tests give the search no such help.
import random
import ../tests/helpers { Machine, small_machine }
import ../tests/model

const no_limit = Int.max_value()

// The search only reads the known plan's cost, so this gives it nothing more.
fn cost_found(machine: Machine, known_cost: Int, limits: Limits) -> Int {
  problem = Problem.new(machine.items, machine.periods)
  improve(problem, Plan { visits: [], cost: known_cost }, limits, () => { fail Overflow {} }).cost
}

// This is where a bound that's too high would drop the cheapest plan.
test "the search finds the cheapest plan, even if that only saves 1" (seed: Int) {
  var rng = random.new(seed)
  for _ in 0..10 {
    machine = small_machine(edit rng)
    lowest = model.lowest_cost(machine.items, machine.periods) else continue
    expect cost_found(machine, lowest + 1, Limits { states: no_limit, choices: no_limit }) == lowest
  }
}

test "under either limit, the search finds the cheapest plan or says that it overflowed" (
  seed: Int,
) {
  var rng = random.new(seed)
  for _ in 0..10 {
    machine = small_machine(edit rng)
    lowest = model.lowest_cost(machine.items, machine.periods) else continue
    for (states, choices) in [(1, no_limit), (2, no_limit), (no_limit, 1), (no_limit, 2)] {
      cost = cost_found(machine, lowest + 1000, Limits { states, choices }) catch Overflow(_) {
        continue
      }

      expect cost == lowest
    }
  }
}
