import random
import ../tests/helpers { limited, timed_machine }
import ../tests/model
import ../tests/samples { Machine }

test "a problem that has a plan is never said to exceed its total time" (seed: Int) {
  var rng = random.new(seed)
  for _ in 0..10 {
    Machine { items, periods } = timed_machine(edit rng)
    if exceeds_total_time(Problem.new(items, periods)) {
      expect model.lowest_cost(items, periods) is none
    }
  }
}

// A lid takes 1 to remove, and two seals behind it are due every third period and take 2 each.
fn are_seals_too_much(limits: [Int]) -> Bool {
  lid = Item { name: "lid", lifetime: 99, renewal_cost: 0, removal_time: 1 }
  seals = ["inner", "outer"].map(name => Item {
    name,
    lifetime: 3,
    renewal_cost: 0,
    behind: ["lid"],
    renewal_time: 2,
  })

  exceeds_total_time(Problem.new([lid] + seals, limited(0, limits)))
}

test "each renewal is counted, and a shared removal once for each stretch" {
  expect not are_seals_too_much([0, 0, 0, 5, 0, 0, 5])
  expect are_seals_too_much([0, 0, 0, 4, 0, 0, 5]) and are_seals_too_much([0, 0, 0, 5, 0, 0, 4])
}

test "time that comes too early or too late doesn't help" {
  expect are_seals_too_much([0, 0, 0, 99, 0, 0, 4]) and are_seals_too_much([0, 0, 0, 4, 0, 0, 99])
}
