import random
import renewals { NoPlan, last_moment_plan }
import ./helpers { Machine, small_machine }
import ./model

test "the last-moment plan is sound, and exists whenever any plan does" (seed: Int) {
  var rng = random.new(seed)
  Machine { items, periods } = small_machine(edit rng)
  if model.lowest_cost(items, periods) is none {
    expect last_moment_plan(items, periods) fails NoPlan { .. }
    return
  }

  expect model.fault(items, periods, last_moment_plan(items, periods)) is none
}
