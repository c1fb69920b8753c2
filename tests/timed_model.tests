// Compares the calls with the model, on small problems with time limits.
import random
import renewals { NoPlan, Overfull, Period, last_moment_plan }
import ./helpers { Machine, timed_machine }
import ./model

test "the last-moment plan fits, or names a stranded item, or an overfull period" (seed: Int) {
  var rng = random.new(seed)
  for _ in 0..10 {
    Machine { items, periods } = timed_machine(edit rng)
    is_stranded = items.any(item => model.stranded_in(items, periods, item.name) is not none)
    plan = last_moment_plan(items, periods) catch error {
      match error {
        NoPlan(stranded) =>
          expect model.stranded_in(items, periods, stranded.item) == stranded.period
        Overfull(full) => {
          expect not is_stranded and full.time_needed > full.time_limit
          expect periods[full.period] is :limited(_, limit) and limit == full.time_limit
        }
        else => panic("the input is good")
      }

      continue
    }

    expect model.fault(items, periods, plan) is none
  }
}
