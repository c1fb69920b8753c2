// Makes a problem easier to search, by blocking the periods that are too short to use.
part proofs/blocking

import ../renewals { Item, Period, Plan, Visit }
import ./last_moment { times_alone }
import ./problem { Problem, blocks_more }
import ./refusals
import ./rules

// Blocks each period that's too short for every item alone. Just the same plans fit, but its limit
// would otherwise count as a shortage of time, which takes a far slower search.
pub fn without_short_periods(problem: Problem) -> Problem {
  spec items = problem.items

  claim result.items == items
  claim every plan: Plan {
    rules.is_sound_and_fits(items, result.periods, plan)
      == rules.is_sound_and_fits(items, problem.periods, plan)
  } by {
    a_plan_fits_more_periods(items, problem.periods, result.periods, plan)
    no_plan_needs_a_short_period(items, problem.periods, result.periods, plan)
  }

  claim every period: Int {
    if rules.is_first_impassable(items, result.periods, period) {
      rules.is_first_impassable(items, problem.periods, period)
    }
  } by {
    short_periods_change_no_refusal(items, problem.periods[..period], result.periods[..period])
    short_periods_change_no_refusal(
      items,
      problem.periods[..period + 1],
      result.periods[..period + 1],
    )
  }

  times = times_alone(problem)
  quickest = times.min() else return problem
  usable = problem.with_blocked(
    List.filled_by(problem.horizon(), period => not problem.allows(period, quickest))
  )
  prove blocks_only_short(items, problem.periods, usable.periods)
  usable
}
