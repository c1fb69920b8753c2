// Makes a problem easier to search, by blocking the periods that are too short or too dear to use.
part proofs/blocking

import ../renewals { Cost, Item, Period, Plan, Visit }
import ./problem { Problem, blocks_more }
import ./refusals
import ./rules

// Blocks each period that's too short for every item alone. Just the same plans fit, but its limit
// would otherwise count as a shortage of time, which takes a far slower search.
pub fn without_short_periods(problem: Problem) -> Problem {
  spec items = problem.items

  claim result.items == items
  claim every plan: Plan {
    rules.is_sound_and_fits(items, result.periods, plan)
      == rules.is_sound_and_fits(items, problem.periods, plan)
  } by {
    a_plan_fits_more_periods(items, problem.periods, result.periods, plan)
    no_plan_needs_a_short_period(items, problem.periods, result.periods, plan)
  }

  claim every period: Int {
    if rules.is_first_impassable(items, result.periods, period) {
      rules.is_first_impassable(items, problem.periods, period)
    }
  } by {
    short_periods_change_no_refusal(items, problem.periods[..period], result.periods[..period])
    short_periods_change_no_refusal(
      items,
      problem.periods[..period + 1],
      result.periods[..period + 1],
    )
  }

  if not problem.has_limits { return problem }
  times = List.filled_by(problem.items.size, at => problem.time_alone(at))
  quickest = times.min() else return problem
  usable = problem.with_blocked(
    List.filled_by(problem.horizon(), period => not problem.allows(period, quickest))
  )
  prove blocks_only_short(items, problem.periods, usable.periods)
  usable
}

// Returns each cost of a visit that's at least twice the next lower one.
pub fn dear_fees(problem: Problem) -> List<Cost> {
  fees = optional_fees(problem).filter_map(fee => fee).sorted()
  var dear = List<Cost>()
  for at in 1..fees.size {
    if fees[at] > 0 and fees[at] / 2 >= fees[at - 1] { dear.push(fees[at]) }
  }

  dear
}

// Blocks each period whose visit costs this much or more, unless something is booked for it.
pub fn without_dear_periods(problem: Problem, dear_fee: Cost) -> Problem {
  claim result.items == problem.items
  claim every plan: Plan {
    if rules.is_sound_and_fits(problem.items, result.periods, plan) {
      rules.is_sound_and_fits(problem.items, problem.periods, plan)
    }
  }

  problem.with_blocked(optional_fees(problem).map(fee => fee is some(cost) and cost >= dear_fee))
}

// Returns what each period's visit costs, or none if it's blocked or has to be paid for anyway.
fn optional_fees(problem: Problem) -> List<Cost?> {
  claim result.size == problem.horizon()

  booked = problem.booked_periods()
  List.filled_by(problem.horizon(), period => {
    if problem.periods[period] is :open(fee) | :limited(fee, _) and not booked.has(period) {
      some(fee)
    } else {
      none
    }
  })
}
