// Problems with time limits that are too large to search. Periods are months, and times are hours.
import renewals {
  Item, NotEnoughTime, Overfull, Period, TooManyStates, cheapest_plan, good_plan, last_moment_plan,
}
import ./helpers { large_machine, limited }
import ./model
import ./samples { Machine, certificates, five_years, twenty_parts, with_time_limit }

test "thirty certificates that fall due together are spread over the months before" {
  set_time_limit(120s)
  periods = limited(500, List.filled(60, 8))
  expect last_moment_plan(certificates, periods) fails Overfull {
    period: 12,
    time_needed: 30,
    time_limit: 8,
  }

  expect model.fault(certificates, periods, good_plan(certificates, periods)) is none
}

test "with time for only 26 of them, no plan gets through the month that they're due in" {
  periods = limited(500, List.filled(60, 2))
  expect good_plan(certificates, periods) fails NotEnoughTime { period: 12 }
  expect cheapest_plan(certificates, periods) fails NotEnoughTime { period: 12 }
}

fn with_first_booked(count: Size, month: Int) -> List<Item> {
  certificates[..count].map(item => Item { ..item, booked_period: month }) + certificates[count..]
}

test "bookings can fill a month, but with one more no plan gets through it" {
  set_time_limit(120s)
  (month, periods) = (each(0, 12, 30), limited(500, List.filled(60, 8)))
  full = with_first_booked(8, month)
  expect model.fault(full, periods, good_plan(full, periods, 10)) is none

  overfull = with_first_booked(9, month)
  expect good_plan(overfull, periods) fails NotEnoughTime { period } and period == month
  expect cheapest_plan(overfull, periods) fails NotEnoughTime { period } and period == month
}

test "a shortage that can't be made sure of is put down to the limit on states" {
  // Each month has time for one and a half, so no plan gets through month 12.
  items = certificates[..14].map(item => Item { ..item, renewal_time: 2 })
  periods = limited(500, List.filled(13, 3))
  expect good_plan(items, periods, 3) fails TooManyStates { max_states: 3 }
  expect cheapest_plan(items, periods, 3) fails TooManyStates { max_states: 3 }
}

test "twenty parts are levelled for no more than it costs by hand" {
  set_time_limit(120s)
  periods = five_years(:limited(1500, 24))
  expect last_moment_plan(twenty_parts, periods) fails Overfull {
    period: 17,
    time_needed: 42,
    time_limit: 24,
  }

  plan = good_plan(twenty_parts, periods)
  expect model.fault(twenty_parts, periods, plan) is none
  expect plan.cost <= 48_550 and plan.cost <= good_plan(twenty_parts, periods, 1).cost
}

test "they still fit in half the time, even at the lowest limit on states" {
  periods = five_years(:limited(1500, 12))
  expect model.fault(twenty_parts, periods, good_plan(twenty_parts, periods, 1)) is none
}

test "a plan that may not be the cheapest isn't called that" {
  set_time_limit(120s)
  expect cheapest_plan(twenty_parts, five_years(:limited(1500, 24)), 50) fails TooManyStates {
    max_states: 50,
  }
}

test "a limit that no visit could reach changes nothing" {
  Machine { items, periods } = large_machine(16, 36, seed: 1)
  timed = items.map(item => Item { ..item, renewal_time: 2, removal_time: 1 })
  expect good_plan(timed, with_time_limit(periods, 48), 5) == good_plan(timed, periods, 5)
}
