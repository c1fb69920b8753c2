// Plans when to renew items that have different lifetimes, when every visit has a cost of its own.
//
// Time is counted in periods of any length, from 0. A visit happens at the start of its period, and
// the horizon is the end of the last period.

pub module

import ./planner/last_moment
import ./planner/problem { Problem }
import ./planner/rules {
  can_be_planned, can_each_get_through, has_limits, is_same_or_cheaper, is_sound_and_fits,
  renews_at_last_moments,
}
import ./planner/strategy { Planner, good_plan_limit }

// An amount in any one unit, such as cents.
pub type Cost = Int where it >= 0

// How long work takes, in any one unit, such as hours.
pub type Time = Int where it >= 0

// A number of periods.
pub type Age = Int where it >= 0
pub type Lifetime = Int where it >= 1

// Which period, counted from 0.
pub type PeriodNumber = Int where it >= 0

// The most states that a search keeps for any one period, and the most choices for any one visit.
pub type StateLimit = Int where it >= 1

pub data Item {
  name: Text,
  // The periods that it has run before period 0.
  age: Age = 0,
  // The periods that a new one may run. If its age is this or more, it's due in period 0.
  lifetime: Lifetime,
  renewal_cost: Cost,
  // The cost of taking it off and putting it or a new one on. It's paid once at each visit where
  // the item is renewed or is in the way.
  removal_cost: Cost = 0,
  // The names of the items that must come off to reach it. So must those that they're behind.
  behind: List<Text> = [],
  // These count towards a visit's time just as the two costs count towards its cost.
  renewal_time: Time = 0,
  removal_time: Time = 0,
  // Every plan renews it in this period, however much life it has left. A booking at or past the
  // horizon is ignored.
  booked_period: PeriodNumber? = none,
}

// An open period holds what a visit in it costs. A limited one is open too, but only for a visit
// that takes no longer than its limit.
pub type Period = open(Cost) | limited(cost: Cost, time_limit: Time) | blocked

// Both sets hold names, in the order that the items were given.
pub data Visit {
  period: Size,
  renewed: Set<Text>,
  // The items that are renewed, and those that are in their way.
  removed: Set<Text>,
  // The cost of the visit itself, its removals and its renewals.
  cost: Cost,
  // The time of its removals and its renewals.
  time: Time,
}

// The visits are in order of their periods, and the cost is their total.
pub data Plan { visits: List<Visit>, cost: Cost }

pub data DuplicateName { name: Text }

// The item is said to be behind something that isn't one of the items.
pub data UnknownItem { item: Text, behind: Text }

// The item is booked for a period that's blocked, or too short for it even if nothing else is
// renewed.
pub data BlockedBooking { item: Text, period: Size }

// This is the first period that the item can't get through, even if nothing else is renewed.
pub data NoPlan { item: Text, period: Size }

// This is the first of the last-moment plan's visits that doesn't fit. Another plan may fit.
pub data Overfull { period: Size, time_needed: Time, time_limit: Time }

// Each item could get through alone, but this is the first period that no plan gets them all
// through.
pub data NotEnoughTime { period: Size }

// Renewing every item once, or in every open period, would cost more than an Int can hold.
pub data CostsTooLarge {}

// Renewing every item at one visit would take longer than an Int can hold.
pub data TimesTooLarge {}

// The search couldn't make sure of the cheapest plan, or where there are time limits, of whether
// any plan fits and how far one can get.
pub data TooManyStates { max_states: StateLimit }

DuplicateName is Shown {
  fn text(self) -> Text { "more than one item is named {@name}" }
}

UnknownItem is Shown {
  fn text(self) -> Text { "{@item} is behind {@behind}, but no item has that name" }
}

BlockedBooking is Shown {
  fn text(self) -> Text {
    "{@item} is booked for period {@period}, which is blocked or too short for it"
  }
}

NoPlan is Shown {
  fn text(self) -> Text {
    "{@item} would pass its lifetime in period {@period}, "
      + "as every period to renew it in is blocked or too short for it"
  }
}

Overfull is Shown {
  fn text(self) -> Text {
    "renewing at the last moment takes {@time_needed} in period {@period}, "
      + "which only allows {@time_limit}"
  }
}

NotEnoughTime is Shown {
  fn text(self) -> Text {
    "no plan gets through period {@period}, as there's too little time for the work that's due by then"
  }
}

CostsTooLarge is Shown {
  fn text(self) -> Text {
    "the costs could add up to more than an Int holds, so use a larger unit"
  }
}

TimesTooLarge is Shown {
  fn text(self) -> Text {
    "the times could add up to more than an Int holds, so use a larger unit"
  }
}

TooManyStates is Shown {
  fn text(self) -> Text {
    "the search needs more than {@max_states} states, so raise max_states, "
      + "or use good_plan if this was cheapest_plan"
  }
}

// Makes the booked renewals, and otherwise renews each item in the last period that's open and long
// enough for it, before it would pass its lifetime. It moves nothing to make room.
pub fn last_moment_plan(items: [Item], periods: [Period]) -> Plan
    fails BlockedBooking | CostsTooLarge | DuplicateName | NoPlan | Overfull | TimesTooLarge | UnknownItem {
  claim if succeeds { is_sound_and_fits(items, periods, result) }
  claim if succeeds { renews_at_last_moments(items, periods, result.visits) }
  claim never panics
  claim terminates

  claim if not has_limits(periods) { succeeds == can_be_planned(items, periods) }
  claim (succeeds or fails Overfull(_)) == can_each_get_through(items, periods)
  claim if fails DuplicateName(error) { rules.is_name_of_two(items, error.name) }
  claim if fails UnknownItem(error) { rules.is_unknown_obstacle(items, error.item, error.behind) }
  claim if fails CostsTooLarge(_) { not rules.has_costs_that_fit(items, periods) }
  claim if fails TimesTooLarge(_) { not rules.has_times_that_add_up(items) }
  claim (fails BlockedBooking(_))
    == (rules.is_well_formed(items, periods) and not rules.are_bookings_open(items, periods))
  claim if fails BlockedBooking(error) {
    rules.is_blocked_booking(items, periods, error.item, error.period)
  }

  claim if fails NoPlan(error) { rules.is_dead_end(items, periods, error.item, error.period) }
  claim if fails Overfull(error) { rules.is_overfull_at_last_moments(items, periods, error) }

  problem = Problem.new(items, periods)
  plan = last_moment.plan(problem)
  if problem.first_overfull(plan.visits) is some(error) { fail error }
  plan
}

// Returns the cheapest of the plans that fit. That can take a search that grows exponentially
// with the number of items, so it fails if it would have to keep more than max_states. It first
// calls good_plan at its default limit, whatever max_states is.
pub fn cheapest_plan(items: [Item], periods: [Period], max_states: StateLimit = 5_000) -> Plan
    fails BlockedBooking | CostsTooLarge | DuplicateName | NoPlan | NotEnoughTime | TimesTooLarge | TooManyStates | UnknownItem {
  claim if succeeds { is_sound_and_fits(items, periods, result) }
  claim if succeeds and last_moment_plan(items, periods) returns late {
    is_same_or_cheaper(result, late)
  }

  claim if succeeds and good_plan(items, periods) returns good { is_same_or_cheaper(result, good) }
  claim never panics
  claim terminates

  claim if not has_limits(periods) {
    (succeeds or fails TooManyStates(_)) == can_be_planned(items, periods)
  }

  claim (succeeds or fails TooManyStates(_) or fails NotEnoughTime(_))
    == can_each_get_through(items, periods)
  claim if fails DuplicateName(error) { rules.is_name_of_two(items, error.name) }
  claim if fails UnknownItem(error) { rules.is_unknown_obstacle(items, error.item, error.behind) }
  claim if fails CostsTooLarge(_) { not rules.has_costs_that_fit(items, periods) }
  claim if fails TimesTooLarge(_) { not rules.has_times_that_add_up(items) }
  claim (fails BlockedBooking(_))
    == (rules.is_well_formed(items, periods) and not rules.are_bookings_open(items, periods))
  claim if fails BlockedBooking(error) {
    rules.is_blocked_booking(items, periods, error.item, error.period)
  }

  claim if fails NoPlan(error) { rules.is_dead_end(items, periods, error.item, error.period) }
  claim if fails NotEnoughTime(error) { rules.is_first_impassable(items, periods, error.period) }
  claim if fails TooManyStates(error) { error.max_states == max_states }

  Planner.new(Problem.new(items, periods)).cheapest_plan(max_states)
}

// Returns a plan however large the search would grow, by trying only the most promising states, or
// where time is short, by moving renewals about. It works for longer the higher max_states is. The
// plan may not be the cheapest, but it never costs more than the last-moment plan, or than the one
// for a limit of 1. It can only fail for lack of time or of states if the last-moment plan doesn't
// fit.
pub fn good_plan(items: [Item], periods: [Period], max_states: StateLimit = good_plan_limit) -> Plan
    fails BlockedBooking | CostsTooLarge | DuplicateName | NoPlan | NotEnoughTime | TimesTooLarge | TooManyStates | UnknownItem {
  claim if succeeds { is_sound_and_fits(items, periods, result) }
  claim if last_moment_plan(items, periods) returns late {
    succeeds and is_same_or_cheaper(result, late)
  }

  claim never panics
  claim terminates

  claim if not has_limits(periods) { succeeds == can_be_planned(items, periods) }
  claim (succeeds or fails TooManyStates(_) or fails NotEnoughTime(_))
    == can_each_get_through(items, periods)
  claim if fails DuplicateName(error) { rules.is_name_of_two(items, error.name) }
  claim if fails UnknownItem(error) { rules.is_unknown_obstacle(items, error.item, error.behind) }
  claim if fails CostsTooLarge(_) { not rules.has_costs_that_fit(items, periods) }
  claim if fails TimesTooLarge(_) { not rules.has_times_that_add_up(items) }
  claim (fails BlockedBooking(_))
    == (rules.is_well_formed(items, periods) and not rules.are_bookings_open(items, periods))
  claim if fails BlockedBooking(error) {
    rules.is_blocked_booking(items, periods, error.item, error.period)
  }

  claim if fails NoPlan(error) { rules.is_dead_end(items, periods, error.item, error.period) }
  claim if fails NotEnoughTime(error) { rules.is_first_impassable(items, periods, error.period) }
  claim if fails TooManyStates(error) { error.max_states == max_states }

  Planner.new(Problem.new(items, periods)).good_plan(max_states)
}
