// Every other proof trusts planner/rules.stet, and would still pass if a rule there said too
// little. These show that the rules prevent the harm that they're meant to, and turn down wrong
// plans. The last compares two calls, which a claim on either one can't do.
import ./planner/refusals
import ./planner/rules
import ./renewals { Item, Period, Plan, StateLimit, Visit, good_plan }

// Counts an item's age as its owner would, up to the end of this period.
spec fn age_after(item: Item, visits: [Visit], period: Int) -> Int {
  decreases period + 1

  if period < 0 { return item.age }
  is_renewed = any visit in visits { visit.period == period and visit.renewed.has(item.name) }
  if is_renewed { 1 } else { age_after(item, visits, period - 1) + 1 }
}

pub proof fn nothing_runs_when_it_is_too_old(items: [Item], periods: [Period], plan: Plan) {
  require rules.is_sound(items, periods, plan)

  claim every item in items {
    every period in 0..periods.size { age_after(item, plan.visits, period) <= item.lifetime }
  } by {
    age_is_no_more_than_time_passed(item, plan.visits, period)
  }
}

proof fn age_is_no_more_than_time_passed(item: Item, visits: [Visit], period: Int) {
  require period >= -1
  decreases period + 1

  claim age_after(item, visits, period) <= item.age + period + 1
  claim every visit in visits {
    if visit.renewed.has(item.name) and visit.period <= period {
      age_after(item, visits, period) <= period + 1 - visit.period
    }
  }

  if period >= 0 { age_is_no_more_than_time_passed(item, visits, period - 1) }
}

pub proof fn no_booking_is_dropped_or_moved(items: [Item], periods: [Period], plan: Plan) {
  require rules.is_sound(items, periods, plan)

  claim every item in items {
    every period in 0..periods.size {
      if item.booked_period == period {
        any visit in plan.visits { visit.period == period and visit.renewed.has(item.name) }
      }
    }
  }
}

pub proof fn a_blocked_booking_leaves_no_plan(
  items: [Item],
  periods: [Period],
  name: Text,
  period: Int,
) {
  require rules.is_blocked_booking(items, periods, name, period)

  claim periods[period] is not :open(_) and not rules.can_be_planned(items, periods)
}

pub proof fn nobody_is_told_that_a_period_with_no_limit_is_impossible(
  items: [Item],
  periods: [Period],
  name: Text,
  period: Int,
) {
  require rules.is_dead_end(items, periods, name, period)

  claim periods[period] is not :open(_)
}

pub proof fn a_stranded_item_leaves_no_plan(
  items: [Item],
  periods: [Period],
  name: Text,
  period: Int,
) {
  require rules.is_dead_end(items, periods, name, period)

  claim not rules.can_be_planned(items, periods)

  refusals.no_plan_strands_an_item(items, periods)
}

// So NotEnoughTime means that there's no plan at all, and that its period really is the first.
pub proof fn a_shortage_divides_the_horizons(
  items: [Item],
  periods: [Period],
  period: Int,
  horizon: Int,
) {
  require rules.is_first_impassable(items, periods, period) and 0 <= horizon <= periods.size

  claim rules.can_be_planned(items, periods[..horizon]) == (horizon <= period)

  if horizon <= period {
    a_plan_serves_a_nearer_horizon(items, periods[..period], horizon)
  } else {
    a_plan_serves_a_nearer_horizon(items, periods[..horizon], period + 1)
  }
}

proof fn a_plan_serves_a_nearer_horizon(items: [Item], periods: [Period], horizon: Int) {
  require 0 <= horizon <= periods.size

  claim if rules.can_be_planned(items, periods) { rules.can_be_planned(items, periods[..horizon]) }

  prove every visits: List<Visit> {
    if rules.would_work(items, periods, visits) {
      rules.would_work(items, periods[..horizon], visits.filter(visit => visit.period < horizon))
    }
  }
}

// A plan that fits counts as one, so can_be_planned can't be too strict.
pub proof fn no_refusal_is_true_if_a_plan_fits(items: [Item], periods: [Period], plan: Plan) {
  require rules.is_well_formed(items, periods) and rules.is_sound_and_fits(items, periods, plan)

  claim rules.can_be_planned(items, periods)

  refusals.a_plan_shows_that_there_is_one(items, periods, plan)
}

// Adds up the work from the items themselves, whatever time a visit reports.
pub proof fn no_period_is_given_more_work_than_it_allows(
  items: [Item],
  periods: [Period],
  plan: Plan,
) {
  require rules.is_sound_and_fits(items, periods, plan)

  claim every visit in plan.visits {
    if periods[visit.period] is :limited(_, limit) {
      items.sum(item => if visit.renewed.has(item.name) { item.renewal_time } else { 0 })
          + items.sum(item => if visit.removed.has(item.name) { item.removal_time } else { 0 })
        <= limit
    }
  }
}

const covered_belt: List<Item> = [
  Item { name: "cover", lifetime: 3, renewal_cost: 0 },
  Item { name: "belt", lifetime: 3, renewal_cost: 0, behind: ["cover"] },
]

const circle_and_belt: List<Item> = [
  Item { name: "left", lifetime: 3, renewal_cost: 0, behind: ["right"] },
  Item { name: "right", lifetime: 3, renewal_cost: 0, behind: ["left"] },
  Item { name: "belt", lifetime: 3, renewal_cost: 0 },
]

spec fn is_right_work(items: [Item], renewed: [Text], removed: [Text]) -> Bool {
  rules.is_right_work(items, Set.of(renewed), Set.of(removed))
}

pub proof fn a_removal_cannot_be_missing_or_needless() {
  claim is_right_work(covered_belt, ["belt"], ["cover", "belt"])
  claim not is_right_work(covered_belt, ["belt"], ["belt"])
  claim not is_right_work(covered_belt, ["belt"], ["cover"])
  claim not is_right_work(covered_belt, ["cover"], ["cover", "belt"])
}

pub proof fn a_circle_cannot_come_off_for_nothing() {
  claim not is_right_work(circle_and_belt, ["belt"], ["left", "right", "belt"])
}

pub proof fn a_visit_cannot_be_empty_or_name_a_stranger() {
  claim not is_right_work(covered_belt, [], [])
  claim not is_right_work(covered_belt, ["cover", "hose"], ["cover"])
  claim not is_right_work(covered_belt, ["cover"], ["cover", "hose"])
}

const belt: Set<Text> = Set.of(["belt"])
const seal: Set<Text> = Set.of(["seal"])
const worn_belt: Item = Item { name: "belt", age: 1, lifetime: 3, renewal_cost: 0 }

spec fn renewal(names: Set<Text>, period: Size) -> Visit {
  Visit { period, renewed: names, removed: names, cost: 0, time: 0 }
}

pub proof fn a_renewal_cannot_be_late_missing_or_of_another_item() {
  claim rules.lasts(worn_belt, [renewal(belt, 2), renewal(belt, 5)], 8)
  claim not rules.lasts(worn_belt, [renewal(belt, 3), renewal(belt, 5)], 8)
  claim not rules.lasts(worn_belt, [renewal(belt, 2), renewal(belt, 6)], 8)
  claim not rules.lasts(worn_belt, [renewal(belt, 2), renewal(belt, 5)], 9)
  claim not rules.lasts(worn_belt, [renewal(belt, 2), renewal(seal, 5)], 8)
}

const booked_belt: Item = Item { name: "belt", lifetime: 99, renewal_cost: 0, booked_period: 2 }

pub proof fn a_booked_renewal_cannot_be_early_late_or_of_another_item() {
  claim rules.gets_through(booked_belt, [renewal(belt, 2)], 8)
  claim not rules.gets_through(booked_belt, [renewal(belt, 1), renewal(belt, 3)], 8)
  claim not rules.gets_through(booked_belt, [renewal(seal, 2)], 8)
  claim rules.gets_through(booked_belt, [], 2) and not rules.gets_through(booked_belt, [], 3)
}

pub proof fn a_period_cannot_have_two_visits() {
  claim not rules.is_in_order([renewal(belt, 1), renewal(seal, 1)])
}

pub proof fn a_higher_limit_never_does_worse_than_the_lowest(
  items: [Item],
  periods: [Period],
  max_states: StateLimit,
) {
  claim if good_plan(items, periods, 1) returns narrowest {
    good_plan(items, periods, max_states) returns plan and rules.is_same_or_cheaper(plan, narrowest)
  }
}
