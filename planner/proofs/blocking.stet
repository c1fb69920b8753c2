// Why blocking periods gains no plan, and loses none if they're too short for every item.
part of blocking

spec fn blocks_only_short(items: [Item], periods: [Period], fewer: [Period]) -> Bool {
  blocks_more(periods, fewer) and every period in 0..periods.size {
    if fewer[period] is :blocked {
      every item in items { not rules.is_open_for(items, item, periods, period) }
    }
  }
}

proof fn a_plan_fits_more_periods(items: [Item], periods: [Period], fewer: [Period], plan: Plan) {
  require blocks_more(periods, fewer)

  claim if rules.is_sound_and_fits(items, fewer, plan) {
    rules.is_sound_and_fits(items, periods, plan)
  }
}

proof fn no_plan_needs_a_short_period(
  items: [Item],
  periods: [Period],
  fewer: [Period],
  plan: Plan,
) {
  require rules.has_known_obstacles(items) and blocks_only_short(items, periods, fewer)

  claim if rules.is_sound_and_fits(items, periods, plan) {
    rules.is_sound_and_fits(items, fewer, plan)
  }

  if rules.is_sound_and_fits(items, periods, plan) {
    prove every visit in plan.visits { rules.is_open(fewer, visit.period) } by {
      refusals.right_work_can_be_done(items, visit.renewed, visit.removed)
      prove any item in items { visit.renewed.has(item.name) }
    }
  }
}

proof fn short_periods_change_no_refusal(items: [Item], periods: [Period], fewer: [Period]) {
  require rules.is_well_formed(items, periods) and blocks_only_short(items, periods, fewer)

  claim rules.can_be_planned(items, fewer) == rules.can_be_planned(items, periods)

  prove every visits: List<Visit> {
    if rules.would_work(items, fewer, visits) { rules.would_work(items, periods, visits) }
  }

  prove every visits: List<Visit> {
    if rules.would_work(items, periods, visits) {
      rules.would_work(items, fewer, visits.filter(visit => rules.is_open(fewer, visit.period)))
    }
  }
}
