// What follows from the rules about which problems have a plan. Only proofs use this.
import ../renewals { Item, Period, Plan, Visit }
import ./rules

pub proof fn right_work_can_be_done(items: [Item], renewed: Set<Text>, removed: Set<Text>) {
  require rules.has_known_obstacles(items) and rules.is_right_work(items, renewed, removed)

  claim rules.is_enough_off(items, renewed, removed)
}

pub proof fn less_is_quicker(
  items: [Item],
  renewed: Set<Text>,
  removed: Set<Text>,
  more_renewed: Set<Text>,
  more_removed: Set<Text>,
) {
  require every item in items {
    if renewed.has(item.name) { more_renewed.has(item.name) }
  }

  require every item in items {
    if removed.has(item.name) { more_removed.has(item.name) }
  }

  claim rules.time_of(items, renewed, removed) <= rules.time_of(items, more_renewed, more_removed)
}

pub proof fn time_is_limited(items: [Item], renewed: Set<Text>, removed: Set<Text>) {
  claim 0 <= rules.time_of(items, renewed, removed) <= rules.all_time(items)
}

pub proof fn a_plan_shows_that_there_is_one(items: [Item], periods: [Period], plan: Plan) {
  require rules.is_well_formed(items, periods) and rules.is_sound_and_fits(items, periods, plan)

  claim rules.can_be_planned(items, periods)

  prove every at in 0..plan.visits.size {
    every earlier in 0..at { plan.visits[earlier].period < plan.visits[at].period }
  }

  prove every visit in plan.visits { rules.is_enough_off(items, visit.renewed, visit.removed) } by {
    right_work_can_be_done(items, visit.renewed, visit.removed)
  }

  prove rules.would_work(items, periods, plan.visits)
}

pub proof fn no_plan_strands_an_item(items: [Item], periods: [Period]) {
  claim if rules.can_be_planned(items, periods) { rules.can_each_get_through(items, periods) }

  prove every visits: List<Visit> {
    if rules.would_work(items, periods, visits) {
      every item in items {
        every period in 0..periods.size { not rules.is_stranded(items, item, periods, period) }
      }
    }
  } by {
    nothing_is_stranded(items, periods, visits)
  }
}

proof fn nothing_is_stranded(items: [Item], periods: [Period], visits: [Visit]) {
  require rules.would_work(items, periods, visits)

  claim every item in items {
    every period in 0..periods.size { not rules.is_stranded(items, item, periods, period) }
  } by {
    prove rules.is_within_lifetime(item, visits, period)
    prove every visit in visits {
      if visit.renewed.has(item.name) { rules.is_open_for(items, item, periods, visit.period) }
    }
  }
}
