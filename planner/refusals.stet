// What follows from the rules about which problems have a plan. Only proofs use this.
import ../renewals { Item, Period, Plan, Visit }
import ./rules

pub proof fn right_work_can_be_done(items: [Item], renewed: Set<Text>, removed: Set<Text>) {
  require rules.has_known_obstacles(items) and rules.is_right_work(items, renewed, removed)

  claim rules.is_enough_off(items, renewed, removed)
}

pub proof fn less_is_quicker(
  items: [Item],
  renewed: Set<Text>,
  removed: Set<Text>,
  more_renewed: Set<Text>,
  more_removed: Set<Text>,
) {
  require every item in items {
    if renewed.has(item.name) { more_renewed.has(item.name) }
  }

  require every item in items {
    if removed.has(item.name) { more_removed.has(item.name) }
  }

  claim rules.time_of(items, renewed, removed) <= rules.time_of(items, more_renewed, more_removed)
}

pub proof fn a_plan_shows_that_there_is_one(items: [Item], periods: [Period], plan: Plan) {
  require rules.is_well_formed(items, periods) and rules.is_sound_and_fits(items, periods, plan)

  claim rules.can_be_planned(items, periods)

  prove every visit in plan.visits { rules.is_enough_off(items, visit.renewed, visit.removed) } by {
    right_work_can_be_done(items, visit.renewed, visit.removed)
  }
}

pub proof fn no_plan_strands_an_item(items: [Item], periods: [Period]) {
  claim if rules.can_be_planned(items, periods) { rules.can_each_get_through(items, periods) }

  prove every visits: List<Visit> {
    if rules.would_work(items, periods, visits) {
      rules.are_bookings_open(items, periods) and every item in items {
        every period in 0..periods.size { not rules.is_stranded(items, item, periods, period) }
      }
    }
  }
}
