// Tests a finished plan against the user's own input, so that nothing rests on the search.
import ../renewals { Item, Period, Plan, Visit }
import ./rules

// Each visit's work and price are proved where it's made, and this tests the rest.
pub fn checked(items: [Item], periods: [Period], take plan: Plan) -> Plan {
  proved require every visit in plan.visits { rules.has_right_price(items, periods, visit) }
  proved require every visit in plan.visits { rules.has_right_work(items, visit) }
  proved require plan.cost == plan.visits.sum(visit => visit.cost)

  claim identical(result, old plan)
  claim rules.is_sound(items, periods, result)

  if not is_in_order(plan.visits) { panic("the visits are out of order") }
  if not items.all(item => lasts(item, plan.visits, periods.size)) {
    panic("an item would pass its lifetime")
  }

  plan
}

fn is_in_order(visits: [Visit]) -> Bool {
  claim result == rules.is_in_order(visits)

  for at in 1..visits.size {
    if visits[at - 1].period >= visits[at].period { return false }
  }

  true
}

fn lasts(item: Item, visits: [Visit], horizon: Size) -> Bool {
  claim if result { rules.lasts(item, visits, horizon) }

  var good_until = max(item.lifetime - item.age, 0)
  for visit in visits {
    invariant rules.lasts(item, visits, good_until)

    if visit.renewed.has(item.name) and visit.period <= good_until {
      good_until = visit.period + min(item.lifetime, horizon)
    }
  }

  good_until >= horizon
}
