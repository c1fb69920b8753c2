// Tests a finished plan against the user's own input, so that nothing rests on the search.
import ../renewals { Item, Period, Plan, Visit }
import ./rules

// Pricing is proved where it's done, and this tests the rest.
pub fn checked(items: [Item], periods: [Period], take plan: Plan) -> Plan {
  proved require every visit in plan.visits { rules.has_right_price(items, periods, visit) }
  proved require plan.cost == plan.visits.sum(visit => visit.cost)

  claim identical(result, old plan)
  claim rules.is_sound(items, periods, result)

  if not is_in_order(plan.visits) { panic("the visits are out of order") }
  if not items.all(item => lasts(item, plan.visits, periods.size)) {
    panic("an item would pass its lifetime")
  }

  if not plan.visits.all(visit => has_right_removals(items, visit)) {
    panic("the wrong items would come off")
  }

  plan
}

fn is_in_order(visits: [Visit]) -> Bool {
  claim result == rules.is_in_order(visits)

  for at in 1..visits.size {
    if visits[at - 1].period >= visits[at].period { return false }
  }

  true
}

fn lasts(item: Item, visits: [Visit], horizon: Size) -> Bool {
  claim if result { rules.lasts(item, visits, horizon) }

  var good_until = max(item.lifetime - item.age, 0)
  for visit in visits {
    invariant rules.lasts(item, visits, good_until)

    if visit.renewed.has(item.name) and visit.period <= good_until {
      good_until = visit.period + min(item.lifetime, horizon)
    }
  }

  good_until >= horizon
}

fn has_right_removals(items: [Item], visit: Visit) -> Bool {
  claim result == rules.has_right_removals(items, visit)

  var in_the_way = Set<Text>()
  for at, item in items {
    invariant every name: Text {
      in_the_way.has(name) == any other in items[..at] {
        other.name != name and visit.removed.has(other.name) and other.behind.has(name)
      }
    }

    if visit.removed.has(item.name) {
      in_the_way.extend(item.behind.filter(name => name != item.name))
    }
  }

  items.all(item => {
    visit.removed.has(item.name) == (visit.renewed.has(item.name) or in_the_way.has(item.name))
  })
}
