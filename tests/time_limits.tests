// Periods are months, and times are hours.
import renewals {
  Item, NoPlan, NotEnoughTime, Overfull, Period, cheapest_plan, good_plan, last_moment_plan,
}
import ./calls { Call, plan_by }
import ./helpers { calendar, limited, outline }
import ./samples { belt_drive }

// Month 4 is blocked, and the long months allow 8 hours.
fn year(limit: Int, long_months: [Int] = []) -> List<Period> {
  var periods = limited(500, List.filled_by(12, at => if long_months.has(at) { 8 } else { limit }))
  periods[4] = :blocked
  periods
}

test "with no limits, or with time for the longest visit, the cheapest plan is as it was" {
  plan = cheapest_plan(belt_drive, each(calendar(12, 500, [4]), year(6)))
  expect outline(plan) == "3: filter belt; 9: filter" and plan.cost == 1220
  expect plan.visits.map(visit => visit.time) == [6, 1]
}

test "work that doesn't fit together is done at separate visits" {
  periods = year(5)
  late = last_moment_plan(belt_drive, periods)
  expect outline(late) == "3: filter; 5: belt; 9: filter" and late.cost == 1720
  expect good_plan(belt_drive, periods) == late and cheapest_plan(belt_drive, periods) == late
}

test "a period that's too short for one item is still used for another" {
  late = last_moment_plan(belt_drive, year(4, [1, 7]))
  expect outline(late) == "1: belt; 3: filter; 7: belt; 9: filter" and late.cost == 2360

  plan = cheapest_plan(belt_drive, year(4, [1, 7]))
  expect outline(plan) == "1: filter belt; 7: filter belt" and plan.cost == 1360
}

test "short periods strand an item as blocked ones do" {
  periods = year(4, [1])
  expect last_moment_plan(belt_drive, periods) fails NoPlan { item: "belt", period: 10 }
  expect good_plan(belt_drive, periods) fails NoPlan { item: "belt", period: 10 }
  expect cheapest_plan(belt_drive, periods) fails NoPlan { item: "belt", period: 10 }
}

test "a period is too short for an item if there's no time to take off the circle that it's in" {
  call = each(Call.all)
  left = Item { name: "left", lifetime: 3, renewal_cost: 10, removal_cost: 5, behind: ["right"] }
  right = Item { name: "right", lifetime: 9, renewal_cost: 20, removal_cost: 7, behind: ["left"] }
  items = [left, right].map(item => Item { ..item, renewal_time: 1, removal_time: 2 })
  plan = plan_by(call, items, limited(100, [5, 5, 5, 4, 5]))
  expect outline(plan) == "2: left" and plan.cost == 122
  expect plan.visits[0].removed.keys() == ["left", "right"] and plan.visits[0].time == 5
  expect plan_by(call, items, limited(100, [4, 4, 4, 4, 4])) fails NoPlan {
    item: "left",
    period: 3,
  }
}

test "a stranded item is named in a large problem, though an earlier month is overfull" {
  plugs = List.filled_by(500, at => Item { ..belt_drive[0], name: "plug {at}" })
  (items, periods) = (plugs + belt_drive, year(4, [1]))
  expect last_moment_plan(items, periods) fails NoPlan { item: "belt", period: 10 }
  expect good_plan(items, periods, 1) fails NoPlan { item: "belt", period: 10 }
  expect cheapest_plan(items, periods, 1) fails NoPlan { item: "belt", period: 10 }
}

test "an overdue item has no plan if period 0 is too short, but work of no time fits a limit of 0" {
  overdue = Item { ..belt_drive[0], age: 9 }
  expect last_moment_plan([overdue], limited(1, [0, 9])) fails NoPlan { item: "filter", period: 0 }

  instant = Item { ..overdue, renewal_time: 0 }
  expect outline(last_moment_plan([instant], limited(1, [0, 9]))) == "0: filter"
}

fn behind_cover(name: Str) -> Item {
  Item { name, age: 8, lifetime: 10, renewal_cost: 40, behind: ["cover"], renewal_time: 3 }
}

const gearbox: List<Item> = [
  Item { name: "cover", lifetime: 100, renewal_cost: 90, removal_cost: 60, removal_time: 2 },
  behind_cover("seal"),
  behind_cover("bearing"),
]

fn four_months(limit: Int) -> List<Period> {
  [600, 550, 500, 500].map(cost => Period.limited(cost, limit))
}

test "a visit may take just as long as its limit" {
  periods = four_months(8)
  late = last_moment_plan(gearbox, periods)
  expect outline(late) == "2: seal bearing" and late.visits[0].time == 8 and late.cost == 640
  expect good_plan(gearbox, periods) == late and cheapest_plan(gearbox, periods) == late
}

test "the last-moment plan moves nothing to make room" {
  expect last_moment_plan(gearbox, four_months(7)) fails Overfull {
    period: 2,
    time_needed: 8,
    time_limit: 7,
  }
}

test "the cheapest plan takes a cover off twice, if there's no time to do it all at once" {
  plan = cheapest_plan(gearbox, four_months(7))
  expect plan.visits.map(visit => (visit.period, visit.time)) == [(1, 5), (2, 5)]
    and plan.cost == 1250
}

test "items that can't all fit give the first period that no plan gets through" {
  items = ["a", "b", "c"].map(name => Item {
    name,
    age: 9,
    lifetime: 10,
    renewal_cost: 40,
    renewal_time: 4,
  })

  periods = limited(500, [4, 4, 4, 4])
  expect last_moment_plan(items, periods) fails Overfull {
    period: 1,
    time_needed: 12,
    time_limit: 4,
  }

  expect good_plan(items, periods) fails NotEnoughTime { period: 1 }
  expect cheapest_plan(items, periods) fails NotEnoughTime { period: 1 }

  // Items that aren't due until later don't hide that.
  later =
    List.filled_by(100, at => Item { name: "{at}", lifetime: 3, renewal_cost: 1, renewal_time: 1 })
  expect good_plan(items + later, periods) fails NotEnoughTime { period: 1 }
}

test "an item is renewed several visits early, where there's time for it" {
  items = [
    Item { name: "pump", age: 2, lifetime: 2, renewal_cost: 10, renewal_time: 2 },
    Item { name: "valve", age: 5, lifetime: 10, renewal_cost: 30, renewal_time: 3 },
  ]

  periods = limited(500, [5, 3, 3, 3, 3, 3])
  late = last_moment_plan(items, periods)
  expect outline(late) == "0: pump; 2: pump; 4: pump; 5: valve" and late.cost == 2060

  plan = cheapest_plan(items, periods)
  expect outline(plan) == "0: pump valve; 2: pump; 4: pump" and plan.cost == 1560
}
