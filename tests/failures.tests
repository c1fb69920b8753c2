import renewals {
  BlockedBooking, CostsTooLarge, DuplicateName, Item, NoPlan, NotEnoughTime, Overfull, Period,
  TimesTooLarge, UnknownItem,
}
import ./calls { Call, plan_by }
import ./helpers { calendar, limited, part }

test "each call names the item that's given twice" {
  items = [part("lid"), part("belt"), part("seal"), part("belt"), part("hose")]
  expect plan_by(each(Call.all), items, []) fails DuplicateName { name: "belt" }
}

test "each call names the unknown obstacle, and the item that's behind it" {
  items = [part("lid"), part("belt", behind: ["lid", "guard", "seal"]), part("seal")]
  expect plan_by(each(Call.all), items, []) fails UnknownItem { item: "belt", behind: "guard" }
}

test "each call names the item that's stranded, and the first period that it can't get through" {
  items = [part("lid"), part("belt", lifetime: 3), part("seal")]
  periods = calendar(14, 100, [4, 5, 6, 7, 10, 11, 12])
  expect plan_by(each(Call.all), items, periods) fails NoPlan { item: "belt", period: 6 }
}

test "each call refuses a booking in a blocked period, even if an item is stranded sooner" {
  items = [part("lid", lifetime: each(2, 9)), Item { ..part("belt"), booked_period: 5 }]
  periods = calendar(7, 100, [0, 1, 2, 5])
  expect plan_by(each(Call.all), items, periods) fails BlockedBooking { item: "belt", period: 5 }
}

test "each call refuses a booking in a period that's too short for it and what's in its way" {
  call = each(Call.all)
  lid = Item { ..part("lid"), removal_time: 2 }
  items = [lid, Item { ..part("belt", behind: ["lid"]), renewal_time: 3, booked_period: 1 }]
  expect plan_by(call, items, limited(100, [9, 4])) fails BlockedBooking { item: "belt", period: 1 }
  expect plan_by(call, items, limited(100, [9, 5])).visits.map(visit => visit.period) == [1]
}

test "a booking doesn't save an item that's stranded before or after it" {
  items = [Item { ..part("belt", lifetime: 3), booked_period: each(1, 7) }]
  periods = calendar(9, 100, [4, 5, 6])
  expect plan_by(each(Call.all), items, periods) fails NoPlan { item: "belt", period: 6 }
}

test "each call refuses costs that could overflow, and doesn't call that having no plan" {
  lid = Item { ..part("lid", lifetime: 1), renewal_cost: Int.max_value() }
  items = [lid, Item { ..part("belt"), renewal_cost: 1 }]
  expect plan_by(each(Call.all), items, calendar(2, 0, [0, 1])) fails CostsTooLarge {}
}

test "each call refuses times that could overflow, and takes the longest that can't" {
  call = each(Call.all)
  lid = Item { ..part("lid"), removal_time: Int.max_value() - 1 }
  belt = Item { ..part("belt", lifetime: 1, behind: ["lid"]), renewal_time: 1 }
  expect plan_by(call, [lid, belt], calendar(2, 0)).visits[0].time == Int.max_value()

  longer = Item { ..belt, removal_time: 1 }
  expect plan_by(call, [lid, longer], calendar(2, 0, [0, 1])) fails TimesTooLarge {}
}

const slow_belt = Item { name: "belt", lifetime: 9, renewal_cost: 10, renewal_time: 1 }

test "each call refuses a booking in a period with no time, but reports bad input first" {
  call = each(Call.all)
  belt = Item { ..slow_belt, booked_period: 1 }
  periods: List<Period> = [:open(500), :limited(500, 0), :open(500)]
  expect plan_by(call, [belt], periods) fails BlockedBooking { item: "belt", period: 1 }
  expect plan_by(call, [belt, belt], periods) fails DuplicateName { name: "belt" }
}

test "a period that's too short to use still counts towards an overflow, unlike a blocked one" {
  (call, most) = (each(Call.all), Int.max_value())
  expect plan_by(call, [slow_belt], limited(most, [0, 0])) fails CostsTooLarge {}
  expect plan_by(call, [slow_belt], calendar(2, most, [0, 1])).visits.is_empty()
}

test "each call names a stranded item, even if time runs short sooner" {
  call = each(Call.all)
  worn = ["belt", "seal"].map(name => Item { ..slow_belt, name, lifetime: 10, age: 10 })
  items = worn + [Item { ..slow_belt, name: "hose", lifetime: 3 }]
  periods = limited(500, [1, 1, 1]) + List.filled(3, Period.blocked)
  expect plan_by(call, items, periods) fails NoPlan { item: "hose", period: 5 }

  if call == :last_moment {
    expect plan_by(call, items, periods[..5]) fails Overfull {
      period: 0,
      time_needed: 2,
      time_limit: 1,
    }
  } else {
    expect plan_by(call, items, periods[..5]) fails NotEnoughTime { period: 0 }
  }
}
