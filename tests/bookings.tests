// Periods are months, and times are hours.
import renewals { Item, NotEnoughTime, Overfull, cheapest_plan, good_plan, last_moment_plan }
import ./calls { Call, plan_by }
import ./helpers { calendar, limited, outline }
import ./samples { belt_drive, booked, without_times }

const drive = without_times(belt_drive)
const year = calendar(12, 500, [4])

test "a booking isn't moved to save a visit" {
  items = booked(drive, [("belt", 5)])
  late = last_moment_plan(items, year)
  expect outline(late) == "3: filter; 5: belt; 9: filter" and late.cost == 1720
  expect good_plan(items, year) == late and cheapest_plan(items, year) == late
}

test "a lifetime starts again at a booking, and other renewals share its visit" {
  items = booked(drive, [("belt", 2)])
  late = last_moment_plan(items, year)
  expect outline(late) == "2: belt; 3: filter; 9: filter; 11: belt" and late.cost == 2360

  plan = cheapest_plan(items, year)
  expect [6, 7, 8].any(month => outline(plan) == "2: filter belt; {month}: filter belt")
  expect plan.cost == 1360
}

test "an item can be booked for period 0" {
  items = booked(drive, [("filter", 0)])
  late = last_moment_plan(items, year)
  expect outline(late) == "0: filter; 5: belt; 6: filter" and late.cost == 1720

  plan = cheapest_plan(items, year)
  expect outline(plan) == "0: filter belt; 6: filter belt" and plan.cost == 1360
}

test "an item that's both overdue and booked for period 0 is only paid for once" {
  belt = Item { name: "belt", age: 9, lifetime: 3, renewal_cost: 10, booked_period: 0 }
  plan = plan_by(each(Call.all), [belt], calendar(4, 500))
  expect outline(plan) == "0: belt; 3: belt" and plan.visits.map(visit => visit.cost) == [510, 510]
}

test "a booked item is renewed and charged for, though it would have lasted to the horizon" {
  items = booked(drive, [("guard", 3)])
  late = last_moment_plan(items, year)
  expect outline(late) == "3: filter guard; 5: belt; 9: filter" and late.cost == 1870

  plan = cheapest_plan(items, year)
  expect [6, 7, 8, 9].any(month => outline(plan) == "3: filter guard belt; {month}: filter")
  expect plan.visits[0].cost == 770 and plan.cost == 1310
}

test "two bookings for one period share a visit" {
  items = booked(drive, [("filter", 1), ("belt", 1)])
  late = last_moment_plan(items, year)
  expect outline(late) == "1: filter belt; 7: filter; 10: belt" and late.cost == 1860

  plan = cheapest_plan(items, year)
  expect [6, 7].any(month => outline(plan) == "1: filter belt; {month}: filter belt")
  expect plan.cost == 1360
}

test "a booking at or past the horizon is ignored" {
  items = booked(drive, [("guard", each(12, 13, Int.max_value()))])
  late = last_moment_plan(items, year)
  expect late == last_moment_plan(drive, year) and late.cost == 1720
  expect good_plan(items, year) == good_plan(drive, year)

  plan = cheapest_plan(items, year)
  expect plan == cheapest_plan(drive, year) and plan.cost == 1220
}

test "an item that wouldn't last until its booking is renewed before then too" {
  items = booked(drive, [("belt", 6)])
  expect outline(last_moment_plan(items, year)) == "3: filter; 5: belt; 6: belt; 9: filter"
  expect cheapest_plan(items, year).cost == 1360
}

test "a booking that gains nothing is still kept" {
  (month, periods) = (each(0, 11), calendar(12, 500))
  items = [Item { name: "frame", lifetime: Int.max_value(), renewal_cost: 7, booked_period: month }]
  late = last_moment_plan(items, periods)
  expect outline(late) == "{month}: frame" and late.cost == 507
  expect good_plan(items, periods) == late and cheapest_plan(items, periods) == late
}

test "other work makes room for a booking, but a booking never does" {
  belt = Item { name: "belt", lifetime: 2, renewal_cost: 1, renewal_time: 3 }
  seal = Item { ..belt, name: "seal", lifetime: 9, booked_period: 2 }
  periods = limited(500, [5, 5, 5])
  expect last_moment_plan([belt, seal], periods) fails Overfull {
    period: 2,
    time_needed: 6,
    time_limit: 5,
  }

  expect outline(cheapest_plan([belt, seal], periods)) == "1: belt; 2: seal"

  both = [Item { ..belt, booked_period: 2 }, seal]
  expect good_plan(both, periods) fails NotEnoughTime { period: 2 }
  expect cheapest_plan(both, periods) fails NotEnoughTime { period: 2 }
}
