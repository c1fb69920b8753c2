import renewals { Item, Period, cheapest_plan, good_plan, last_moment_plan }
import ./helpers { calendar, outline }

fn filter() -> Item { Item { name: "filter", lifetime: 4, renewal_cost: 10 } }

fn belt() -> Item { Item { name: "belt", lifetime: 5, renewal_cost: 40 } }

test "an item is renewed early to save a visit" {
  plan = cheapest_plan([filter(), belt()], calendar(8, 100))
  expect outline(plan) == "4: filter belt" and plan.cost == 150
}

test "it isn't if that would take another renewal, which costs more than the visits" {
  plan = cheapest_plan([filter(), belt()], calendar(10, 20))
  expect outline(plan) == "4: filter; 5: belt; 8: filter" and plan.cost == 120
}

test "the last-moment plan wins a tie" {
  // The belt could be renewed with the filter for the same cost, since the later visit is free.
  periods = [100, 100, 100, 100, 100, 0, 100, 100].map(cost => Period.open(cost))
  late = last_moment_plan([filter(), belt()], periods)
  expect outline(late) == "4: filter; 5: belt"
  expect cheapest_plan([filter(), belt()], periods) == late
  expect good_plan([filter(), belt()], periods) == late
}

test "a visit moves to a cheaper period" {
  var periods = calendar(6, 100)
  periods[2] = :open(30)
  expect outline(cheapest_plan([filter()], periods)) == "2: filter"
}

test "two cheap visits can beat one dear one" {
  periods = [5, 5, 99, 99, 99, 5, 99, 99].map(cost => Period.open(cost))
  expect outline(cheapest_plan([filter()], periods)) == "1: filter; 5: filter"
}

test "a free visit isn't made if there's nothing to do" {
  expect cheapest_plan([filter()], calendar(4, 0)).visits.is_empty()
  expect cheapest_plan([], calendar(each(0, 4), 0)).visits.is_empty()
}

fn behind_cover(name: Str, age: Int, lifetime: Int) -> Item {
  Item { name, age, lifetime, renewal_cost: 10, behind: ["cover"] }
}

fn cover() -> Item {
  Item { name: "cover", lifetime: 99, renewal_cost: 0, removal_cost: 500 }
}

test "an item is renewed while its cover is off, though it would last until a later visit" {
  items = [cover(), behind_cover("seal", 5, 9), behind_cover("bearing", 0, 9), filter()]
  plan = cheapest_plan(items, calendar(12, 1))
  expect outline(plan) == "4: seal bearing filter; 8: filter"
  expect plan.cost == 542
}

test "items that are due at different times can all be renewed while their cover is off" {
  parts = [behind_cover("seal", 5, 9), behind_cover("bearing", 0, 9), behind_cover("ring", 0, 10)]
  plan = cheapest_plan([cover(), filter()] + parts, calendar(12, 1))
  expect outline(plan) == "4: filter seal bearing ring; 8: filter"
}

test "it waits if the cover has to come off again in time" {
  items = [cover(), behind_cover("seal", 0, 4), behind_cover("bearing", 0, 9)]
  expect outline(cheapest_plan(items, calendar(12, 1))) == "4: seal; 8: seal bearing"
}

test "many items that are alike are decided together" {
  plugs = List.filled_by(200, number => behind_cover("plug {number}", 0, 9))
  plan = cheapest_plan([cover(), behind_cover("seal", 5, 9), filter()] + plugs, calendar(12, 1))
  expect plan.visits.map(visit => visit.renewed.size) == [202, 1]
}
