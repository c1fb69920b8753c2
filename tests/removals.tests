import renewals { CostsTooLarge, Item, UnknownItem, last_moment_plan }
import ./calls { Call, plan_by }
import ./helpers { calendar, outline, part }

test "whatever is in the way comes off, however deep, and nothing else does" {
  items = [
    part("seal", 2, 1, ["pump"]),
    part("cover", 9, 10),
    part("pump", 9, 100, ["cover"]),
    part("shaft", 9, 500, ["seal"]),
  ]

  plan = last_moment_plan(items, calendar(3, 0))
  expect outline(plan) == "2: seal"
  expect plan.visits[0].removed.keys() == ["seal", "cover", "pump"]
  expect plan.cost == 1111
}

test "an item comes off once a visit, however many reasons there are" {
  items = [
    part("cover", 2, 100),
    part("belt", 2, 10, ["cover", "cover"]),
    part("pulley", 2, 1, ["cover", "belt"]),
  ]

  plan = last_moment_plan(items, calendar(5, 0))
  expect plan.visits.map(visit => visit.cost) == [3111, 3111]
}

test "an item that comes off to reach another goes back on no younger" {
  items = [part("cover", 3, 10), part("belt", 2, 1, ["cover"])]
  expect outline(last_moment_plan(items, calendar(4, 0))) == "2: belt; 3: cover"
}

test "items that are behind each other come off together" {
  items = [part("left", 2, 1, ["right", "left"]), part("right", 9, 10, ["left"])]
  plan = last_moment_plan(items, calendar(3, 0))
  expect outline(plan) == "2: left" and plan.cost == 1011
}

test "a misspelled obstacle is refused" {
  items = [part("cover", 3, 10), part("belt", 2, 1, ["Cover"])]
  expect last_moment_plan(items, []) fails UnknownItem { item: "belt", behind: "Cover" }
}

test "names that only differ in case or spaces are different items" {
  lids: List<Item> = [part("lid", 9, 1), part("Lid", 9, 20), part("lid ", 9, 300)]
  items = (lids + [part("belt", 2, 0, ["Lid"])]).map(item => Item { ..item, renewal_cost: 10 })
  plan = plan_by(each(Call.all), items, calendar(3, 500))
  expect outline(plan) == "2: belt" and plan.cost == 530
  expect plan.visits[0].removed.keys() == ["Lid", "belt"]
}

test "removal costs that could overflow are refused" {
  items = [part("cover", 1, Int.max_value())]
  expect last_moment_plan(items, calendar(2, 0)) fails CostsTooLarge {}
}

test "a visit's time counts each renewal, and each removal once" {
  items = [
    Item { ..part("cover", 9, 0), renewal_time: 10_000, removal_time: 1000 },
    Item { ..part("belt", 2, 0, ["cover"]), renewal_time: 100, removal_time: 10 },
    Item { ..part("pulley", 4, 0, ["cover", "belt"]), renewal_time: 1 },
  ]

  plan = last_moment_plan(items, calendar(5, 0))
  expect plan.visits.map(visit => visit.time) == [1110, 1111]
}
