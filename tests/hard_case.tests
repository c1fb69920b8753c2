import renewals { Cost, Item, Period, cheapest_plan, good_plan }
import ./model

fn part(
  name: Str,
  age: Int,
  lifetime: Int,
  renewal: Int,
  removal: Int,
  behind: [Text] = [],
) -> Item {
  Item { name, age, lifetime, renewal_cost: renewal, removal_cost: removal, behind }
}

// This is seed 203 of test/medium.stet, whose plain search takes 20 s to find the same cost.
test "the full search finds a cheaper plan than the narrow one" {
  items = [
    part("lid", 3, 5, 42, 115),
    part("guard", 11, 13, 188, 26),
    part("filter", 6, 8, 106, 36),
    part("hose", 0, 22, 160, 93),
    part("pump", 19, 20, 111, 123, ["lid"]),
    part("belt", 13, 23, 174, 34, ["guard"]),
    part("battery", 10, 16, 68, 89),
    part("seal", 8, 14, 31, 7, ["pump"]),
  ]

  years: List<List<Cost>> = [
    [235, 115, 251, 279, 45, 102, 287, 169, 39, 151, 171],
    [160, 161, 251, 81, 142, 72, 183, 158, 142, 303, 240],
    [296, 189, 274, 229, 134, 174, 318, 290, 294, 87],
  ]

  // The twelfth month of each year is blocked.
  periods = List.filled_by(34, at => if at % 12 == 11 {
    Period.blocked
  } else {
    :open(years[at / 12][at % 12])
  })

  plan = cheapest_plan(items, periods)
  expect model.fault(items, periods, plan) is none
  expect plan.cost == 5344

  // If good_plan ever solves this, the test needs a harder problem.
  expect good_plan(items, periods).cost > plan.cost
}
