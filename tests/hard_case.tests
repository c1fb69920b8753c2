import renewals { Cost, Item, Period, cheapest_plan, good_plan }
import ./model

// This is seed 203 of test/medium.stet, whose plain search takes 20 s to find the same cost.
test "the full search finds a cheaper plan than the narrow one" {
  items = [
    Item { name: "lid", age: 3, lifetime: 5, renewal_cost: 42, removal_cost: 115 },
    Item { name: "guard", age: 11, lifetime: 13, renewal_cost: 188, removal_cost: 26 },
    Item { name: "filter", age: 6, lifetime: 8, renewal_cost: 106, removal_cost: 36 },
    Item { name: "hose", age: 0, lifetime: 22, renewal_cost: 160, removal_cost: 93 },
    Item {
      name: "pump",
      age: 19,
      lifetime: 20,
      renewal_cost: 111,
      removal_cost: 123,
      behind: ["lid"],
    },
    Item {
      name: "belt",
      age: 13,
      lifetime: 23,
      renewal_cost: 174,
      removal_cost: 34,
      behind: ["guard"],
    },
    Item { name: "battery", age: 10, lifetime: 16, renewal_cost: 68, removal_cost: 89 },
    Item {
      name: "seal",
      age: 8,
      lifetime: 14,
      renewal_cost: 31,
      removal_cost: 7,
      behind: ["pump"],
    },
  ]

  years: List<List<Cost>> = [
    [235, 115, 251, 279, 45, 102, 287, 169, 39, 151, 171],
    [160, 161, 251, 81, 142, 72, 183, 158, 142, 303, 240],
    [296, 189, 274, 229, 134, 174, 318, 290, 294, 87],
  ]

  // The twelfth month of each year is blocked.
  periods = List.filled_by(34, at => if at % 12 == 11 {
    Period.blocked
  } else {
    :open(years[at / 12][at % 12])
  })

  plan = cheapest_plan(items, periods)
  expect model.fault(items, periods, plan) is none
  expect plan.cost == 5344

  // If good_plan ever solves this, the test needs a harder problem.
  expect good_plan(items, periods).cost > plan.cost
}
