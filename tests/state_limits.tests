// What max_states limits, and what a search does when it reaches that.
import renewals { Item, TooManyStates, cheapest_plan, good_plan, last_moment_plan }
import ./helpers { calendar, large_machine }
import ./model
import ./samples { Machine }

test "a search that outgrows its limit says so, and a good plan is still found" {
  Machine { items, periods } = large_machine(16, 36, seed: 1)
  expect cheapest_plan(items, periods, max_states: 20) fails TooManyStates { max_states: 20 }
  plan = good_plan(items, periods, max_states: each(1, 20))
  expect model.fault(items, periods, plan) is none
  expect plan.cost < last_moment_plan(items, periods).cost
}

test "the limit applies where no item is behind another" {
  Machine { items, periods } = large_machine(16, 36, seed: 1)
  in_reach = items.map(item => Item { ..item, behind: [] })
  expect cheapest_plan(in_reach, periods, max_states: 5) fails TooManyStates { max_states: 5 }
}

// If the search stopped dropping some states, it would be right, but refuse problems like this.
test "a dozen items over 60 periods can be planned well within the default limit" {
  Machine { items, periods } = large_machine(12, 60, seed: 0)
  expect model.fault(items, periods, cheapest_plan(items, periods, max_states: 2000)) is none
}

test "a narrow search comes within 2% of the cheapest plan on ordinary problems" {
  Machine { items, periods } = large_machine(8, 48, seed: each(0..5))
  lowest = cheapest_plan(items, periods, Int.max_value()).cost
  expect lowest <= good_plan(items, periods, max_states: 10).cost <= lowest * 102 / 100
}

test "a higher limit doesn't give a dearer plan than the lowest limit does" {
  Machine { items, periods } = large_machine(6, 36, seed: 12)
  expect good_plan(items, periods, each(2, 3)).cost <= good_plan(items, periods, 1).cost
}

// The seal is due first. Each valve may be renewed with it or left, which doubles the choices.
fn valves_in_a_casing(count: Size) -> List<Item> {
  var items: List<Item> = [
    Item { name: "casing", lifetime: 99, renewal_cost: 0, removal_cost: 1000 },
    Item { name: "seal", age: 8, lifetime: 9, renewal_cost: 1, behind: ["casing"] },
  ]

  for number in 0..count {
    lid = "lid {number}"
    items.push(Item {
      name: lid,
      lifetime: 99,
      renewal_cost: 0,
      removal_cost: 5,
      behind: ["casing"],
    })

    items.push(Item { name: "valve {number}", lifetime: 8, renewal_cost: 1, behind: [lid] })
  }

  items
}

test "a visit with a billion choices of work is held to the limit too" {
  items = valves_in_a_casing(30)
  periods = calendar(9, 10)
  expect good_plan(items, periods).visits.size == 1
  expect cheapest_plan(items, periods, max_states: 50) fails TooManyStates { .. }
}

test "a visit with just as many choices as the limit isn't refused" {
  // Seven of the eight sets of valves leave something to do at a second visit.
  items = valves_in_a_casing(3)
  periods = calendar(9, 10)
  expect cheapest_plan(items, periods, max_states: 7).visits.size == 1
  expect cheapest_plan(items, periods, max_states: 6) fails TooManyStates { max_states: 6 }
}
