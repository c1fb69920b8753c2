import renewals { CostsTooLarge, DuplicateName, Item, NoPlan, Period, last_moment_plan }
import ./helpers { calendar, outline }

fn filter(age: Int = 0) -> Item { Item { name: "filter", age, lifetime: 3, renewal_cost: 10 } }

test "items that are due together share one visit" {
  belt = Item { name: "belt", age: 2, lifetime: 5, renewal_cost: 40 }
  plan = last_moment_plan([filter(), belt], calendar(9, 100))
  expect outline(plan) == "3: filter belt; 6: filter; 8: belt"
  expect plan.visits.map(visit => visit.cost) == [150, 110, 140]
  expect plan.cost == 400
}

test "an item may reach its lifetime exactly at the horizon" {
  expect outline(last_moment_plan([filter()], calendar(3, 100))) == ""
  expect outline(last_moment_plan([filter()], calendar(4, 100))) == "3: filter"
}

test "an item that's worn out or overdue is renewed at once" {
  worn = filter(age: each(3, 4, Int.max_value()))
  expect outline(last_moment_plan([worn], calendar(4, 100))) == "0: filter; 3: filter"
  expect last_moment_plan([worn], calendar(4, 100, [0])) fails NoPlan { item: "filter", period: 0 }
}

test "a renewal that's due in a blocked period is brought forward" {
  expect outline(last_moment_plan([filter()], calendar(6, 100, [2, 3]))) == "1: filter; 4: filter"
}

test "there's no plan if a blocked stretch is as long as a lifetime" {
  periods = calendar(each(5, 8), 100, [2, 3, 4])
  expect last_moment_plan([filter()], periods) fails NoPlan { item: "filter", period: 4 }
}

test "with no items or no periods there's nothing to do" {
  expect last_moment_plan([], calendar(5, 100)).visits.is_empty()
  expect last_moment_plan([filter(age: 9)], []).visits.is_empty()
}

test "a lifetime can be as long as an Int holds" {
  forever = Int.max_value()
  frame = Item { name: "frame", age: forever - 2, lifetime: forever, renewal_cost: 1 }
  expect outline(last_moment_plan([frame], calendar(9, 100))) == "2: frame"
}

test "two items can't have the same name" {
  expect last_moment_plan([filter(), filter()], []) fails DuplicateName { name: "filter" }
}

test "costs are refused only if they could overflow" {
  most = Int.max_value()
  expect last_moment_plan([filter(age: 3)], [Period.open(most - 10)]).cost == most
  expect last_moment_plan([filter(age: 3)], [Period.open(most - 9)]) fails CostsTooLarge {}
  expect last_moment_plan([filter()], calendar(3, most / 2)) fails CostsTooLarge {}
}
