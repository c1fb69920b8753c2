import renewals { Item, Period, good_plan }
import ./helpers { calendar, outline }

fn filter() -> Item { Item { name: "filter", lifetime: 4, renewal_cost: 10 } }

fn belt() -> Item { Item { name: "belt", lifetime: 5, renewal_cost: 40 } }

test "an item is renewed early to save a visit" {
  plan = good_plan([filter(), belt()], calendar(8, 100))
  expect outline(plan) == "4: filter belt" and plan.cost == 150
}

test "it isn't if that would take another renewal, which costs more than the visits" {
  plan = good_plan([filter(), belt()], calendar(10, 20))
  expect outline(plan) == "4: filter; 5: belt; 8: filter" and plan.cost == 120
}

test "a visit moves to a cheaper period" {
  var periods = calendar(6, 100)
  periods[2] = :open(30)
  expect outline(good_plan([filter()], periods)) == "2: filter"
}

test "two cheap visits can beat one dear one" {
  periods = [5, 5, 99, 99, 99, 5, 99, 99].map(cost => Period.open(cost))
  expect outline(good_plan([filter()], periods)) == "1: filter; 5: filter"
}

test "a free visit isn't made if there's nothing to do" {
  expect good_plan([filter()], calendar(4, 0)).visits.is_empty()
  expect good_plan([], calendar(each(0, 4), 0)).visits.is_empty()
}
