// Periods that have a time limit which is too short for every item. Periods are months.
import random
import renewals { Item, NoPlan, Period, cheapest_plan, good_plan }
import ./helpers { outline, timed_machine, with_bookings }
import ./samples { Machine, five_years }

test "months that are closed by a time limit don't lose the cheapest plan" {
  limit = each(0, 1)
  items = List.filled_by(12, at => Item {
    name: "part {at}",
    age: at % 5,
    lifetime: 6 + 2 * at,
    renewal_cost: 100,
    renewal_time: limit + 1 + at % 3,
  })

  periods = five_years(:open(500), holiday: :limited(500, limit))
  expect cheapest_plan(items, periods).cost == 10_500
}

test "work that takes no time still fits a limit of 0" {
  items = [
    Item { name: "certificate", lifetime: 2, renewal_cost: 10 },
    Item { name: "belt", lifetime: 4, renewal_cost: 10, renewal_time: 1 },
  ]

  periods = List.filled_by(6, at => if at is 1..=3 { Period.limited(500, 0) } else { :open(500) })
  for plan in [cheapest_plan(items, periods), good_plan(items, periods)] {
    expect outline(plan) == "2: certificate; 4: certificate belt" and plan.cost == 1030
  }
}

// What each search returns or says. Where several items are stranded, NoPlan may name any of them.
fn answers(items: [Item], periods: [Period], max_states: Int) -> (Text, Text) {
  cheapest = outline(cheapest_plan(items, periods, max_states)) catch error {
    if error is NoPlan(_) { "no plan" } else { "{error}" }
  }

  good = outline(good_plan(items, periods, max_states)) catch error {
    if error is NoPlan(_) { "no plan" } else { "{error}" }
  }

  (cheapest, good)
}

// A low limit on states shows up any extra work that such a period makes for a search.
test "a period that's too short for every item gives just the answers that a blocked one does" (
  seed: Int,
) {
  var rng = random.new(seed)
  for _ in 0..5 {
    drawn = timed_machine(edit rng)
    Machine { items, periods } = if rng.below(3) == 0 {
      with_bookings(drawn, edit rng)
    } else {
      drawn
    }

    quickest = items.map(item => item.renewal_time + item.removal_time).min() else continue
    if quickest == 0 { continue }

    short = periods.map(period => if period is :blocked {
      Period.limited(rng.below(50), rng.below(quickest))
    } else {
      period
    })

    for max_states in [1, 2, 4, 100] {
      expect answers(items, short, max_states) == answers(items, periods, max_states)
    }
  }
}
