import random
import ../renewals { Period }
import ../tests/helpers { small_machine, with_bookings }
import ../tests/model
import ../tests/samples { Machine }

fn bound(items: [Item], periods: [Period], period: Size, due: [Int]) -> Int {
  problem = Problem.new(items, periods)
  Outlook.new(problem, Calendar.new(problem), Access.new(problem)).lower_bound(period, due)
}

// A bound that's too high would fail search.tests, but one that's too low would only make the
// search slow.
test "the bound counts each renewal, the cheapest visits and a shared removal" {
  items = [
    Item { name: "cover", lifetime: 99, renewal_cost: 1, removal_cost: 10_000 },
    Item { name: "seal", lifetime: 3, renewal_cost: 100, behind: ["cover"] },
    Item { name: "belt", lifetime: 4, renewal_cost: 1000, behind: ["cover"] },
  ]

  periods = [9, 9, 1, 9, 2, 9, 9].map(cost => Period.open(cost))
  expect bound(items, periods, 0, [7, 3, 4]) == 2 * 10_000 + 2 * 100 + 1000 + 1 + 2
  expect bound(items, periods, 4, [7, 7, 7]) == 0
}

// Every item can then be renewed at every visit, so the bound has no excuse for missing a visit.
test "where only the visits cost anything, the bound is just what the cheapest plan costs" (
  seed: Int,
) {
  var rng = random.new(seed)
  for _ in 0..10 {
    var machine = with_bookings(small_machine(edit rng), edit rng)
    for edit item in machine.items {
      item.renewal_cost = 0
      item.removal_cost = 0
    }

    if machine.periods.is_empty() { continue }
    machine.periods[0] = :open(0)
    Machine { items, periods } = machine
    lowest = model.lowest_cost(items, periods) else continue
    expect bound(items, periods, 0, items.map(_ => 0)) == lowest
  }
}
