import ../renewals { Item, Period }

fn cost_of(schedule: [List<Size>]) -> Int? {
  items = ["belt", "seal"].map(name => Item { name, lifetime: 3, renewal_cost: 1, renewal_time: 2 })
  periods: List<Period> = [:limited(10, 2), :blocked, :limited(20, 3), :open(40)]
  checked_plan(Problem.new(items, periods), schedule.map(renewed => BitSet.of(renewed)))?.cost
}

test "a schedule that keeps the rules is priced" {
  expect cost_of([[], [], [0], [1]]) == 62 and cost_of([[], [], [], [0, 1]]) == 42
}

test "one that's late, blocked, overfull or cut short is turned down" {
  expect cost_of([[0], [], [], [1]]) is none
  expect cost_of([[], [0], [], [1]]) is none
  expect cost_of([[], [], [0, 1], []]) is none
  expect cost_of([[], [], []]) is none
}

test "one that drops or moves a booking is turned down" {
  items = [Item { name: "belt", lifetime: 9, renewal_cost: 1, booked_period: 1 }]
  periods = List.filled(3, Period.open(10))
  period = each(0..4)
  schedule = List.filled_by(3, at => if at == period { BitSet.of([0]) } else { BitSet.new() })
  expect (checked_plan(Problem.new(items, periods), schedule) is not none) == (period == 1)
}
