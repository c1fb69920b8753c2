// The planner never gives the check a bad plan, so these do.

fn visit(period: Size, renewed: [Text], removed: [Text] = []) -> Visit {
  Visit { period, renewed: Set.of(renewed), removed: Set.of(removed), cost: 0 }
}

test "the check finds a renewal that's late, missing or of another item" {
  belt = Item { name: "belt", age: 1, lifetime: 3, renewal_cost: 0 }
  expect lasts(belt, [visit(2, ["belt"]), visit(5, ["belt"])], 8)
  expect not lasts(belt, [visit(3, ["belt"]), visit(5, ["belt"])], 8)
  expect not lasts(belt, [visit(2, ["belt"]), visit(6, ["belt"])], 8)
  expect not lasts(belt, [visit(2, ["belt"]), visit(5, ["belt"])], 9)
  expect not lasts(belt, [visit(2, ["belt"]), visit(5, ["seal"])], 8)
}

test "the check finds two visits in one period" {
  expect not is_in_order([visit(1, ["belt"]), visit(1, ["seal"])])
}
