import renewals {
  BlockedBooking, CostsTooLarge, DuplicateName, NoPlan, NotEnoughTime, Overfull, TimesTooLarge,
  TooManyStates, UnknownItem,
}

test "each failure says what's wrong" {
  expect DuplicateName { name: "belt" }.text() == "more than one item is named belt"
  expect UnknownItem { item: "belt", behind: "lid" }.text()
    == "belt is behind lid, but no item has that name"
  expect BlockedBooking { item: "belt", period: 4 }.text()
    == "belt is booked for period 4, which is blocked or too short for it"
  expect NoPlan { item: "belt", period: 4 }.text()
    == "belt would pass its lifetime in period 4, as every period to renew it in is blocked"
      + " or too short for it"
  expect Overfull { period: 2, time_needed: 8, time_limit: 7 }.text()
    == "renewing at the last moment takes 8 in period 2, which only allows 7"
  expect NotEnoughTime { period: 1 }.text()
    == "no plan gets through period 1, as there's too little time for the work that's due by then"
  expect CostsTooLarge {}.text()
    == "the costs could add up to more than an Int holds, so use a larger unit"
  expect TimesTooLarge {}.text()
    == "the times could add up to more than an Int holds, so use a larger unit"
  expect TooManyStates { max_states: 9 }.text()
    == "the search needs more than 9 states, so raise max_states, "
      + "or use good_plan if this was cheapest_plan"
}
