// A state that's kept needlessly never makes a plan wrong, so the tests of plans don't notice it.
import ../renewals { Item, Period }
import ./too_many { TooManyToTry }

// Each state is the due dates of two items that cost 10 to renew, and what's been spent. Returns
// the costs of those that are kept.
fn kept(limit: StateLimit, states: [(Int, Int, Int)]) -> List<Int> {
  items = ["belt", "seal"].map(name => Item { name, lifetime: 9, renewal_cost: 10 })
  periods = List.filled(9, Period.open(1))
  problem = Problem.new(items, periods)
  access = Access.new(problem)
  var list = Shortlist.new(access, 0, limit)
  for (belt, seal, cost) in states {
    state = State { period: 0, due: [belt, seal], cost, previous: none }
    list.add(state, F64(cost), () => { fail TooManyToTry {} })
  }

  list.drain(() => { fail TooManyToTry {} }).map(state => state.cost)
}

test "a state that's both older and dearer than another is dropped" {
  expect kept(9, [(4, 5, 101), (5, 5, 100)]) == [100]
  expect kept(9, [(5, 5, 100), (5, 5, 100)]) == [100]
}

test "a dearer state with a newer item is kept, unless the difference would pay to renew it" {
  expect kept(9, [(6, 4, 109), (5, 5, 100)]) == [100, 109]
  expect kept(9, [(6, 4, 110), (5, 5, 100)]) == [100]
}

test "the limit is on the states that are worth keeping" {
  states = [(1, 3, 100), (2, 2, 101), (3, 1, 102), (1, 1, 103), (1, 2, 104), (2, 1, 105)]
  expect kept(3, states) == [100, 101, 102]
  expect kept(2, states) fails TooManyToTry {}
}
