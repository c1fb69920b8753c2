// Passing over the wrong state never makes a plan wrong, so the tests of plans don't notice it.
import ../renewals { Item, Period }
import ./calendar { Calendar }

// Each state is a period and what's been spent. None has anything left to renew. Returns each
// period in which a state is handed out, with that state's cost.
fn handed_out(max_steps: F64, states: [(Size, Int)]) -> List<(Int, Int)> {
  items = [Item { name: "belt", lifetime: 9, renewal_cost: 10 }]
  problem = Problem.new(items, List.filled(5, Period.open(1)))
  access = Access.new(problem)
  outlook = Outlook.new(problem, Calendar.new(problem), access)
  var agenda = Agenda.new(access, outlook, 9), pace = Pace.new(access, max_steps)
  pace.count_date()
  for (period, cost) in states {
    agenda.add(State { period, due: [5], cost, previous: none }, F64(cost), edit pace, () => {})
  }

  var found = List<(Int, Int)>()
  for period in 0..5 {
    agenda.begin_period(period, () => {})
    while agenda.next_state(pace, () => {}) is some(state) { found.push((period, state.cost)) }
  }

  found
}

const reached: List<(Size, Int)> = [(0, 70), (1, 50), (2, 60), (4, 80)]

test "a search that keeps its pace is given each state in its own period" {
  expect handed_out(1e6, reached) == [(0, 70), (1, 50), (2, 60), (4, 80)]
}

test "one that's behind skips to the furthest period, and brings the best state that it passed" {
  expect handed_out(0.0, reached) == [(4, 50), (4, 80)]
}
