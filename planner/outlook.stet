// What a state still has to spend before the horizon.
import ./access { Access }
import ./calendar { Calendar, visit_cost }
import ./problem { Problem }

pub type Outlook {
  // What each item's own renewals cost for each period of its life.
  wear_rates: List<F64>,
  horizon: Size,
  // Each thing that's paid for at a renewal.
  charges: List<Charge>,
  // The fewest renewals that each item needs, by the period that it's due in.
  renewals_left: List<List<Int>>,
  // For each open period, the least that the visits after it can cost.
  visits_left: List<Int>,
}

// A cost that's paid at each visit that renews any of these items.
data Charge { cost: Int, items: List<Int> }

// What it will cost to get from a visit to the horizon, not counting the visit itself.
pub data Forecast {
  // No plan can do it for less.
  at_least: Int,
  // Only for ranking the states of one period.
  likely: F64,
}

pub fn Outlook.new(problem: Problem, calendar: Calendar, access: Access) -> Outlook {
  var removals = problem.items.map(item => Charge { cost: item.removal_cost, items: [] })
  var charges = List<Charge>()
  for at, cost in access.own_cost {
    charges.push(Charge { cost, items: [at] })
    for other in access.needs[at] { removals[other].items.push(at) }
  }

  charges.append(removals.filter(charge => not charge.items.is_empty()))
  renewals_left = problem.items.map(item => {
    var counts = List.filled(problem.horizon() + 1, 0)
    for due in reverse 0..problem.horizon() {
      if problem.periods[due] is :blocked { continue }
      counts[due] = 1 + counts[calendar.due_after_renewal(item, due)]
    }

    counts
  })

  wear_rates = List.filled_by(problem.items.size, at => {
    F64(access.own_cost[at]) / F64(problem.items[at].lifetime)
  })

  visits_left = cheapest_visits(problem)
  Outlook { wear_rates, horizon: problem.horizon(), charges, renewals_left, visits_left }
}

// Finds the cheapest run of visits from each period on that's frequent enough for the item with the
// shortest life. Every plan has to visit at least that often.
fn cheapest_visits(problem: Problem) -> List<Int> {
  var costs = List.filled(problem.horizon() + 1, 0)
  shortest = problem.items.min_by(item => item.lifetime) else return costs

  // The visits that could come next, each with its period and the cost from there on.
  var candidates = Heap<(Int, Int)>()
  candidates.push((problem.horizon(), 0), is_cheaper)
  for period in reverse 0..problem.horizon() {
    cost = visit_cost(problem, period) else continue
    due = problem.due_after_renewal(shortest, period)
    while candidates.peek() is some((next, _)) and next > due { _ = candidates.pop(is_cheaper) }
    (_, rest) = candidates.peek() else panic("only a problem that has a plan is searched")
    costs[period] = rest
    candidates.push((period, cost + rest), is_cheaper)
  }

  costs
}

fn is_cheaper(a: (Int, Int), b: (Int, Int)) -> Bool { a.1 < b.1 }

// The bound counts whole renewals, so it can't tell an item that has time to spare from one that
// has none. Wear can, but doesn't see the horizon coming. Their mean ranks better than either.
pub fn Outlook.forecast(self, period: Size, due: [Int]) -> Forecast {
  at_least = @lower_bound(period, due)
  var wear = 0.0
  for at, rate in @wear_rates { wear += rate * F64(@horizon - due[at]) }
  Forecast { at_least, likely: (F64(at_least) + wear) / 2.0 }
}

fn Outlook.lower_bound(self, period: Size, due: [Int]) -> Int {
  var total = @visits_left[period]
  for charge in @charges {
    var times = 0
    for at in charge.items { times = max(times, @renewals_left[at][due[at]]) }
    total += charge.cost * times
  }

  total
}
