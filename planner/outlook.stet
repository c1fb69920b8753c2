// What a state still has to spend before the horizon.
import ../renewals { Item }
import ./access { Access }
import ./calendar { Calendar, visit_cost }
import ./ceiling { all_work, fees_from, most_left, open_periods_from }
import ./problem { Problem }

pub type Outlook {
  pub readonly problem: read Problem,
  // What each item's own renewals cost for each period of its life.
  wear_rates: List<F64>,
  // Each thing that's paid for at a renewal.
  charges: List<Charge>,
  // The fewest renewals that each item needs, by the period that it's due in.
  renewals_left: List<List<Int>>,
  // For each open period, the least that the visits after it can cost.
  visits_left: List<Int>,
}
  claim @problem.items.size == @wear_rates.size == @renewals_left.size
  claim are_charges(@problem, @charges)
  claim every counts in @renewals_left { are_counts(@problem, counts) }
  claim are_fees(@problem, @visits_left)

// Together they cost no more than all the work.
spec fn are_charges(problem: Problem, charges: [Charge]) -> Bool {
  (every charge in charges { charge.cost >= 0 and problem.has_all(charge.items) })
    and charges.sum(charge => charge.cost) <= all_work(problem.items)
}

// For each period, there are no more than the open periods that are left.
spec fn are_counts(problem: Problem, counts: [Int]) -> Bool {
  counts.size == problem.horizon() + 1
    and every period, count in counts { 0 <= count <= open_periods_from(problem.periods, period) }
}

// For each period, they're no more than those of all the later visits.
spec fn are_fees(problem: Problem, fees: [Int]) -> Bool {
  fees.size == problem.horizon() + 1
    and every period, cost in fees { 0 <= cost <= fees_from(problem.periods, period + 1) }
}

// A cost that's paid at each visit that renews any of these items.
data Charge { cost: Int, items: List<Int> }

// What it will cost to get from a visit to the horizon, not counting the visit itself.
pub data Forecast {
  // No plan can do it for less.
  at_least: Int,
  // Only for ranking the states of one period.
  likely: F64,
}

pub fn Outlook.new(problem: Problem, calendar: Calendar, access: Access) -> Outlook {
  proved require identical(calendar.problem, problem) and identical(access.problem, problem)

  claim identical(result.problem, problem)

  charges = charges_of(access)
  renewals_left = problem.items.map(item => fewest_renewals(calendar, item))
  wear_rates = List.filled_by(problem.items.size, at => {
    F64(access.own_cost[at]) / F64(problem.items[at].lifetime)
  })

  visits_left = cheapest_visits(problem)
  Outlook { problem, wear_rates, charges, renewals_left, visits_left }
}

fn charges_of(access: Access) -> List<Charge> {
  claim are_charges(access.problem, result)

  var removals = access.problem.items.map(item => Charge { cost: item.removal_cost, items: [] })
  var charges = List<Charge>()
  for at, cost in access.own_cost {
    invariant are_removals(access, removals)
    invariant every charge in charges { charge.cost >= 0 and access.problem.has_all(charge.items) }
    invariant charges.sum(charge => charge.cost) == access.own_cost[..at].sum()

    charges.push(Charge { cost, items: [at] })
    for other in access.needs[at] { removals[other].items.push(at) }
  }

  prove every end in 0..=removals.size {
    access.own_cost[..end].sum()
        + removals[..end].sum(charge => if charge.items.is_empty() { 0 } else { charge.cost })
      <= all_work(access.problem.items[..end])
  }

  charges.append(removals.filter(charge => not charge.items.is_empty()))
  charges
}

// There's a charge for each item's removal, which only applies to any item if it's shared.
spec fn are_removals(access: Access, charges: [Charge]) -> Bool {
  charges.size == access.problem.items.size and every at, charge in charges {
    charge.cost >= 0
      and charge.cost == access.problem.items[at].removal_cost
      and access.problem.has_all(charge.items)
      and (charge.items.is_empty() or charge.cost == access.shared_cost(at))
  }
}

// Returns the fewest renewals that the item needs, for each period that it could be due in.
fn fewest_renewals(calendar: Calendar, item: Item) -> List<Int> {
  claim are_counts(calendar.problem, result)

  problem = calendar.problem
  var counts = List.filled(problem.horizon() + 1, 0)
  for due in reverse 0..problem.horizon() {
    invariant are_counts(problem, counts) and every earlier in 0..due { counts[earlier] == 0 }

    if problem.periods[due] is :blocked { continue }
    next = calendar.due_after_renewal(item, due)
    prove if next > due { counts[next] <= open_periods_from(problem.periods, due + 1) } by {
      ceiling.less_is_left(problem.periods, due + 1, next)
    }

    counts[due] = 1 + counts[next]
  }

  counts
}

// Finds the cheapest run of visits from each period on that's frequent enough for the item with the
// shortest life, and stops at every booking. Every plan has to visit at least that often.
fn cheapest_visits(problem: Problem) -> List<Int> {
  proved require problem.strands_nothing()

  claim are_fees(problem, result)

  var costs = List.filled(problem.horizon() + 1, 0)
  shortest = problem.items.min_by(item => item.lifetime) else return costs
  booked = problem.booked_periods()

  // The visits that could come next, each with its period and the cost from there on.
  var candidates = Heap<(Int, Int)>()
  candidates.push((problem.horizon(), 0), is_cheaper)
  spec var nearest = problem.horizon()
  for period in reverse 0..problem.horizon() {
    invariant every candidate in candidates.items() {
      0 <= candidate.1 <= fees_from(problem.periods, period)
    }

    invariant any candidate in candidates.items() { candidate.0 == nearest }
    invariant period <= nearest <= problem.horizon()
      and every other in period..nearest { not problem.is_date(other) }

    cost = visit_cost(problem, period) else continue
    due = problem.due_after_renewal(shortest, period)
    prove nearest <= due by { prove not problem.is_blocked_out(shortest, due) }
    while candidates.peek() is some((next, _)) and next > due {
      invariant every candidate in candidates.items() {
        0 <= candidate.1 <= fees_from(problem.periods, period + 1)
      }

      invariant any candidate in candidates.items() { candidate.0 == nearest }

      _ = candidates.pop(is_cheaper)
    }

    (_, rest) = candidates.peek() else panic("only a problem that has a plan is searched")
    costs[period] = rest
    proof ceiling.first_visit_fits(problem.items, problem.periods, period)
    if booked.has(period) { candidates = Heap() }
    candidates.push((period, cost + rest), is_cheaper)
    spec nearest = period
  }

  costs
}

fn is_cheaper(a: (Int, Int), b: (Int, Int)) -> Bool { a.1 < b.1 }

// Each item is due between this period and the horizon.
pub spec fn Outlook.covers(self, period: Int, due: [Int]) -> Bool {
  0 <= period <= @problem.horizon()
    and due.size == @problem.items.size
    and every date in due { period <= date <= @problem.horizon() }
}

// The bound counts whole renewals, so it can't tell an item that has time to spare from one that
// has none. Wear can, but doesn't see the horizon coming. Their mean ranks better than either.
pub fn Outlook.forecast(self, period: Size, due: [Int]) -> Forecast {
  proved require @covers(period, due)

  claim 0 <= result.at_least <= most_left(@problem.items, @problem.periods, period)

  at_least = @lower_bound(period, due)
  var wear = 0.0
  for at, rate in @wear_rates { wear += rate * F64(@problem.horizon() - due[at]) }
  Forecast { at_least, likely: (F64(at_least) + wear) / 2.0 }
}

fn Outlook.lower_bound(self, period: Size, due: [Int]) -> Int {
  proved require @covers(period, due)

  claim 0 <= result <= most_left(@problem.items, @problem.periods, period)

  spec most_times = open_periods_from(@problem.periods, period)
  proof ceiling.first_visit_fits(@problem.items, @problem.periods, period)
  var total = @visits_left[period]
  for index, charge in @charges {
    invariant 0
      <= total
      <= @visits_left[period] + @charges[..index].sum(each => each.cost) * most_times

    var times = 0
    for at in charge.items {
      invariant 0 <= times <= most_times

      times = max(times, @renewals_left[at][due[at]])
    }

    prove 0 <= charge.cost * times <= charge.cost * most_times
    prove @charges[..index + 1].sum(each => each.cost) * most_times
      <= all_work(@problem.items) * most_times
    total += charge.cost * times
  }

  total
}
