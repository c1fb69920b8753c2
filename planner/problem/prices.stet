// What work costs, and the visits and plans that the user is given.
part of problem

// Returns what these renewals and their removals cost, apart from the visit itself.
pub fn Problem.cost_to_renew(self, positions: [Int]) -> Cost {
  proved require @has_all(positions)

  is_renewed = @marks(positions)
  is_off = @marks(@removals(positions))
  var cost = 0
  for at, item in @items {
    invariant 0 <= cost <= ceiling.all_work(@items[..at])

    if is_renewed[at] { cost += item.renewal_cost }
    if is_off[at] { cost += item.removal_cost }
  }

  cost
}

// Prices a visit that renews the items at these positions.
pub fn Problem.visit(self, period: Size, positions: [Int]) -> Visit {
  proved require rules.is_open(@periods, period)
  proved require @has_all(positions) and not positions.is_empty()

  claim result.period == period and rules.has_right_price(@items, @periods, result)
  claim rules.has_right_work(@items, result)
  claim every at, item in @items { result.renewed.has(item.name) == positions.has(at) }

  :open(visit_cost) | :limited(visit_cost, _) =
    @periods[period] else panic("visits are only planned in open periods")
  (renewed, removed, time) = @work(positions)
  proof ceiling.visit_fits(@items, @periods, period)
  proof ceiling.work_fits(@items, renewed, removed)
  renewals = @items.sum(item => if renewed.has(item.name) { item.renewal_cost } else { 0 })
  removals = @items.sum(item => if removed.has(item.name) { item.removal_cost } else { 0 })
  Visit { period, renewed, removed, cost: visit_cost + renewals + removals, time }
}

// Returns the names of the items at these positions, the names of those that come off to renew
// them, and how long all that takes.
fn Problem.work(self, positions: [Int]) -> (Set<Text>, Set<Text>, Time) {
  proved require @has_all(positions) and not positions.is_empty()

  claim result.2 == rules.time_of(@items, result.0, result.1)
  claim every at, item in @items { result.0.has(item.name) == positions.has(at) }
  claim rules.is_right_work(@items, result.0, result.1)

  off = @removals(positions)
  renewed = @names(positions)
  removed = @names(off)
  prove every at, item in @items {
    if removed.has(item.name) {
      renewed.has(item.name) or any other in @items {
        other.name != item.name and removed.has(other.name) and other.behind.has(item.name)
      }
    }
  } by {
    prove @has_reason(at, positions, off)
  }

  prove rules.can_come_off(@items, removed)
  prove every other: Set<Text> {
    if rules.can_come_off(@items, other) and every name in renewed { other.has(name) } {
      every name in removed { other.has(name) }
    }
  } by {
    prove every at in positions { other.has(@items[at].name) }
  }

  (renewed, removed, @add_up_times(positions, off))
}

fn Problem.names(self, positions: [Int]) -> Set<Text> {
  proved require @has_all(positions)

  claim every name: Text {
    result.has(name) == any at in positions { @items[at].name == name }
  }

  claim every at, item in @items { result.has(item.name) == positions.has(at) }

  Set.of(positions.map(at => @items[at].name))
}

// Every plan is made here.
pub fn Problem.plan(self, take visits: List<Visit>) -> Plan {
  proved require rules.is_feasible(@items, @periods, visits) and rules.is_in_order(visits)
  proved require every visit in visits { rules.has_right_price(@items, @periods, visit) }
  proved require every visit in visits { rules.has_right_work(@items, visit) }

  claim identical(result.visits, old visits)
  claim rules.is_sound(@items, @periods, result)

  proof ceiling.visits_fit(@items, @periods, visits, @periods.size)
  cost = visits.sum(visit => visit.cost)
  Plan { visits, cost }
}
