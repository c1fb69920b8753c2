// The user's input once it's been checked, and what a visit costs under it.
import graph { Graph }
import ../renewals { CostsTooLarge, DuplicateName, Item, Period, Plan, UnknownItem, Visit }
import ./check { checked }
import ./rules

pub type Problem {
  pub readonly items: [Item],
  pub readonly periods: [Period],
  // Has an edge from each item's position to those of the items that it's directly behind.
  obstacles: Graph,
}
  claim rules.is_well_formed(@items, @periods)

pub fn Problem.new(items: [Item], periods: [Period]) -> Problem {
  claim if succeeds { result.items == items and result.periods == periods }
  claim succeeds == rules.is_well_formed(items, periods)
  claim if fails DuplicateName(error) { rules.is_name_of_two(items, error.name) }
  claim if fails UnknownItem(error) { rules.is_unknown_obstacle(items, error.item, error.behind) }
  claim if fails CostsTooLarge(_) { not rules.has_costs_that_fit(items, periods) }

  obstacles = obstacle_graph(items)

  // No plan costs more than this, so no later sum can overflow.
  if highest_cost(items, periods) is none { fail CostsTooLarge {} }

  Problem { items, periods, obstacles }
}

fn obstacle_graph(items: [Item]) -> Graph {
  claim succeeds == (rules.has_unique_names(items) and rules.has_known_obstacles(items))
  claim if fails DuplicateName(error) { rules.is_name_of_two(items, error.name) }
  claim if fails UnknownItem(error) { rules.is_unknown_obstacle(items, error.item, error.behind) }

  var names = Set<Text>()
  for at, item in items {
    invariant every name: Text {
      names.has(name) == items[..at].any(earlier => earlier.name == name)
    }

    if not names.add(item.name) { fail DuplicateName { name: item.name } }
  }

  edges = items.map(item => item.behind.map(behind => {
    names.position(behind) else fail UnknownItem { item: item.name, behind }
  }))

  Graph.of_lists(edges)
}

// Returns the cost of renewing every item in every open period, if that fits in an Int.
fn highest_cost(items: [Item], periods: [Period]) -> Int? {
  claim (result is not none) == rules.has_costs_that_fit(items, periods)

  var work = 0, total = 0
  for item in items {
    work = try work.checked_add(try item.renewal_cost.checked_add(item.removal_cost))
  }

  for period in periods {
    if period is :open(cost) { total = try total.checked_add(try cost.checked_add(work)) }
  }

  total
}

pub fn Problem.horizon(self) -> Size { @periods.size }

// Returns the first open period that isn't before start, or else the horizon.
pub fn Problem.next_open(self, start: Size) -> Size {
  claim result <= @horizon() and if start <= @horizon() { start <= result }
  claim every period in start..result { not rules.is_open(@periods, period) }

  for period in start..@horizon() {
    if @periods[period] is :open(_) { return period }
  }

  @horizon()
}

// An item is due in the first period that it can't run through, or at the horizon if that's sooner.
pub fn Problem.first_due(self, item: Item) -> Size {
  (item.lifetime - item.age).clamp(0, @horizon())
}

pub fn Problem.due_after_renewal(self, item: Item, period: Size) -> Size {
  period + min(item.lifetime, @horizon() - period)
}

// Returns the positions of the items that come off when those at these positions are renewed.
pub fn Problem.removals(self, renewed: [Int]) -> List<Int> {
  // allow(slow-guard): testing the positions takes less time than following them does.
  @obstacles.reachable(renewed).map(at => Int(at)).sorted()
}

// Prices a visit that renews the items at these positions.
pub fn Problem.visit(self, period: Size, positions: [Int]) -> Visit {
  claim result.period == period and rules.has_right_price(@items, @periods, result)
  claim every at, item in @items { result.renewed.has(item.name) == positions.has(at) }

  :open(visit_cost) = @periods[period] else panic("visits are only planned in open periods")
  renewed = @names(positions)
  removed = @names(@removals(positions))
  renewals = @items.sum(item => if renewed.has(item.name) { item.renewal_cost } else { 0 })
  removals = @items.sum(item => if removed.has(item.name) { item.removal_cost } else { 0 })
  Visit { period, renewed, removed, cost: visit_cost + renewals + removals }
}

fn Problem.names(self, positions: [Int]) -> Set<Text> {
  Set.of(positions.map(at => @items[at].name))
}

// Every plan is made here.
pub fn Problem.plan(self, take visits: List<Visit>) -> Plan {
  proved require every visit in visits { rules.has_right_price(@items, @periods, visit) }

  claim identical(result.visits, old visits)
  claim rules.is_sound(@items, @periods, result)

  cost = visits.sum(visit => visit.cost)
  checked(@items, @periods, Plan { visits, cost })
}
