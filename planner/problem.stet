// The user's input once it's been checked, and what a visit costs under it.
import /renewals { Cost, CostsTooLarge, DuplicateName, Item, Period, Plan, Visit }

pub type Problem { pub readonly items: [Item], pub readonly periods: [Period] }

pub fn Problem.new(items: [Item], periods: [Period]) -> Problem {
  var names = Set<Text>()
  for item in items {
    if not names.add(item.name) { fail DuplicateName { name: item.name } }
  }

  // No plan costs more than this, so no later sum can overflow.
  if highest_cost(items, periods) is none { fail CostsTooLarge {} }

  Problem { items, periods }
}

// Returns the cost of renewing every item in every open period, if that fits in an Int.
fn highest_cost(items: [Item], periods: [Period]) -> Int? {
  var work = 0, total = 0
  for item in items { work = try work.checked_add(item.renewal_cost) }
  for period in periods {
    if period is :open(cost) { total = try total.checked_add(try cost.checked_add(work)) }
  }

  total
}

pub fn Problem.horizon(self) -> Size { @periods.size }

// Returns the first open period that isn't before start, or else the horizon.
pub fn Problem.next_open(self, start: Size) -> Size {
  for period in start..@horizon() {
    if @periods[period] is :open(_) { return period }
  }

  @horizon()
}

// An item is due in the first period that it can't run through, or at the horizon if that's sooner.
pub fn Problem.first_due(self, item: Item) -> Size {
  (item.lifetime - item.age).clamp(0, @horizon())
}

pub fn Problem.due_after_renewal(self, item: Item, period: Size) -> Size {
  period + min(item.lifetime, @horizon() - period)
}

// Prices a visit that renews the items at these positions.
pub fn Problem.visit(self, period: Size, renewed: [Size]) -> Visit {
  :open(visit_cost) = @periods[period] else panic("visits are only planned in open periods")
  names = Set.of(renewed.map(at => @items[at].name))
  work = @items.sum(item => if names.has(item.name) { item.renewal_cost } else { 0 })
  Visit { period, renewed: names, cost: visit_cost + work }
}

pub fn plan_of(take visits: List<Visit>) -> Plan {
  cost = visits.sum(visit => visit.cost)
  Plan { visits, cost }
}
