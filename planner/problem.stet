// The user's input once it's been checked, and what a visit costs and takes under it.
part problem/periods, problem/due_dates

import ../renewals {
  Cost, CostsTooLarge, DuplicateName, Item, Overfull, Period, PeriodNumber, Plan, Time,
  TimesTooLarge, UnknownItem, Visit,
}
import ./ceiling
import ./input
import ./refusals
import ./rules

pub type Problem {
  pub readonly items: [Item],
  pub readonly periods: List<Period>,
  // For each item, the positions of the items that it's directly behind.
  obstacles: List<List<Int>>,
  // Whether any period has a time limit.
  pub readonly has_limits: Bool,
  // The time of renewing every item at one visit.
  pub readonly all_time: Time,
}
  claim @all_time == rules.all_time(@items)
  claim @has_limits == rules.has_limits(@periods)
  claim rules.is_well_formed(@items, @periods)
  claim input.lists_obstacles(@items, @obstacles)

pub fn Problem.new(items: [Item], periods: [Period]) -> Problem {
  claim if succeeds { result.items == items and result.periods == periods }
  claim succeeds == rules.is_well_formed(items, periods)
  claim if fails DuplicateName(error) { rules.is_name_of_two(items, error.name) }
  claim if fails UnknownItem(error) { rules.is_unknown_obstacle(items, error.item, error.behind) }
  claim if fails CostsTooLarge(_) { not rules.has_costs_that_fit(items, periods) }
  claim if fails TimesTooLarge(_) { not rules.has_times_that_add_up(items) }

  obstacles = input.find_obstacles(items)

  // No plan costs more than this, so no later sum can overflow.
  if input.highest_cost(items, periods) is none { fail CostsTooLarge {} }
  all_time = input.total_time(items) else fail TimesTooLarge {}

  Problem { items, periods, obstacles, has_limits: any_is_limited(periods), all_time }
}

pub fn Problem.horizon(self) -> Size { @periods.size }

pub fn Problem.first_overfull(self, visits: [Visit]) -> Overfull? {
  proved require every visit in visits { visit.period < @horizon() }

  claim (result is none) == rules.all_fit(@periods, visits)
  claim if result is some(error) { rules.is_first_overfull(@periods, visits, error) }

  for visit in visits {
    if @periods[visit.period] is :limited(_, time_limit) and visit.time > time_limit {
      return Overfull { period: visit.period, time_needed: visit.time, time_limit }
    }
  }

  none
}

pub spec fn Problem.has_all(self, positions: [Int]) -> Bool {
  every at in positions { 0 <= at < @items.size }
}

// Returns the positions of the items that come off when those at these positions are renewed.
pub fn Problem.removals(self, renewed: [Int]) -> List<Int> {
  proved require @has_all(renewed)

  claim @has_all(result) and every at in 1..result.size { result[at - 1] < result[at] }
  claim every at in renewed { result.has(at) }
  claim every at in result {
    every other in @obstacles[at] { result.has(other) }
  }

  claim every at in result { @has_reason(at, renewed, result) }
  claim every at in result { @is_forced(at, renewed) }

  var is_off = List.filled(@items.size, false), off = List<Int>(), in_the_way = copy renewed
  while in_the_way.pop() is some(at) {
    invariant is_off.size == @items.size and @has_all(off) and @has_all(in_the_way)
    invariant every index in 0..off.size {
      every earlier in 0..index { off[earlier] != off[index] }
    }

    invariant every other in 0..is_off.size { is_off[other] == off.has(other) }
    invariant every other in renewed { is_off[other] or in_the_way.has(other) }
    invariant every from in off {
      every other in @obstacles[from] { is_off[other] or in_the_way.has(other) }
    }

    invariant every other in off {
      @has_reason(other, renewed, off) and @is_forced(other, renewed)
    }

    invariant every other in in_the_way {
      @has_reason(other, renewed, off) and @is_forced(other, renewed)
    }

    decreases (is_off.count(is_done => not is_done), in_the_way.size)

    if is_off[at] { continue }
    is_off[at] = true
    off.push(at)
    in_the_way.extend(@obstacles[at])
  }

  off.sorted()
}

// The item is renewed, or is directly in the way of another that comes off.
spec fn Problem.has_reason(self, at: Int, renewed: [Int], off: [Int]) -> Bool {
  renewed.has(at) or any other in off {
    other != at and 0 <= other < @obstacles.size and @obstacles[other].has(at)
  }
}

// The item comes off however these renewals are made.
spec fn Problem.is_forced(self, at: Int, renewed: [Int]) -> Bool {
  @has_all(renewed) and 0 <= at < @items.size and every off: Set<Text> {
    if rules.can_come_off(@items, off) and every other in renewed { off.has(@items[other].name) } {
      off.has(@items[at].name)
    }
  }
}

// Returns how long a visit takes that only renews this item.
pub fn Problem.time_alone(self, at: Int) -> Time {
  proved require 0 <= at < @items.size

  claim every period in 0..@horizon() {
    @allows(period, result) == rules.is_open_for(@items, @items[at], @periods, period)
  }

  (renewed, removed, time) = @work([at])
  proof refusals.right_work_can_be_done(@items, renewed, removed)
  prove every more_renewed: Set<Text> {
    every more_removed: Set<Text> {
      if more_renewed.has(@items[at].name)
          and rules.is_enough_off(@items, more_renewed, more_removed) {
        time <= rules.time_of(@items, more_renewed, more_removed)
      }
    }
  } by {
    prove every name in renewed { name == @items[at].name }
    refusals.less_is_quicker(@items, renewed, removed, more_renewed, more_removed)
  }

  time
}

// No visit that renews the items at these positions takes less than this.
pub spec fn Problem.takes_at_least(self, positions: [Int], time: Int) -> Bool {
  @has_all(positions) and every renewed: Set<Text> {
    every removed: Set<Text> {
      if rules.is_enough_off(@items, renewed, removed)
          and every at in positions { renewed.has(@items[at].name) } {
        time <= rules.time_of(@items, renewed, removed)
      }
    }
  }
}

// Returns how long a visit takes that renews the items at these positions.
pub fn Problem.time_for(self, positions: [Int]) -> Time {
  proved require @has_all(positions)

  claim @takes_at_least(positions, result)

  off = @removals(positions)
  prove every removed: Set<Text> {
    if rules.can_come_off(@items, removed)
        and every at in positions { removed.has(@items[at].name) } {
      every at in off { removed.has(@items[at].name) }
    }
  }

  @time_of(positions, off)
}

// Adds up the times of renewing some items and taking some off.
fn Problem.time_of(self, positions: [Int], off: [Int]) -> Time {
  proved require @has_all(positions) and @has_all(off)

  claim every renewed: Set<Text> {
    every removed: Set<Text> {
      (if @are_named(positions, renewed) and @are_named(off, removed) {
        result <= rules.time_of(@items, renewed, removed)
      })
        and if @are_just_named(positions, renewed) and @are_just_named(off, removed) {
          result == rules.time_of(@items, renewed, removed)
        }
    }
  }

  if @all_time == 0 { return 0 }

  is_renewed = @marks(positions)
  is_off = @marks(off)
  var time = 0
  for at, item in @items {
    invariant 0 <= time <= rules.all_time(@items[..at])

    if is_renewed[at] { time += item.renewal_time }
    if is_off[at] { time += item.removal_time }
  }

  time
}

spec fn Problem.are_named(self, positions: [Int], names: Set<Text>) -> Bool {
  every at, item in @items {
    if positions.has(at) { names.has(item.name) }
  }
}

// They're named, and no other item is.
spec fn Problem.are_just_named(self, positions: [Int], names: Set<Text>) -> Bool {
  every at, item in @items { positions.has(at) == names.has(item.name) }
}

// Returns what these renewals and their removals cost, apart from the visit itself.
pub fn Problem.cost_for(self, positions: [Int]) -> Cost {
  proved require @has_all(positions)

  is_renewed = @marks(positions)
  is_off = @marks(@removals(positions))
  var cost = 0
  for at, item in @items {
    invariant 0 <= cost <= ceiling.all_work(@items[..at])

    if is_renewed[at] { cost += item.renewal_cost }
    if is_off[at] { cost += item.removal_cost }
  }

  cost
}

// Returns whether each item is at one of these positions.
fn Problem.marks(self, positions: [Int]) -> List<Bool> {
  proved require @has_all(positions)

  claim result.size == @items.size
    and every at, is_marked in result { is_marked == positions.has(at) }

  var marks = List.filled(@items.size, false)
  for at in positions { marks[at] = true }
  marks
}

// Returns the time of a visit that renews all that any plan has reason to.
pub fn Problem.longest_visit(self) -> Time { @time_for(@wearing_out()) }

// Whether any limit could get in a plan's way.
pub fn Problem.is_tight(self) -> Bool {
  claim if result { @has_limits }

  if not @has_limits { return false }
  longest = @longest_visit()
  @periods.any(period => period is :limited(_, limit) and limit < longest)
}

// Prices a visit that renews the items at these positions.
pub fn Problem.visit(self, period: Size, positions: [Int]) -> Visit {
  proved require rules.is_open(@periods, period)
  proved require @has_all(positions) and not positions.is_empty()

  claim result.period == period and rules.has_right_price(@items, @periods, result)
  claim rules.has_right_work(@items, result)
  claim every at, item in @items { result.renewed.has(item.name) == positions.has(at) }

  :open(visit_cost) | :limited(visit_cost, _) =
    @periods[period] else panic("visits are only planned in open periods")
  (renewed, removed, time) = @work(positions)
  proof ceiling.visit_fits(@items, @periods, period)
  proof ceiling.work_fits(@items, renewed, removed)
  renewals = @items.sum(item => if renewed.has(item.name) { item.renewal_cost } else { 0 })
  removals = @items.sum(item => if removed.has(item.name) { item.removal_cost } else { 0 })
  Visit { period, renewed, removed, cost: visit_cost + renewals + removals, time }
}

// Returns the names of the items at these positions, the names of those that come off to renew
// them, and how long all that takes.
fn Problem.work(self, positions: [Int]) -> (Set<Text>, Set<Text>, Time) {
  proved require @has_all(positions) and not positions.is_empty()

  claim result.2 == rules.time_of(@items, result.0, result.1)
  claim every at, item in @items { result.0.has(item.name) == positions.has(at) }
  claim rules.is_right_work(@items, result.0, result.1)

  off = @removals(positions)
  renewed = @names(positions)
  removed = @names(off)
  prove every at, item in @items {
    if removed.has(item.name) {
      renewed.has(item.name) or any other in @items {
        other.name != item.name and removed.has(other.name) and other.behind.has(item.name)
      }
    }
  } by {
    prove @has_reason(at, positions, off)
  }

  prove rules.can_come_off(@items, removed)
  prove every other: Set<Text> {
    if rules.can_come_off(@items, other) and every name in renewed { other.has(name) } {
      every name in removed { other.has(name) }
    }
  } by {
    prove every at in positions { other.has(@items[at].name) }
  }

  (renewed, removed, @time_of(positions, off))
}

fn Problem.names(self, positions: [Int]) -> Set<Text> {
  proved require @has_all(positions)

  claim every name: Text {
    result.has(name) == any at in positions { @items[at].name == name }
  }

  claim every at, item in @items { result.has(item.name) == positions.has(at) }

  Set.of(positions.map(at => @items[at].name))
}

// Every plan is made here.
pub fn Problem.plan(self, take visits: List<Visit>) -> Plan {
  proved require rules.is_feasible(@items, @periods, visits) and rules.is_in_order(visits)
  proved require every visit in visits { rules.has_right_price(@items, @periods, visit) }
  proved require every visit in visits { rules.has_right_work(@items, visit) }

  claim identical(result.visits, old visits)
  claim rules.is_sound(@items, @periods, result)

  proof ceiling.visits_fit(@items, @periods, visits, @periods.size)
  cost = visits.sum(visit => visit.cost)
  Plan { visits, cost }
}
