// The user's input once it's been checked. Each part answers one kind of question about it, and
// names the items by their positions.
part problem/periods, problem/due_dates, problem/removals, problem/times, problem/prices

import ../renewals {
  Cost, CostsTooLarge, DuplicateName, Item, Overfull, Period, PeriodNumber, Plan, Time,
  TimesTooLarge, UnknownItem, Visit,
}
import ./ceiling
import ./input
import ./refusals
import ./rules

pub type Problem {
  pub readonly items: [Item],
  pub readonly periods: List<Period>,
  // For each item, the positions of the items that it's directly behind.
  obstacles: List<List<Int>>,
  // Whether any period has a time limit.
  pub readonly has_limits: Bool,
  // The time of renewing every item at one visit.
  pub readonly all_time: Time,
  // Saves time_alone from working each one out again. Only a limit needs them, and they take a
  // while to find where many items are behind others, so they aren't saved if there's none.
  saved_times_alone: List<Time> = [],
}
  claim @all_time == rules.all_time(@items)
  claim @has_limits == rules.has_limits(@periods)
  claim rules.is_well_formed(@items, @periods)
  claim input.lists_obstacles(@items, @obstacles)
  claim every at, time in @saved_times_alone {
    at < @items.size and is_time_alone(@items, @items[at], time)
  }

pub fn Problem.new(items: [Item], periods: [Period]) -> Problem {
  claim if succeeds { result.items == items and result.periods == periods }
  claim succeeds == rules.is_well_formed(items, periods)
  claim if fails DuplicateName(error) { rules.is_name_of_two(items, error.name) }
  claim if fails UnknownItem(error) { rules.is_unknown_obstacle(items, error.item, error.behind) }
  claim if fails CostsTooLarge(_) { not rules.has_costs_that_fit(items, periods) }
  claim if fails TimesTooLarge(_) { not rules.has_times_that_add_up(items) }

  obstacles = input.find_obstacles(items)

  // No plan costs more than this, so no later sum can overflow.
  if input.highest_cost(items, periods) is none { fail CostsTooLarge {} }
  all_time = input.total_time(items) else fail TimesTooLarge {}

  var problem = Problem { items, periods, obstacles, has_limits: any_is_limited(periods), all_time }
  if problem.has_limits {
    problem.saved_times_alone = List.filled_by(items.size, at => problem.time_alone(at))
  }

  problem
}

pub fn Problem.horizon(self) -> Size { @periods.size }

pub spec fn Problem.has_all(self, positions: [Int]) -> Bool {
  every at in positions { 0 <= at < @items.size }
}

// Returns whether each item is at one of these positions.
fn Problem.marks(self, positions: [Int]) -> List<Bool> {
  proved require @has_all(positions)

  claim result.size == @items.size
    and every at, is_marked in result { is_marked == positions.has(at) }

  var marks = List.filled(@items.size, false)
  for at in positions { marks[at] = true }
  marks
}
