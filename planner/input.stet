// The checks on what the user gave. Each returns what it worked out along the way.
import ../renewals { DuplicateName, Item, Period, UnknownItem }
import ./rules

pub spec fn lists_obstacles(items: [Item], obstacles: [List<Int>]) -> Bool {
  obstacles.size == items.size and every at, item in items {
    obstacles[at].size == item.behind.size and every index, other in obstacles[at] {
      0 <= other < items.size and items[other].name == item.behind[index]
    }
  }
}

// Returns, for each item, the positions of the items that it's directly behind.
pub fn find_obstacles(items: [Item]) -> List<List<Int>> {
  claim if succeeds { lists_obstacles(items, result) }
  claim succeeds == (rules.has_unique_names(items) and rules.has_known_obstacles(items))
  claim if fails DuplicateName(error) { rules.is_name_of_two(items, error.name) }
  claim if fails UnknownItem(error) { rules.is_unknown_obstacle(items, error.item, error.behind) }

  var names = Set<Text>()
  for at, item in items {
    invariant names.keys() == items[..at].map(earlier => earlier.name)

    if not names.add(item.name) { fail DuplicateName { name: item.name } }
  }

  items.map(item => item.behind.map(behind => {
    names.position(behind) else fail UnknownItem { item: item.name, behind }
  }))
}

// Returns the cost of renewing every item in every open period, if that fits in an Int.
pub fn highest_cost(items: [Item], periods: [Period]) -> Int? {
  claim (result is not none) == rules.has_costs_that_fit(items, periods)

  var work = 0, total = 0
  for item in items {
    work = try work.checked_add(try item.renewal_cost.checked_add(item.removal_cost))
  }

  for period in periods {
    if period is :open(cost) | :limited(cost, _) {
      total = try total.checked_add(try cost.checked_add(work))
    }
  }

  total
}

// Returns the time of renewing every item at one visit, if that fits in an Int.
pub fn total_time(items: [Item]) -> Int? {
  claim (result is not none) == rules.has_times_that_add_up(items)
  claim if result is some(total) { total == rules.all_time(items) }

  var total = 0
  for item in items {
    total = try total.checked_add(try item.renewal_time.checked_add(item.removal_time))
  }

  total
}
