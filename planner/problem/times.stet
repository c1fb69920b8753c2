// How long work takes, and whether it fits.
part of problem

// Returns how long a visit takes that renews the items at these positions.
pub fn Problem.time_to_renew(self, positions: [Int]) -> Time {
  proved require @has_all(positions)

  claim @takes_at_least(positions, result)

  off = @removals(positions)
  prove every removed: Set<Text> {
    if rules.can_come_off(@items, removed)
        and every at in positions { removed.has(@items[at].name) } {
      every at in off { removed.has(@items[at].name) }
    }
  }

  @add_up_times(positions, off)
}

// No visit that renews the items at these positions takes less than this.
pub spec fn Problem.takes_at_least(self, positions: [Int], time: Int) -> Bool {
  @has_all(positions) and every renewed: Set<Text> {
    every removed: Set<Text> {
      if rules.is_enough_off(@items, renewed, removed)
          and every at in positions { renewed.has(@items[at].name) } {
        time <= rules.time_of(@items, renewed, removed)
      }
    }
  }
}

// Adds up the times of renewing some items and taking some off.
fn Problem.add_up_times(self, positions: [Int], off: [Int]) -> Time {
  proved require @has_all(positions) and @has_all(off)

  claim every renewed: Set<Text> {
    every removed: Set<Text> {
      (if @are_named(positions, renewed) and @are_named(off, removed) {
        result <= rules.time_of(@items, renewed, removed)
      })
        and if @are_just_named(positions, renewed) and @are_just_named(off, removed) {
          result == rules.time_of(@items, renewed, removed)
        }
    }
  }

  if @all_time == 0 { return 0 }

  is_renewed = @marks(positions)
  is_off = @marks(off)
  var time = 0
  for at, item in @items {
    invariant 0 <= time <= rules.all_time(@items[..at])

    if is_renewed[at] { time += item.renewal_time }
    if is_off[at] { time += item.removal_time }
  }

  time
}

spec fn Problem.are_named(self, positions: [Int], names: Set<Text>) -> Bool {
  every at, item in @items {
    if positions.has(at) { names.has(item.name) }
  }
}

// They're named, and no other item is.
spec fn Problem.are_just_named(self, positions: [Int], names: Set<Text>) -> Bool {
  every at, item in @items { positions.has(at) == names.has(item.name) }
}

// Returns how long a visit takes that only renews this item.
pub fn Problem.time_alone(self, at: Int) -> Time {
  proved require 0 <= at < @items.size

  claim is_time_alone(@items, @items[at], result)

  @saved_times_alone.get(at) else @work_out_time_alone(at)
}

// This is apart from time_alone so that the lookup stays quick.
fn Problem.work_out_time_alone(self, at: Int) -> Time {
  proved require 0 <= at < @items.size

  claim is_time_alone(@items, @items[at], result)

  (renewed, removed, time) = @work([at])
  proof refusals.right_work_can_be_done(@items, renewed, removed)
  prove every more_renewed: Set<Text> {
    every more_removed: Set<Text> {
      if more_renewed.has(@items[at].name)
          and rules.is_enough_off(@items, more_renewed, more_removed) {
        time <= rules.time_of(@items, more_renewed, more_removed)
      }
    }
  } by {
    prove every name in renewed { name == @items[at].name }

    // Any visit that renews the item does at least this much.
    refusals.less_is_quicker(@items, renewed, removed, more_renewed, more_removed)
  }

  time
}

// The item can be renewed in this time, and in no less.
pub spec fn is_time_alone(items: [Item], item: Item, time: Int) -> Bool {
  every limit: Int {
    (time <= limit) == any renewed: Set<Text> {
      renewed.has(item.name)
        and any removed: Set<Text> { rules.can_be_done_in(items, renewed, removed, limit) }
    }
  }
}

// Whether the period is open, and long enough for this item if nothing else is renewed.
pub fn Problem.is_open_for(self, at: Int, period: Size) -> Bool {
  proved require 0 <= at < @items.size and period < @horizon()

  claim result == rules.is_open_for(@items, @items[at], @periods, period)

  match @periods[period] {
    :open(_) => true
    :limited(_, limit) => @time_alone(at) <= limit
    :blocked => false
  }
}

// Returns the time of a visit that renews all that any plan has reason to.
pub fn Problem.longest_visit(self) -> Time { @time_to_renew(@wearing_out()) }

// Whether any limit could get in a plan's way.
pub fn Problem.is_tight(self) -> Bool {
  claim if result { @has_limits }

  if not @has_limits { return false }
  longest = @longest_visit()
  @periods.any(period => period is :limited(_, limit) and limit < longest)
}

pub fn Problem.first_overfull(self, visits: [Visit]) -> Overfull? {
  proved require every visit in visits { visit.period < @horizon() }

  claim (result is none) == rules.all_fit(@periods, visits)
  claim if result is some(error) { rules.is_first_overfull(@periods, visits, error) }

  for visit in visits {
    if @periods[visit.period] is :limited(_, time_limit) and visit.time > time_limit {
      return Overfull { period: visit.period, time_needed: visit.time, time_limit }
    }
  }

  none
}
