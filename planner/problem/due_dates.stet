// When each item has to be renewed.
part of problem

// An item is due in the first period that it can't run through or is booked for, or at the horizon
// if that's sooner.
pub fn Problem.first_due(self, item: Item) -> Size {
  booked_or(item, 0, (item.lifetime - item.age).clamp(0, @horizon()))
}

pub fn Problem.first_due_dates(self) -> List<Int> { @items.map(item => Int(@first_due(item))) }

// No renewal before a booking makes the item due after it, so whatever keeps to the due dates keeps
// the bookings. A later renewal still never makes it due sooner, which the searches rely on.
pub fn Problem.due_after_renewal(self, item: Item, period: Size) -> Size {
  booked_or(item, period + 1, period + min(item.lifetime, @horizon() - period))
}

// Returns the item's booked period if that's between the start and the end, or else the end.
fn booked_or(item: Item, start: Int, end: Size) -> Size {
  if item.booked_period is some(booked) and start <= booked < end { booked } else { end }
}

// When the item would be due after a renewal in this period, if there were no horizon.
pub spec fn due_after(item: Item, period: Int) -> Int {
  worn_out = period + item.lifetime
  if item.booked_period is some(booked) and booked > period {
    min(booked, worn_out)
  } else {
    worn_out
  }
}

// Returns the due dates once the items at these positions have been renewed.
pub fn Problem.due_after_visit(self, due: [Int], period: Size, renewed: [Int]) -> List<Int> {
  proved require due.size == @items.size and period < @horizon() and @has_all(renewed)

  claim result.size == due.size and every at, date in result {
    date == if renewed.has(at) { @due_after_renewal(@items[at], period) } else { due[at] }
  }

  var after = copy due
  for at in renewed { after[at] = @due_after_renewal(@items[at], period) }
  after
}

// Whether this period is open for the item, and no later one is until it's due.
pub fn Problem.is_last_chance(self, at: Int, period: Size, due: Int) -> Bool {
  proved require 0 <= at < @items.size and period < @horizon()

  claim result
    == (due < @horizon()
      and rules.is_open_for(@items, @items[at], @periods, period)
      and every later in period + 1..=due {
        not rules.is_open_for(@items, @items[at], @periods, later)
      })

  time = @time_alone(at)
  if due >= @horizon() or not @allows(period, time) { return false }
  for later in period + 1..=due {
    if @allows(later, time) { return false }
  }

  true
}

// Returns the positions of the items that need renewing before the horizon.
pub fn Problem.wearing_out(self) -> List<Int> {
  claim @has_all(result)
  claim every at, item in @items { result.has(at) == (@first_due(item) < @horizon()) }

  List.filled_by(@items.size, at => at).filter(at => @first_due(@items[at]) < @horizon())
}

pub fn Problem.booked_periods(self) -> Set<PeriodNumber> {
  Set.of(@items.filter_map(item => item.booked_period))
}

pub spec fn Problem.strands_nothing(self) -> Bool {
  every item in @items {
    every period in 0..@periods.size { not @is_blocked_out(item, period) }
  }
}

// Even without the time limits, the item would be stranded in this period or miss its booking.
pub spec fn Problem.is_blocked_out(self, item: Item, period: Int) -> Bool {
  if item.booked_period == period and not @is_date(period) { return period < @periods.size }
  0 <= period < @periods.size
    and item.age + period + 1 > item.lifetime
    and every earlier in 0..=period {
      if period + 1 - earlier <= item.lifetime { not rules.is_open(@periods, earlier) }
    }
}
