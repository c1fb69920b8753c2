// A schedule that's being rearranged, whose visits may be overfull. It counts in floats, which are
// near enough to steer by, since only a schedule that passes checked_plan is used.
import bitset { BitSet }
import random
import ./problem { Problem }

pub type Board {
  pub readonly problem: read Problem,
  jobs: List<Job>,
  // The removals that more than one item needs.
  covers: List<Cover>,
  slots: List<Slot>,
  // What the schedule costs.
  pub readonly cost: F64 = 0.0,
  // Its time over the limits, with each period's multiplied by that period's weight.
  pub readonly excess: F64 = 0.0,
  // How many dates have been priced. One counts for more if its item has many covers to look at.
  pub readonly steps: F64 = 0.0,
}
  claim @jobs.size == @problem.items.size and @slots.size == @problem.horizon()
  claim every job in @jobs {
    every cover in job.covers { 0 <= cover < @covers.size }
  }
  claim every method { identical(@problem, old @problem) }

// What some work costs, and how long it takes.
data Outlay { cost: F64, time: F64 }

// An item's renewal. Its own work includes the removals that no other item needs.
data Job { own: Outlay, covers: List<Int>, time_alone: F64 }

data Cover { removal: Outlay, needed_by: BitSet }

data Slot {
  fee: F64,
  limit: F64,
  renewed: BitSet = BitSet.new(),
  // The covers that those renewals need off.
  off: BitSet = BitSet.new(),
  time: F64 = 0.0,
  weight: F64 = 1.0,
}

// The periods from start, up to but not including end.
pub data Span { start: Size, end: Size }

// How a renewal's date is chosen.
pub data Prices {
  // What each unit of cost, of time and of excess counts for.
  cost: F64,
  time: F64,
  excess: F64,
  // Each date's price is raised by a random amount up to this.
  noise: F64,
}

// Returns a board on which nothing is renewed.
pub fn Board.new(problem: Problem) -> Board {
  claim identical(result.problem, problem)

  items = problem.items
  var covers = items.map(item => Cover {
    removal: Outlay { cost: F64(item.removal_cost), time: F64(item.removal_time) },
    needed_by: BitSet.new(),
  })

  for at in problem.wearing_out() {
    for other in problem.removals([at]) { covers[other].needed_by.add(at) }
  }

  var jobs = List<Job>()
  for at, item in items {
    own = Outlay { cost: F64(item.renewal_cost), time: F64(item.renewal_time) }
    var job = Job { own, covers: [], time_alone: F64(problem.time_alone(at)) }
    for other in problem.removals([at]) {
      if covers[other].needed_by.count() > 1 {
        job.covers.push(other)
      } else {
        job.own.add(covers[other].removal)
      }
    }

    jobs.push(job)
  }

  slots = problem.periods.map(period => match period {
    :open(fee) => Slot { fee: F64(fee), limit: F64.infinity() }
    :limited(fee, limit) => Slot { fee: F64(fee), limit: F64(limit) }
    :blocked => Slot { fee: 0.0, limit: -1.0 }
  })

  Board { problem, jobs, covers, slots }
}

fn Outlay.add(edit self, other: Outlay) {
  @cost += other.cost
  @time += other.time
}

pub fn Board.schedule(self) -> List<BitSet> { @slots.map(slot => slot.renewed) }

pub fn Board.renewed_in(self, period: Size) -> List<Int> {
  proved require period < @problem.horizon()

  claim @problem.has_all(result)

  List.filled_by(@jobs.size, at => at).filter(at => @is_renewed(at, period))
}

fn Board.is_renewed(self, at: Int, period: Size) -> Bool {
  proved require period < @problem.horizon()

  @slots[period].renewed.has(at)
}

pub fn Board.has_visit(self, period: Size) -> Bool {
  proved require period < @problem.horizon()

  not @slots[period].renewed.is_empty()
}

pub fn Board.is_overfull(self, period: Size) -> Bool {
  proved require period < @problem.horizon()

  @has_visit(period) and @slots[period].time > @slots[period].limit
}

// Makes this period's excess count for more, so that the next move would rather overfill another.
pub fn Board.weigh_down(edit self, period: Size) {
  proved require period < @problem.horizon()

  @excess += @slots[period].excess_with(0.0)
  @slots[period].weight += 1.0
}

fn Slot.excess_with(self, more: F64) -> F64 {
  if @time + more > @limit { @time + more - @limit } else { 0.0 }
}

// What the item's renewal would add to a visit that doesn't have it.
fn Board.extra_work(self, at: Size, period: Size) -> Outlay {
  proved require at < @problem.items.size and period < @problem.horizon()

  slot = @slots[period]
  var work = @jobs[at].own
  if slot.renewed.is_empty() { work.cost += slot.fee }
  for cover in @jobs[at].covers {
    if not slot.off.has(cover) { work.add(@covers[cover].removal) }
  }

  work
}

// Adds the renewal if it isn't there, and removes it if it is.
pub fn Board.toggle(edit self, at: Size, period: Size) {
  proved require at < @problem.items.size and period < @problem.horizon()

  was_renewed = @slots[period].renewed.remove(at)
  for cover in @jobs[at].covers {
    if not @slots[period].renewed.has_any(@covers[cover].needed_by) {
      @slots[period].off.remove(cover)
    }
  }

  work = @extra_work(at, period)
  sign = if was_renewed { -1.0 } else { 1.0 }
  edit slot = @slots[period]
  if not was_renewed {
    slot.renewed.add(at)
    for cover in @jobs[at].covers { slot.off.add(cover) }
  }

  @excess += slot.weight * (slot.excess_with(sign * work.time) - slot.excess_with(0.0))
  @cost += sign * work.cost
  slot.time += sign * work.time
}

// Each change is an item and a period.
pub spec fn Board.are_places(self, changes: [(Size, Size)]) -> Bool {
  every change in changes {
    change.0 < @problem.items.size and change.1 < @problem.horizon()
  }
}

pub fn Board.undo(edit self, changes: [(Size, Size)]) {
  proved require @are_places(changes)

  for (at, period) in changes { @toggle(at, period) }
}

// Removes the item's renewals in the span, and returns their dates.
pub fn Board.clear(edit self, at: Size, span: Span) -> List<Size> {
  proved require at < @problem.items.size and span.start <= span.end <= @problem.horizon()

  claim every date in result { date < @problem.horizon() }

  var dates = List<Size>()
  for period in span.start..span.end {
    if @is_renewed(at, period) { dates.push(period) }
  }

  for period in dates { @toggle(at, period) }
  dates
}

// Renews an item on the best dates of a span that's clear of it, and returns those dates.
pub fn Board.place(
  edit self,
  at: Size,
  span: Span,
  prices: Prices,
  edit rng: random.Rng,
) -> List<Size> {
  proved require at < @problem.items.size and span.start <= span.end <= @problem.horizon()

  claim every date in result { date < @problem.horizon() }

  dates = @best_dates(at, span, prices, edit rng)
  for period in dates { @toggle(at, period) }
  @steps += F64(span.end - span.start) * (1.0 + F64(@jobs[at].covers.size) / 10.0)
  dates
}

// The dates have to make the item last from its renewal before the span to the one after.
fn Board.best_dates(
  self,
  at: Size,
  span: Span,
  prices: Prices,
  edit rng: random.Rng,
) -> List<Size> {
  proved require at < @problem.items.size and span.start <= span.end <= @problem.horizon()

  claim every date in result { date < @problem.horizon() }

  item = @problem.items[at]
  var due = @problem.first_due(item), goal = span.end
  for period in reverse 0..span.start {
    if @is_renewed(at, period) {
      due = @problem.due_after_renewal(item, period)
      break
    }
  }

  while goal < @slots.size and not @is_renewed(at, goal) { goal += 1 }
  if due >= goal { return [] }

  // The dates that could come next, each with the price from there on. The best is first.
  var candidates = Deque<(Size, F64)>.of([(goal, 0.0)])
  var next_dates = List.filled(span.end - span.start, goal)
  for period in reverse span.start..span.end {
    slot = @slots[period]
    if slot.limit < @jobs[at].time_alone { continue }
    (next, rest) = best_by(edit candidates, @problem.due_after_renewal(item, period)) else break
    next_dates[period - span.start] = next
    work = @extra_work(at, period)
    excess = slot.weight * (slot.excess_with(work.time) - slot.excess_with(0.0))
    price = rest
      + prices.cost * work.cost
      + prices.time * work.time
      + prices.excess * excess
      + prices.noise * rng.float()
    while candidates.last() is some((_, dearer)) and dearer > price { candidates.pop_back() }
    candidates.push_back((period, price))
  }

  var dates = List<Size>()
  var upcoming = best_by(edit candidates, due).map(first => first.0) else goal
  for period in span.start..span.end {
    if period == upcoming {
      dates.push(period)
      upcoming = next_dates[period - span.start]
    }
  }

  dates
}

// Drops the candidates that are too late, and returns the best of the rest.
fn best_by(edit candidates: Deque<(Size, F64)>, due: Size) -> (Size, F64)? {
  while candidates.first() is some((date, _)) and date > due { candidates.pop_front() }
  candidates.first()
}
