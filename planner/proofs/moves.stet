// What's true of a visit that's under way, and why its cost can't overflow.
part of moves

// The visit is in an open period, and doing all that's left of it and after it couldn't overflow.
spec fn Moves.is_under_way(self, work: Work) -> Bool {
  rules.is_open(@problem.periods, work.period)
    and are_due_dates(@problem, work.due, work.period)
    and 0 <= work.cost
    and work.cost
        + @unpaid(work)
        - all_work(@problem.items)
        + most_left(@problem.items, @problem.periods, work.period)
      <= Int.max_value()
}

// What the rest of the work at this visit would cost.
spec fn Moves.unpaid(self, work: Work) -> Int {
  @unpaid_renewals(work.period, work.due) + @unpaid_removals(work.removed)
}

spec fn Moves.unpaid_renewals(self, period: Int, due: [Int]) -> Int {
  range_list(0, @problem.items.size).sum(at => @unpaid_renewal(period, due, at))
}

// A renewal is only made if it would make the item due later.
spec fn Moves.unpaid_renewal(self, period: Int, due: [Int], at: Int) -> Int {
  if not (0 <= at < due.size and at < @problem.items.size) { return 0 }
  is_worn = any date in due[at] + 1..=due_after(@problem.items[at], period) {
    @problem.is_date(date)
  }

  if is_worn { @access.own_cost.get(at) else 0 } else { 0 }
}

spec fn Moves.unpaid_removals(self, removed: BitSet) -> Int {
  range_list(0, @problem.items.size)
    .sum(at => if removed.has(at) { 0 } else { @access.shared_cost(at) })
}

proof fn Moves.unpaid_is_limited(self, work: Work) {
  claim @unpaid_renewals(work.period, work.due) >= 0 and @unpaid_removals(work.removed) >= 0
  claim @unpaid(work) <= all_work(@problem.items)
}

// The work is for a visit in this period, and leaves nothing due before the next.
spec fn Moves.lasts_until(self, work: Work, period: Int, next: Int) -> Bool {
  work.period == period and @is_under_way(work) and every due in work.due { next <= due }
}

spec fn Moves.is_batch(self, batch: Batch) -> Bool {
  not batch.members.is_empty()
    and @problem.has_all(batch.members)
    and batch.group < @access.groups.size
}

// A renewal's cost comes out of what was unpaid.
proof fn Moves.renewal_is_covered(self, work: Work, at: Int, renewed_due: Int) {
  spec due = work.due.with_item_at(at, renewed_due)

  require @is_under_way(work) and 0 <= at < work.due.size
  require work.due[at] < renewed_due <= due_after(@problem.items[at], work.period)
    and @problem.is_date(renewed_due)
  require every date in renewed_due + 1..=due_after(@problem.items[at], work.period) {
    not @problem.is_date(date)
  }

  claim @unpaid_renewals(work.period, due)
    == @unpaid_renewals(work.period, work.due) - @access.own_cost[at]
  claim work.cost + @access.own_cost[at] <= Int.max_value()

  sum_differs_at(
    range_list(0, @problem.items.size),
    at,
    other => @unpaid_renewal(work.period, due, other),
    other => @unpaid_renewal(work.period, work.due, other),
  )
  @unpaid_is_limited(work)
  ceiling.next_visit_fits(@problem.items, @problem.periods, work.period, work.period + 1)
}

// So does a removal's, the first time that it's needed.
proof fn Moves.removal_is_covered(self, work: Work, at: Int, removed: BitSet) {
  spec cost = if work.removed.has(at) { 0 } else { @access.shared_cost(at) }

  require @is_under_way(work) and 0 <= at < work.due.size
  require every other: Int {
    removed.has(other) == (other == at or work.removed.has(other))
  }

  claim @unpaid_removals(removed) == @unpaid_removals(work.removed) - cost
  claim work.cost + cost <= Int.max_value()

  sum_differs_at(
    range_list(0, @problem.items.size),
    at,
    other => if removed.has(other) { 0 } else { @access.shared_cost(other) },
    other => if work.removed.has(other) { 0 } else { @access.shared_cost(other) },
  )
  @unpaid_is_limited(work)
  ceiling.next_visit_fits(@problem.items, @problem.periods, work.period, work.period + 1)
}
