// The ways to get from one visit to the next. A choice is only left out if putting some work off
// would cost no more, or bringing a visit forward would cost less, so at least one of the cheapest
// plans is always among those that are left.
part proofs/moves

import bitset { BitSet }
import ../renewals { StateLimit }
import ./access { Access, Group }
import ./calendar { Calendar, visit_cost }
import ./ceiling { all_work, most_left }
import ./outlook { Outlook }
import ./pace { Pace }
import ./problem { Problem, due_after }
import ./rules
import ./states { State, are_due_dates }

pub type Moves {
  pub readonly problem: read Problem,
  calendar: read Calendar,
  access: read Access,
  outlook: read Outlook,
  // The most choices of work to keep for one visit, given the date of the next.
  max_choices: StateLimit,
}
  claim identical(@calendar.problem, @problem) and identical(@access.problem, @problem)
  claim identical(@outlook.problem, @problem)

pub fn Moves.new(
  problem: Problem,
  calendar: Calendar,
  access: Access,
  outlook: Outlook,
  max_choices: StateLimit,
) -> Moves {
  proved require identical(calendar.problem, problem) and identical(access.problem, problem)
  proved require identical(outlook.problem, problem)

  Moves { problem, calendar, access, outlook, max_choices }
}

// A visit that's under way, with the shared removals that it has paid for.
data Work { period: Size, due: List<Int>, cost: Int, removed: BitSet }

// Members of a group that are due in the same period. If one of them can wait then they all can,
// so they're renewed early together or not at all.
data Batch { members: List<Int>, due: Int, group: Size }

// Returns a state for each date that the first visit could have.
pub fn Moves.first_states(self) -> List<State> {
  claim every state in result { state.is_reachable(@problem) }

  due = @calendar.first_due_dates()
  soonest = due.min() else @problem.horizon()
  var states = List<State>()
  for period in 0..=soonest {
    cost = visit_cost(@problem, period) else continue
    if @calendar.can_bring_forward(period) or @calendar.can_put_off(period, soonest) { continue }
    proof ceiling.first_visit_fits(@problem.items, @problem.periods, period)
    states.push(State { period, due, cost, previous: none })
  }

  states
}

// Tries each date for the next visit, and renews the items that wouldn't last until then. That may
// be none of them, since a state that's kept has to stand in for the older ones that it dominates.
pub fn Moves.next_states<E>(
  self,
  state: Frozen<State>,
  edit pace: Pace,
  on_too_many: fn() fails E,
) -> List<State> fails E {
  proved require state.is_reachable(@problem) and state.period < @problem.horizon()

  claim if succeeds {
    every next in result { next.is_reachable(@problem) }
  }

  by_due = List.filled_by(state.due.size, at => at).sorted_by(at => state.due[at])
  var work = Work { period: state.period, due: state.due, cost: state.cost, removed: BitSet.new() }
  batches = @batches(state.due)
  var opened = BitSet.new()
  var states = List<State>(), renewed = 0, soonest_renewed = @problem.horizon()
  for next in state.period + 1..=@problem.horizon() {
    invariant work.period == state.period and @is_under_way(work)
    invariant 0 <= renewed <= by_due.size
    invariant every index in 0..renewed { soonest_renewed <= work.due[by_due[index]] }
    invariant every index in renewed..by_due.size {
      work.due[by_due[index]] == state.due[by_due[index]]
    }

    pace.count_date()
    next_cost = visit_cost(@problem, next) else continue
    while by_due.get(renewed) is some(at) and work.due[at] < next {
      invariant every index in 0..renewed { soonest_renewed <= work.due[by_due[index]] }
      invariant every index in renewed..by_due.size {
        work.due[by_due[index]] == state.due[by_due[index]]
      }

      @renew(edit work, at)
      opened.add(@access.assembly[at])
      soonest_renewed = min(soonest_renewed, work.due[at])
      renewed += 1
    }

    // Even a new item wouldn't last until this date.
    if soonest_renewed < next { break }
    if @calendar.can_bring_forward(next) { continue }

    prove every at in by_due { next <= work.due[at] }
    prove @lasts_until(work, state.period, next)
    soonest_left = by_due.get(renewed).map(at => work.due[at]) else @problem.horizon()
    if @calendar.can_put_off(next, min(soonest_renewed, soonest_left)) { continue }
    for choice in take @with_early_renewals(work, batches, opened, next, edit pace, on_too_many) {
      proof @unpaid_is_limited(choice)
      proof ceiling.next_visit_fits(@problem.items, @problem.periods, state.period, next)
      cost = choice.cost + next_cost
      states.push(State { period: next, due: choice.due, cost, previous: state })
    }
  }

  states
}

// Returns the batches that will need renewing before the horizon, in the order of their groups.
fn Moves.batches(self, due: [Int]) -> List<Batch> {
  proved require due.size == @problem.items.size

  claim every batch in result { @is_batch(batch) }

  var batches = List<Batch>()
  for group, Group { members, .. } in @access.groups {
    by_due = members.filter(at => due[at] < @problem.horizon()).sorted_by(at => due[at])
    for run in by_due.chunks_by(at => due[at]) {
      batches.push(Batch { members: run, due: due[run[0]], group })
    }
  }

  batches
}

// An item that would last until the next visit can still be worth renewing now, while something in
// its way is off. Returns the needed work, with each choice of those that's worth trying.
fn Moves.with_early_renewals<E>(
  self,
  needed: Work,
  batches: [Batch],
  opened: BitSet,
  next: Size,
  edit pace: Pace,
  on_too_many: fn() fails E,
) -> List<Work> fails E {
  proved require @lasts_until(needed, needed.period, next) and next <= @problem.horizon()
  proved require every batch in batches { @is_batch(batch) }

  claim if succeeds {
    every choice in result { @lasts_until(choice, needed.period, next) }
  }

  var choices: List<Work> = [needed]
  for batch in batches {
    invariant every choice in choices { @lasts_until(choice, needed.period, next) }

    // In an assembly where nothing is needed, all the work could wait for the next visit.
    if batch.due < next or not opened.has(@access.assembly[batch.members[0]]) { continue }
    for index in 0..choices.size {
      if @can_wait(batch, choices[index]) { continue }
      pace.count_choices(1)
      var choice = copy choices[index]
      for at in batch.members {
        invariant @lasts_until(choice, needed.period, next)

        @renew(edit choice, at)
      }

      soonest = choice.due.min() else panic("a batch isn't empty")
      if not @calendar.can_put_off(next, soonest) { choices.push(choice) }
    }

    if choices.size > @max_choices {
      on_too_many()
      pace.count_choices(choices.size)
      choices = @most_promising(choices, next)
    }
  }

  choices
}

fn Moves.most_promising(self, take choices: List<Work>, next: Size) -> List<Work> {
  proved require every choice in choices { @outlook.covers(next, choice.due) }

  claim every choice in result {
    any given in old choices { identical(choice, given) }
  }

  var ranked = List<(F64, Work)>()
  for choice in take choices {
    ranked.push((F64(choice.cost) + @outlook.forecast(next, choice.due).likely, choice))
  }

  ranked.sort_by(((guess, _)) => guess)
  ranked.truncate(@max_choices)
  var kept = List<Work>()
  for (_, choice) in take ranked { kept.push(choice) }
  kept
}

// Whether the batch would last until all that's in its way has to come off again anyway. The
// batches that could change that answer come before this one, so they've been decided.
fn Moves.can_wait(self, batch: Batch, work: Work) -> Bool {
  proved require @is_batch(batch) and @problem.is_date(work.period)
  proved require work.due.size == @problem.items.size

  @access.groups[batch.group].openers.any(at => {
    due = if batch.members.has(at) {
      @calendar.due_after_renewal(@problem.items[at], work.period)
    } else {
      work.due[at]
    }

    due <= batch.due
  })
}

fn Moves.renew(self, edit work: Work, at: Int) {
  proved require 0 <= at < @problem.items.size and @is_under_way(work)

  claim work.period == old work.period and @is_under_way(work)
  claim work.due[at] >= (old work.due)[at]
  claim every other, due in work.due { other == at or due == (old work.due)[other] }

  // Blocked periods can leave a new item due as soon as the old one is.
  renewed_due = @calendar.due_after_renewal(@problem.items[at], work.period)
  if renewed_due == work.due[at] { return }

  proof @renewal_is_covered(work, at, renewed_due)
  work.due[at] = renewed_due
  work.cost += @access.own_cost[at]
  for other in @access.needs[at] {
    spec before = work
    is_first_time = work.removed.add(other)
    proof @removal_is_covered(before, other, work.removed)
    if is_first_time { work.cost += @problem.items[other].removal_cost }
  }
}
