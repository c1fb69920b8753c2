// Why the spare time covers what any plan has renewed in the current stretches.
part of workload

spec fn are_causes(problem: Problem, causes: [Int]) -> Bool {
  causes.size == problem.items.size and problem.has_all(causes) and every at, cause in causes {
    every off: Set<Text> {
      if rules.can_come_off(problem.items, off) and off.has(problem.items[cause].name) {
        off.has(problem.items[at].name)
      }
    }
  }
}

// The time of renewing the marked items, and of the removals that they're the causes of.
spec fn load(items: [Item], causes: [Int], marks: [Bool]) -> Int {
  range_list(0, items.size).sum(at => share(items, causes, marks, at))
}

spec fn share(items: [Item], causes: [Int], marks: [Bool], at: Int) -> Int {
  if not (0 <= at < items.size and at < causes.size) { return 0 }
  (if is_marked(marks, at) { items[at].renewal_time } else { 0 })
    + if is_marked(marks, causes[at]) { items[at].removal_time } else { 0 }
}

spec fn is_marked(marks: [Bool], at: Int) -> Bool { 0 <= at < marks.size and marks[at] }

// Marks each item that the visits renew between the start and its own end.
spec fn renewed_in(items: [Item], visits: [Visit], start: Int, ends: [Int]) -> [Bool] {
  range_list(0, items.size).map(at => {
    0 <= at < items.size and at < ends.size and any visit in visits {
      start <= visit.period < ends[at] and visit.renewed.has(items[at].name)
    }
  })
}

spec fn renewed_at(items: [Item], visits: [Visit], period: Int) -> [Bool] {
  items.map(item => any visit in visits { visit.period == period and visit.renewed.has(item.name) })
}

proof fn nothing_takes_no_time(items: [Item], causes: [Int], marks: [Bool]) {
  require every mark in marks { not mark }

  claim load(items, causes, marks) == 0
}

proof fn load_is_limited(items: [Item], causes: [Int], marks: [Bool]) {
  claim 0 <= load(items, causes, marks) <= rules.all_time(items)
}

proof fn a_visit_has_time_for_its_load(
  problem: Problem,
  causes: [Int],
  visits: [Visit],
  period: Int,
) {
  spec items = problem.items
  spec marks = renewed_at(items, visits, period)

  require are_causes(problem, causes) and rules.would_work(items, problem.periods, visits)
  require 0 <= period < problem.horizon()

  claim load(items, causes, marks) <= time_allowed(problem.periods[period])

  load_is_limited(items, causes, marks)
  if visits.first_where(visit => visit.period == period) is some(visit) {
    if problem.periods[period] is :limited(_, _) {
      load_is_within(items, causes, marks, visit.renewed, visit.removed)
    }
  } else {
    nothing_takes_no_time(items, causes, marks)
  }
}

proof fn load_is_within(
  items: [Item],
  causes: [Int],
  marks: [Bool],
  renewed: Set<Text>,
  removed: Set<Text>,
) {
  require causes.size == items.size
  require every at, item in items {
    if is_marked(marks, at) { renewed.has(item.name) }
  }

  require every at, item in items {
    if is_marked(marks, causes[at]) { removed.has(item.name) }
  }

  claim load(items, causes, marks) <= rules.time_of(items, renewed, removed)
}

// Each item that's marked in one of the first two lists, but never both, is marked in one of the
// last.
proof fn loads_add_up(
  items: [Item],
  causes: [Int],
  owed: [Bool],
  left: [Bool],
  later: [Bool],
  now: [Bool],
) {
  require every at: Int { not (is_marked(owed, at) and is_marked(left, at)) }
  require every at: Int {
    if is_marked(owed, at) or is_marked(left, at) { is_marked(later, at) or is_marked(now, at) }
  }

  claim load(items, causes, owed) + load(items, causes, left)
    <= load(items, causes, later) + load(items, causes, now)
}

proof fn what_is_owed_was_paid(
  problem: Problem,
  causes: [Int],
  visits: [Visit],
  period: Int,
  ends: [Int],
  is_owed: [Bool],
  next_ends: [Int],
) {
  spec items = problem.items
  spec later = renewed_in(items, visits, period + 1, ends)
  spec left = renewed_in(items, visits, period, next_ends)
  spec now = renewed_at(items, visits, period)

  require are_causes(problem, causes) and rules.would_work(items, problem.periods, visits)
  require 0 <= period < problem.horizon()
    and items.size == ends.size == is_owed.size == next_ends.size
  require every at, item in items {
    if is_owed[at] {
      next_ends[at] == period
        and problem.first_due(item) < ends[at] <= problem.horizon()
        and (period == 0 or ends[at] - period == item.lifetime)
    } else {
      next_ends[at] == ends[at]
    }
  }

  claim 0 <= load(items, causes, left) <= problem.all_time
  claim load(items, causes, is_owed) + load(items, causes, left)
    <= load(items, causes, later) + time_allowed(problem.periods[period])

  prove every at, item in items {
    if is_owed[at] { later[at] or now[at] }
  } by {
    prove rules.is_within_lifetime(item, visits, ends[at] - 1)
  }

  loads_add_up(items, causes, is_owed, left, later, now)
  a_visit_has_time_for_its_load(problem, causes, visits, period)
}
