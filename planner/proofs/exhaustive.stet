// Why the search can't miss a plan. Whichever visits would work, one of its ways keeps up with
// them.
part of exhaustive

spec fn is_order(problem: Problem, order: [Int]) -> Bool {
  problem.has_all(order) and every at, item in problem.items {
    if problem.first_due(item) < problem.horizon() { order.has(at) }
  }
}

spec fn are_ways(problem: Problem, ways: [Way]) -> Bool {
  every way in ways { way.due.size == problem.items.size }
}

spec fn are_choices(problem: Problem, choices: [List<Int>]) -> Bool {
  every renewed in choices { problem.has_all(renewed) }
}

spec fn misses_no_plan(problem: Problem, ways: [Way], period: Int) -> Bool {
  every visits: List<Visit> {
    if would_work(problem, visits) { any_keeps_up(problem, ways, visits, period) }
  }
}

spec fn any_keeps_up(problem: Problem, ways: [Way], visits: [Visit], period: Int) -> Bool {
  any way in ways { keeps_up(problem, way.due, visits, period) }
}

spec fn any_covers(
  problem: Problem,
  choices: [List<Int>],
  due: [Int],
  visits: [Visit],
  period: Int,
) -> Bool {
  any choice in choices { covers(problem, choice, due, visits, period) }
}

// The choice has the needed items, and each optional one that the visits renew in this period.
spec fn includes(
  problem: Problem,
  choice: [Int],
  needed: [Int],
  optional: [Int],
  visits: [Visit],
  period: Int,
) -> Bool {
  (every at in needed { choice.has(at) }) and every at in optional {
    if renews(problem, visits, period, at) { choice.has(at) }
  }
}

spec fn any_includes(
  problem: Problem,
  choices: [List<Int>],
  needed: [Int],
  optional: [Int],
  visits: [Visit],
  period: Int,
) -> Bool {
  any choice in choices { includes(problem, choice, needed, optional, visits, period) }
}

// It has those, and nothing that they don't renew.
spec fn matches(
  problem: Problem,
  choice: [Int],
  needed: [Int],
  optional: [Int],
  visits: [Visit],
  period: Int,
) -> Bool {
  includes(problem, choice, needed, optional, visits, period)
    and renews_all(problem, visits, period, choice)
}

spec fn any_matches(
  problem: Problem,
  choices: [List<Int>],
  needed: [Int],
  optional: [Int],
  visits: [Visit],
  period: Int,
) -> Bool {
  any choice in choices { matches(problem, choice, needed, optional, visits, period) }
}
