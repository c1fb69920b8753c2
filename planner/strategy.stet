// Which search runs when.
//
// A good plan takes two rounds, one at a limit of 1 and one at the caller's limit. Each round
// starts from some plan that fits, and searches for a cheaper one. Where time is short and there
// are too many states for that, it levels the plan instead. The cheapest plan starts from the good
// one, and only uses searches that can't miss a cheaper plan.
import ../renewals { NotEnoughTime, Plan, StateLimit, TooManyStates }
import ./blocking
import ./fitting
import ./last_moment
import ./levelling
import ./pace
import ./problem { Problem }
import ./rules { is_same_or_cheaper, is_sound_and_fits }
import ./search { Limits }
import ./tight_search
import ./too_many { TooManyToTry }

// The limit on states that good_plan has by default, and that cheapest_plan runs it at.
pub const good_plan_limit = 100

// A problem that's ready to be searched, as each of its items could get through alone.
pub type Planner {
  // The periods that are too short for every item are blocked in this.
  problem: Problem,
  // The last-moment plan, if that fits.
  late: Plan?,
}
  claim if @late is some(plan) { is_sound_and_fits(@problem.items, @problem.periods, plan) }

pub fn Planner.new(given: Problem) -> Planner {
  late = last_moment.plan(given)
  fits = given.first_overfull(late.visits) is none
  Planner { problem: blocking.without_short_periods(given), late: if fits { late } else { none } }
}

pub fn Planner.cheapest_plan(self, max_states: StateLimit) -> Plan
    fails NotEnoughTime | TooManyStates {
  // The cheaper the plan that's known, the more states the full search can drop.
  good = @good_plan(good_plan_limit) catch TooManyStates(_) {
    fitting.any_plan(@problem, max_states)
  }

  search_in_full(@problem, good, max_states, F64.infinity()) else fail TooManyStates { max_states }
}

pub fn Planner.good_plan(self, max_states: StateLimit) -> Plan fails NotEnoughTime | TooManyStates {
  plan_in_rounds(
    @problem,
    max_states,
    start: limit => @starting_plan(limit),
    level: (known, limit) => level_avoiding_dear_periods(@problem, known, limit),
  ) else fail TooManyStates { max_states }
}

// Returns none if there are too many states, since a higher limit may yet find a plan.
fn Planner.starting_plan(self, max_states: StateLimit) -> Plan? fails NotEnoughTime {
  if @late is some(plan) { return plan }
  fitting.any_plan(@problem, max_states) catch TooManyStates(_) { return none }
}

// A round calls `start` if no plan is known yet, and `level` if its search gives up. Returns none
// if neither round had a plan to start from.
//
// This and search_or_level are inline so that proved.stet can compare the plans for two limits.
inline fn plan_in_rounds<E>(
  problem: Problem,
  max_states: StateLimit,
  start: fn(StateLimit) -> Plan? fails E,
  level: fn(Plan, StateLimit) -> Plan,
) -> Plan? fails E {
  narrowest = start(1).map(known => search_or_level(problem, known, 1, level))
  if max_states == 1 { return narrowest }

  // A wider search can drop what the narrowest one keeps, so it starts from that plan. That also
  // lets it drop far more states than the last-moment plan would.
  known = try (narrowest else start(max_states))
  search_or_level(problem, known, max_states, level)
}

inline fn search_or_level(
  problem: Problem,
  known: Plan,
  max_states: StateLimit,
  level: fn(Plan, StateLimit) -> Plan,
) -> Plan {
  search_at_pace(problem, known, max_states) else level(known, max_states)
}

// Levelling can't always get out of a dear visit, as that may take repacking all the others. So it
// starts from a plan that has none, and then only needs a little effort to see if any pays.
fn level_avoiding_dear_periods(problem: Problem, known: Plan, max_states: StateLimit) -> Plan {
  proved require is_sound_and_fits(problem.items, problem.periods, known)

  claim is_sound_and_fits(problem.items, problem.periods, result)
  claim is_same_or_cheaper(result, known)

  for fee in blocking.dear_fees(problem) {
    cheap = blocking.without_dear_periods(problem, fee)
    plan = plan_where_nothing_is_dear(cheap, max_states) else continue
    start = if plan.cost < known.cost { plan } else { known }
    return levelling.economize(problem, start, 1 + max_states / 3)
  }

  levelling.economize(problem, known, max_states)
}

// Takes good_plan's own rounds, so dear periods never make a plan dearer than blocking them does.
// It spends no time on finding out why there's no plan.
fn plan_where_nothing_is_dear(problem: Problem, max_states: StateLimit) -> Plan? {
  claim if result is some(plan) { is_sound_and_fits(problem.items, problem.periods, plan) }

  plan_in_rounds(
    problem,
    max_states,
    start: limit => fitting.some_plan(problem, limit),
    level: (known, limit) => levelling.economize(problem, known, limit),
  )
}

// Searches for as many steps as good_plan may take. Returns none if time is short and there are too
// many states, which leaves only levelling.
fn search_at_pace(problem: Problem, known: Plan, max_states: StateLimit) -> Plan? {
  proved require is_sound_and_fits(problem.items, problem.periods, known)

  claim if result is some(plan) {
    is_sound_and_fits(problem.items, problem.periods, plan) and is_same_or_cheaper(plan, known)
  }

  steps = pace.steps_for(problem, max_states)

  // A narrow search can run out of states that fit, so it's no use where time is short.
  if problem.is_tight() { return search_in_full(problem, known, max_states, steps) }

  // Every state has choices of its own, so to keep as many of those would square the time.
  limits = Limits { states: max_states, choices: max_states.isqrt(), steps }
  found = search.improve(problem, known, limits, () => {})
  if problem.first_overfull(found.visits) is none { found } else { known }
}

// Returns the cheapest plan that fits, or none if the limit stops it from making sure of that.
fn search_in_full(problem: Problem, known: Plan, max_states: StateLimit, steps: F64) -> Plan? {
  proved require is_sound_and_fits(problem.items, problem.periods, known)

  claim if result is some(plan) {
    is_sound_and_fits(problem.items, problem.periods, plan) and is_same_or_cheaper(plan, known)
  }

  // Ignoring time takes far fewer states, and settles it if the cheapest plan happens to fit.
  limits = Limits { states: max_states, choices: max_states, steps }
  found = some(search.improve(problem, known, limits, () => {
    fail TooManyToTry {}
  })) catch TooManyToTry(_) {
    none
  }

  if found is some(plan) and problem.first_overfull(plan.visits) is none { return plan }
  if not problem.is_tight() { return none }
  tight_search.improve(problem, known, max_states) catch TooManyToTry(_) { return none }
}
