// Finds a plan that fits, whatever it costs, or else the first period that no plan gets through.
import ../renewals { NotEnoughTime, Plan, StateLimit, TooManyStates }
import ./exhaustive
import ./last_moment
import ./levelling
import ./problem { Problem }
import ./refusals
import ./rules
import ./schedule { checked_plan }
import ./too_many { TooManyToTry }
import ./workload

type Verdict = fits(Plan) | impossible | unsure

pub fn any_plan(problem: Problem, max_states: StateLimit) -> Plan
    fails NotEnoughTime | TooManyStates {
  spec items = problem.items
  spec periods = problem.periods

  claim if succeeds { rules.is_sound_and_fits(items, periods, result) }
  claim if fails NotEnoughTime(error) { rules.is_first_impassable(items, periods, error.period) }
  claim if fails TooManyStates(error) { error.max_states == max_states }

  whole = judge(problem, max_states)
  if whole is :fits(plan) { return plan }

  // The halving below would stop short of a clash, if it found no plan for some nearer horizon.
  if first_clash(problem) is some(period)
      and judge(problem.up_to(period), max_states) is :fits(plan) {
    proof refusals.a_plan_shows_that_there_is_one(items, periods[..period], plan)
    fail NotEnoughTime { period }
  }

  // The first few periods are a smaller problem, with fewer items to renew, so it can often be
  // settled where the whole one can't. A plan is known for `reached` periods, and not for `missed`.
  var reached = 0, missed = problem.horizon(), is_sure = whole is :impossible
  prove rules.would_work(items, periods[..0], [])
  while missed - reached > 1 {
    invariant 0 <= reached <= missed <= periods.size
    invariant rules.can_be_planned(items, periods[..reached])
    invariant if is_sure { not rules.can_be_planned(items, periods[..missed]) }
    decreases missed - reached

    middle = reached + (missed - reached) / 2
    verdict = judge(problem.up_to(middle), max_states)
    if verdict is :fits(plan) {
      reached = middle
    } else {
      missed = middle
      is_sure = verdict is :impossible
    }
  }

  if is_sure { fail NotEnoughTime { period: reached } }
  fail TooManyStates { max_states }
}

// Returns a plan that fits, or none if it didn't find one. It spends no time on finding out why.
pub fn some_plan(problem: Problem, max_states: StateLimit) -> Plan? {
  claim if result is some(plan) {
    rules.is_sound_and_fits(problem.items, problem.periods, plan)
  }

  if judge(problem, max_states) is :fits(plan) { plan } else { none }
}

// Returns the first period that can't be got through without overfilling it or an earlier one.
fn first_clash(problem: Problem) -> Size? {
  claim if result is some(period) {
    period < problem.horizon()
      and not rules.can_be_planned(problem.items, problem.periods[..period + 1])
  }

  if not workload.overfills_a_period(problem) { return none }
  var clear = 0, clashing = problem.horizon()
  while clashing - clear > 1 {
    invariant 0 <= clear < clashing <= problem.horizon()
    invariant not rules.can_be_planned(problem.items, problem.periods[..clashing])
    decreases clashing - clear

    middle = clear + (clashing - clear) / 2
    if workload.overfills_a_period(problem.up_to(middle)) {
      clashing = middle
    } else {
      clear = middle
    }
  }

  clear
}

fn judge(problem: Problem, max_states: StateLimit) -> Verdict {
  claim if result is :fits(plan) {
    rules.is_sound_and_fits(problem.items, problem.periods, plan)
  }

  claim if result is :impossible { not rules.can_be_planned(problem.items, problem.periods) }

  if workload.exceeds_total_time(problem) or workload.overfills_a_period(problem) {
    return :impossible
  }

  // A rota with no time to spare can fit as it stands, and be all but impossible to come upon.
  proof refusals.no_plan_strands_an_item(problem.items, problem.periods)
  late = last_moment.plan(problem) catch _ { return :impossible }
  if problem.first_overfull(late.visits) is none { return :fits(late) }

  found = exhaustive.find_schedule(problem, max_states) catch TooManyToTry(_) {
    return :fits(levelling.make_room(problem, max_states) else return :unsure)
  }

  schedule = found else return :impossible
  :fits(checked_plan(problem, schedule) else return :unsure)
}
