// The states that the search has yet to go on from. They're handed out a period at a time, and some
// are passed over if the search has fallen behind its pace.
import ../renewals { StateLimit }
import ./access { Access }
import ./outlook { Outlook }
import ./pace { Pace }
import ./problem { Problem }
import ./states { Shortlist, State }

pub type Agenda {
  pub readonly outlook: read Outlook,
  // The states that have been reached, by the period of their visit.
  waiting: List<Shortlist>,
  // The latest period that any has reached.
  furthest: Size = 0,
  // The period whose states are being handed out.
  period: Size = 0,
  // A search that's behind may pass over whole periods. It holds on to the best of their leaders
  // until it has caught up, or it would miss a rare cheap date among dear ones.
  held: State? = none,
  // This period's most promising state, and then its others from last to first.
  leader: State? = none,
  others: List<State> = [],
}
  claim are_shortlists(@outlook.problem, @waiting)
  claim if @held is some(state) { can_go_on(@outlook.problem, state) }
  claim if @leader is some(state) { can_go_on(@outlook.problem, state) }
  claim every state in @others { can_go_on(@outlook.problem, state) }
  claim every method { identical(@outlook, old @outlook) }

// There's one for each period, and for the horizon.
spec fn are_shortlists(problem: Problem, lists: [Shortlist]) -> Bool {
  lists.size == problem.horizon() + 1 and every period, list in lists {
    list.period == period and identical(list.access.problem, problem)
  }
}

pub spec fn can_go_on(problem: Problem, state: State) -> Bool {
  state.is_reachable(problem) and state.period < problem.horizon()
}

// How many states are still to be handed out in this period.
pub spec fn Agenda.states_left(self) -> Int {
  @others.size + (if @held is none { 0 } else { 1 }) + if @leader is none { 0 } else { 1 }
}

pub fn Agenda.new(access: Access, outlook: Outlook, max_states: StateLimit) -> Agenda {
  proved require identical(access.problem, outlook.problem)

  claim identical(result.outlook, outlook)

  waiting = List.filled_by(
    outlook.problem.horizon() + 1,
    period => Shortlist.new(access, period, max_states),
  )
  Agenda { outlook, waiting }
}

pub fn Agenda.add<E>(
  edit self,
  take state: State,
  guess: F64,
  edit pace: Pace,
  on_too_many: fn() fails E,
) fails E {
  proved require state.is_reachable(@outlook.problem)

  claim @states_left() == (old self).states_left()

  pace.count_rivals(@waiting[state.period].size())
  @furthest = max(@furthest, state.period)
  @waiting[state.period].add(state, guess, on_too_many)
}

pub fn Agenda.begin_period<E>(edit self, period: Size, on_too_many: fn() fails E) fails E {
  proved require period < @outlook.problem.horizon()

  var states = @waiting[period].drain(on_too_many)
  states.reverse()
  @period = period
  @leader = states.pop()
  @others = states
}

// Returns none once the period's states have run out, or the search has no time for the rest.
pub fn Agenda.next_state<E>(edit self, pace: Pace, on_too_many: fn() fails E) -> State? fails E {
  claim if succeeds and result is some(state) {
    can_go_on(@outlook.problem, state) and @states_left() < (old self).states_left()
  }

  if @held is none and @leader is none and @others.is_empty() { return none }

  // However far behind the search is, some state has to lead on from here.
  if pace.is_behind(@period) and @furthest > @period {
    on_too_many()
    @held = best_of(@outlook, @held.take(), @leader.take())
    @others.clear()
    return none
  }

  @held.take() else @leader.take() else @others.pop()
}

// Returns the cheapest of the states that have reached the horizon.
pub fn Agenda.finish<E>(edit self, on_too_many: fn() fails E) -> State? fails E {
  claim if succeeds and result is some(state) {
    state.is_reachable(@outlook.problem) and state.period == @outlook.problem.horizon()
  }

  finished = @waiting[@outlook.problem.horizon()].drain(on_too_many)
  finished.min_by(state => state.cost)
}

// Returns the state whose whole plan could cost less, or the first if that's a tie.
fn best_of(outlook: Outlook, take first: State?, take second: State?) -> State? {
  proved require if first is some(state) { can_go_on(outlook.problem, state) }
  proved require if second is some(state) { can_go_on(outlook.problem, state) }

  claim if result is some(state) { can_go_on(outlook.problem, state) }

  if first is some(one)
      and second is some(other)
      and least_total(outlook, other) < least_total(outlook, one) {
    return second
  }

  first else second
}

fn least_total(outlook: Outlook, state: State) -> Int {
  proved require state.is_reachable(outlook.problem)

  state.cost + outlook.forecast(state.period, state.due).at_least
}
