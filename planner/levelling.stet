// Plans within time limits where there are too many states to search. Each move takes the renewals
// of a few items out of a span of periods, and puts them back on the best dates that are left.
//
// The moves are random, from a fixed seed. The constants were tuned on problems of 12 to 200 items.
import random
import ../renewals { Plan, StateLimit }
import ./board { Board, Prices, Span }
import ./problem { Problem }
import ./rules
import ./schedule { checked_plan }

// How long to keep trying. A sweep makes a move at each visit that needs one, and a step prices one
// date. A small problem runs out of sweeps first, and a large one of steps.
data Effort { sweeps: Int, steps: F64 }

// The effort grows with the limit on states, until more would gain little.
fn Effort.new(problem: Problem, max_states: StateLimit, sweeps_per_state: u8) -> Effort {
  states = min(max_states, 1_000)
  size = F64(problem.items.size) * F64(problem.horizon())
  Effort { sweeps: states * sweeps_per_state, steps: F64(states) * 1e6 + 20.0 * size }
}

// Returns a plan that fits, whatever it costs, or none if it didn't come upon one.
pub fn make_room(problem: Problem, max_states: StateLimit) -> Plan? {
  claim if result is some(plan) {
    rules.is_sound_and_fits(problem.items, problem.periods, plan)
  }

  var board = Board.new(problem), rng = random.new(0)

  // Excess starts out cheap, so that items only add to the total work where a period stays full.
  typical_time = F64(problem.longest_visit()) / F64(problem.items.size)
  prices = Prices { cost: 0.0, time: 1.0, excess: 0.1, noise: 0.1 * typical_time }
  for at in 0..problem.items.size {
    _ = board.place(at, Span { start: 0, end: problem.horizon() }, prices, edit rng)
  }

  effort = Effort.new(problem, max_states, sweeps_per_state: 100)
  for _ in 0..effort.sweeps {
    var is_level = true
    for period in 0..problem.horizon() {
      if not board.is_overfull(period) { continue }
      is_level = false
      before = board.excess
      changes = rework(edit board, period, most_items: 8, prices, edit rng)
      if board.excess > before { board.undo(changes) }
      if board.is_overfull(period) { board.weigh_down(period) }
    }

    if is_level or board.steps > effort.steps { break }
  }

  checked_plan(problem, board.schedule())
}

// Returns a cheaper plan that fits, or else the known one. It anneals: a move that costs a little
// more is often kept at first, and never by the end.
pub fn economize(problem: Problem, take known: Plan, max_states: StateLimit) -> Plan {
  proved require rules.is_sound_and_fits(problem.items, problem.periods, known)

  claim rules.is_sound_and_fits(problem.items, problem.periods, result)
  claim rules.is_same_or_cheaper(result, old known)

  var board = Board.new(problem), rng = random.new(0), renewals = 0.0
  for visit in known.visits {
    for at, item in problem.items {
      if visit.renewed.has(item.name) {
        board.toggle(at, visit.period)
        renewals += 1.0
      }
    }
  }

  var best = board.schedule(), lowest = board.cost
  effort = Effort.new(problem, max_states, sweeps_per_state: 10)
  for sweep in 0..effort.sweeps {
    spent = max(F64(sweep + 1) / F64(effort.sweeps), board.steps / effort.steps)
    if spent > 1.0 { break }

    // A move is swayed by amounts of about a third of what a renewal comes to, with its visit.
    sway = lowest / renewals / 3.0
    for period in 0..problem.horizon() {
      if not board.has_visit(period) { continue }
      allowed = board.cost - sway * (1.0 - spent) * rng.float().ln()
      prices = Prices { cost: 1.0, time: 0.0, excess: 2.0 * lowest, noise: sway * rng.float() }
      changes = rework(edit board, period, most_items: 100, prices, edit rng)
      if board.excess > 0.0 or board.cost > allowed { board.undo(changes) }
    }

    if board.cost < lowest {
      best = board.schedule()
      lowest = board.cost
    }
  }

  found = checked_plan(problem, best) else return known
  if found.cost < known.cost { found } else { known }
}

// Replans some of the items that are renewed in this period, and a few others, in a span around it.
// Returns each item and period that it toggled.
fn rework(
  edit board: Board,
  period: Size,
  most_items: Size,
  prices: Prices,
  edit rng: random.Rng,
) -> List<(Size, Size)> {
  proved require period < board.problem.horizon() and most_items >= 1

  claim identical(board.problem, old board.problem)
  claim board.are_places(result)

  problem = board.problem
  var chosen = board.renewed_in(period)
  rng.shuffle(edit chosen)
  chosen.truncate(1 + rng.below(most_items))
  first = chosen.first() else return []
  span = span_around(period, problem.items[first].lifetime, problem.horizon(), edit rng)
  order = with_others(problem, chosen, edit rng)
  var changes = List<(Size, Size)>()
  for at in order {
    for date in board.clear(at, span) { changes.push((at, date)) }
  }

  for at in order {
    for date in board.place(at, span, prices, edit rng) { changes.push((at, date)) }
  }

  changes
}

// Adds a few items to the chosen ones, and returns them all in the order to put them back.
fn with_others(problem: Problem, take chosen: List<Int>, edit rng: random.Rng) -> List<Int> {
  proved require problem.has_all(chosen) and not problem.items.is_empty()

  claim problem.has_all(result)

  for _ in 0..rng.below(10) { chosen.push_unique(rng.below(problem.items.size)) }

  // The first to be put back have the pick of the dates, and no one order is always best.
  rng.shuffle(edit chosen)
  match rng.below(3) {
    0 => chosen.sorted_by(at => problem.items[at].lifetime)
    1 => chosen.sorted_by(at => -problem.items[at].renewal_time)
    else => chosen
  }
}

// Most spans are a few lifetimes long, but saving a renewal can take shifting all the rest.
fn span_around(period: Size, lifetime: Int, horizon: Size, edit rng: random.Rng) -> Span {
  proved require period < horizon and lifetime >= 1

  claim result.start <= result.end <= horizon

  var reach = min(lifetime, horizon)
  while reach < horizon and rng.below(2) == 0 { reach *= 2 }
  Span {
    start: max(period - rng.below(reach + 1), 0),
    end: min(period + 1 + rng.below(reach + 1), horizon),
  }
}
