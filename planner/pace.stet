// Spreads a search's work over the calendar. It counts steps and never reads a clock, so the same
// input gives the same plan on any machine. The weights were measured on problems of 3 to 200
// items.
import ../renewals { StateLimit }
import ./access { Access }
import ./problem { Problem }

pub type Pace {
  max_steps: F64,
  horizon: Size,
  // What it takes to make or to price one choice of work.
  steps_per_choice: F64,
  steps: F64 = 0.0,
}

// How long one of good_plan's searches may take. A hundred million steps take about a second, and
// the last term keeps a huge problem from running out just because it's huge.
pub fn steps_for(problem: Problem, max_states: StateLimit) -> F64 {
  2e8 + 1e6 * F64(max_states) + 20.0 * F64(problem.items.size) * F64(problem.horizon())
}

pub fn Pace.new(access: Access, max_steps: F64) -> Pace {
  var steps_per_choice = 10.0
  for needed in access.needs { steps_per_choice += F64(1 + needed.size) / 3.0 }
  Pace { max_steps, horizon: access.problem.horizon(), steps_per_choice }
}

pub fn Pace.count_date(edit self) { @steps += 1.0 }

pub fn Pace.count_choices(edit self, count: Size) { @steps += F64(count) * @steps_per_choice }

// A new state may be compared with each that has reached its period.
pub fn Pace.count_rivals(edit self, count: Size) { @steps += F64(count) / 3.0 }

// Whether the search has taken more than its share of steps by this period. The early periods
// often have the most to try, so a quarter of the steps can be taken at once.
pub fn Pace.is_behind(self, period: Size) -> Bool {
  @steps > @max_steps * (0.25 + 0.75 * F64(period) / F64(@horizon))
}
