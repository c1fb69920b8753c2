// Lets a test or a script choose which of the package's calls to make.
import renewals { Item, Period, Plan, StateLimit, cheapest_plan, good_plan, last_moment_plan }

pub type Call = cheapest | good | last_moment

// The calls that have a limit on states.
pub const searches: List<Call> = [:cheapest, :good]

// If no limit is given, the call has its default one.
pub fn plan_by(
  call: Call,
  items: [Item],
  periods: [Period],
  max_states: StateLimit? = none,
) -> Plan {
  match (call, max_states) {
    (:cheapest, some(limit)) => cheapest_plan(items, periods, limit)
    (:cheapest, none) => cheapest_plan(items, periods)
    (:good, some(limit)) => good_plan(items, periods, limit)
    (:good, none) => good_plan(items, periods)
    (:last_moment, _) => last_moment_plan(items, periods)
  }
}
