// Stops a search that takes too much processor time, for the scripts.
import renewals { Item, Period, Plan, cheapest_plan, good_plan }
import tasks

pub data TooSlow { name: Text }

// A call should take under 10 s in a built program, but the gate's scripts run about half as fast,
// and maybe on a slower machine.
pub const a_few_seconds = 30s

pub fn plan_within(
  name: Str,
  limit: Duration,
  items: [Item],
  periods: [Period],
  is_exact: Bool = false,
) -> Plan {
  start = Clock.monotonic()
  plan = tasks.isolated(limits: tasks.Limits { cpu: :total(limit) }, () => {
    if is_exact { cheapest_plan(items, periods) } else { good_plan(items, periods) }
  }) catch tasks.StopReport(_) {
    fail TooSlow { name }
  }

  Console.print("{name}: {plan.cost}, in {Clock.monotonic() - start}")
  plan
}
