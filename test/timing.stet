// Times the scripts' searches, and fails one that takes too long.
import renewals { Item, Period, Plan }
import tasks
import ../tests/calls { Call, plan_by }

pub data TooSlow { name: Text }

// A limit on processor time stops the work, and doesn't depend on what else the machine is doing.
// A limit on real time is the stricter, but is only checked once the work is done.
pub type Deadline = processor(Duration) | real(Duration) | unlimited

// A call should take under 10 s in a built program, but the gate's scripts run about half as fast,
// and maybe on a slower machine.
pub const a_few_seconds = Deadline.processor(30s)

pub fn finish_within<R: Copy + Owned, E: Copy>(
  name: Str,
  deadline: Deadline,
  work: concurrent fn() -> R fails E,
) -> R {
  start = Clock.monotonic()
  answer = if deadline is :processor(limit) {
    tasks.isolated(limits: tasks.Limits { cpu: :total(limit) }, work) catch tasks.StopReport(_) {
      fail TooSlow { name }
    }
  } else {
    work()
  }

  time = Clock.monotonic() - start
  Console.print("{name}: {time}")
  if deadline is :real(limit) and time >= limit { fail TooSlow { name } }
  answer
}

pub fn plan_within(
  name: Str,
  deadline: Deadline,
  call: Call,
  items: [Item],
  periods: [Period],
) -> Plan {
  plan = finish_within(name, deadline, () => plan_by(call, items, periods))
  Console.print("  costs {plan.cost}")
  plan
}
