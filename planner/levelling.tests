// The calls only level a problem that's too large to search, so these give it small ones directly.
import ../tests/helpers { Machine, timed_machine }
import ../tests/model

test "on small problems, levelling nearly always finds the cheapest plan, and only ones that fit" {
  set_time_limit(120s)
  var rng = random.new(1), possible = 0, found = 0, cheapest = 0
  for _ in 0..300 {
    Machine { items, periods } = timed_machine(edit rng)
    lowest = model.lowest_cost(items, periods) else continue
    possible += 1

    problem = Problem.new(items, periods)
    plan = economize(problem, make_room(problem, 10) else continue, 10)
    expect model.fault(items, periods, plan) is none
    found += 1
    if plan.cost == lowest { cheapest += 1 }
  }

  expect found == possible and cheapest * 100 >= possible * 98 and possible >= 100
}
