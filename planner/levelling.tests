// The calls only level a problem that's too large to search, so these give it small ones directly.
import ../tests/helpers { timed_machine, with_bookings }
import ../tests/model
import ../tests/samples { Machine }

test "on small problems, levelling nearly always finds the cheapest plan, and only ones that fit" {
  set_time_limit(120s)
  has_bookings = each(false, true)
  var rng = random.new(1), possible = 0, found = 0, cheapest = 0
  for _ in 0..300 {
    drawn = timed_machine(edit rng)
    Machine { items, periods } = if has_bookings { with_bookings(drawn, edit rng) } else { drawn }
    lowest = model.lowest_cost(items, periods) else continue
    possible += 1

    problem = Problem.new(items, periods)
    plan = economize(problem, make_room(problem, 10) else continue, 10)
    expect model.fault(items, periods, plan) is none
    found += 1
    if plan.cost == lowest { cheapest += 1 }
  }

  expect found == possible and cheapest * 100 >= possible * 98 and possible >= 100
}
