// Plans large problems that have bookings, against a real clock.
import renewals { Item, Period, Plan }
import ../tests/calls { Call }
import ../tests/samples { booked, five_years, twenty_parts, without_times }
import ./timing { plan_within }

data WrongCost { cost: Int }
data BookingNotKept { item: Text }

fn plan_keeping_bookings(name: Str, call: Call, items: [Item], periods: [Period]) -> Plan {
  plan = plan_within(name, :real(10s), call, items, periods)
  for item in items {
    period = item.booked_period else continue
    if not plan.visits.any(visit => visit.period == period and visit.renewed.has(item.name)) {
      fail BookingNotKept { item: item.name }
    }
  }

  plan
}

fn main() {
  for bookings in [[("part 2", 9), ("part 13", 15)][..], []] {
    name = "the cheapest for twenty parts with {bookings.size} bookings"
    items = booked(without_times(twenty_parts), bookings)
    plan = plan_keeping_bookings(name, :cheapest, items, five_years(:open(1500)))
    if plan.cost != 31_800 { fail WrongCost { cost: plan.cost } }
  }

  timed = booked(twenty_parts, [("part 4", 1), ("part 13", 2)])
  _ = plan_keeping_bookings(
    "twenty parts in visits of 24",
    :good,
    timed,
    five_years(:limited(1500, 24)),
  )
}
