// Plans large problems that have bookings, against a real clock.
import renewals { Item, Period, Plan }
import ../tests/calls { Call }
import ./timing { plan_within }

data WrongCost { cost: Int }
data BookingNotKept { item: Text }

// Each booking is a part's number and a month.
fn twenty_parts(bookings: [(Int, Int)]) -> List<Item> {
  List.filled_by(20, at => Item {
    name: "part {at}",
    lifetime: [6, 9, 12, 18, 24][at % 5],
    renewal_cost: 100,
    removal_cost: 50,
    behind: if at >= 10 { ["part {at - 10}"] } else { [] },
    booked_period: bookings.first_where(booking => booking.0 == at)?.1,
  })
}

// Months 6 and 7 of every twelve are blocked.
fn five_years(month: Period) -> List<Period> {
  List.filled_by(60, at => if at % 12 is 6 | 7 { Period.blocked } else { month })
}

fn plan_keeping_bookings(name: Str, call: Call, items: [Item], periods: [Period]) -> Plan {
  plan = plan_within(name, :real(10s), call, items, periods)
  for item in items {
    booked = item.booked_period else continue
    if not plan.visits.any(visit => visit.period == booked and visit.renewed.has(item.name)) {
      fail BookingNotKept { item: item.name }
    }
  }

  plan
}

fn main() {
  for bookings in [[(2, 9), (13, 15)][..], []] {
    name = "the cheapest for twenty parts with {bookings.size} bookings"
    plan = plan_keeping_bookings(name, :cheapest, twenty_parts(bookings), five_years(:open(1500)))
    if plan.cost != 31_800 { fail WrongCost { cost: plan.cost } }
  }

  var timed = twenty_parts([(4, 1), (13, 2)])
  for at, edit item in timed {
    item.renewal_time = 1 + at % 4
    item.removal_time = 1
  }

  _ = plan_keeping_bookings(
    "twenty parts in visits of 24",
    :good,
    timed,
    five_years(:limited(1500, 24)),
  )
}
