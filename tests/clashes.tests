// Bookings that leave a month too little time for what has to be done in it.
import renewals { Item, NotEnoughTime, Period, cheapest_plan, good_plan }
import ./helpers { limited }
import ./model

fn job(name: Str, lifetime: Int, booked_period: Int? = none) -> Item {
  Item { name, lifetime, renewal_cost: 100, renewal_time: 1, booked_period }
}

// One job is booked for month 20, and another for the month that's given.
fn jobs(filter_lifetime: Int, month: Int) -> List<Item> {
  List.filled_by(10, at => job("certificate {at}", 12))
    + [job("filter", filter_lifetime), job("pump", 100, 20), job("valve", 100, month)]
}

const months = limited(500, List.filled(60, 2))

// Months 6 and 7 of every twelve are blocked.
const with_holidays =
  List.filled_by(60, at => if at % 12 is 6 | 7 { Period.blocked } else { months[at] })

test "two bookings clash with a job that can be done in no other month" {
  set_time_limit(120s)
  (items, periods) = each((jobs(1, 20), months), (jobs(3, 20), with_holidays))
  expect good_plan(items, periods) fails NotEnoughTime { period: 20 }
  expect cheapest_plan(items, periods) fails NotEnoughTime { period: 20 }
}

test "moving one of the bookings gives a plan" {
  set_time_limit(120s)
  expect model.fault(jobs(1, 21), months, good_plan(jobs(1, 21), months)) is none
}
