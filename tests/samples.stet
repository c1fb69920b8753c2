// The problems that several tests plan. This isn't a .tests file, so that scripts can import it.
import renewals { Item, Period, Time }

pub data Machine { items: List<Item>, periods: List<Period> }

// Without its times, this is README.md's first example.
pub const belt_drive: List<Item> = [
  Item { name: "filter", age: 2, lifetime: 6, renewal_cost: 40, renewal_time: 1 },
  Item { name: "guard", lifetime: 120, renewal_cost: 90, removal_cost: 60, removal_time: 2 },
  Item { name: "belt", age: 4, lifetime: 9, renewal_cost: 80, behind: ["guard"], renewal_time: 3 },
]

// These thirty all fall due together.
pub const certificates = List.filled_by(30, at => {
  Item { name: "certificate {at}", lifetime: 12, renewal_cost: 10, renewal_time: 1 }
})

pub const twenty_parts = List.filled_by(20, at => Item {
  name: "part {at}",
  lifetime: [6, 9, 12, 18, 24][at % 5],
  renewal_cost: 100,
  removal_cost: 50,
  behind: if at >= 10 { ["part {at - 10}"] } else { [] },
  renewal_time: 1 + at % 4,
  removal_time: 1,
})

// Months 6 and 7 of every twelve are holidays.
pub fn five_years(month: Period, holiday: Period = :blocked) -> List<Period> {
  List.filled_by(60, at => if at % 12 is 6 | 7 { holiday } else { month })
}

// Ten years of hours, each dearer than the last.
pub fn rising_hours() -> List<Period> {
  List.filled_by(87_600, hour => Period.open(100_000 + hour))
}

pub fn without_times(items: [Item]) -> List<Item> {
  items.map(item => Item { ..item, renewal_time: 0, removal_time: 0 })
}

// Each booking is an item's name and a period.
pub fn booked(take items: List<Item>, bookings: [(Str, Int)]) -> List<Item> {
  for (name, period) in bookings {
    edit item = items.first_where(each => each.name == name) else panic("there's no such item")
    item.booked_period = period
  }

  items
}

// Gives every open period this time limit.
pub fn with_time_limit(periods: [Period], limit: Time) -> List<Period> {
  periods.map(period => if period is :open(cost) { Period.limited(cost, limit) } else { period })
}
