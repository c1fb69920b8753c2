// Plans two years of upkeep for a pumping station, a month at a time. Costs are in dollars.
import renewals { Item, Period, Plan, TooManyStates, cheapest_plan, good_plan, last_moment_plan }

const months = ["Jan", "Feb", "Mar", "Apr", "May", "Jun", "Jul", "Aug", "Sep", "Oct", "Nov", "Dec"]

fn station() -> List<Item> {
  [
    Item { name: "filter", age: 2, lifetime: 6, renewal_cost: 40 },
    Item { name: "certificate", age: 3, lifetime: 12, renewal_cost: 150 },
    Item { name: "guard", lifetime: 120, renewal_cost: 90, removal_cost: 60 },
    Item { name: "belt", age: 1, lifetime: 9, renewal_cost: 80, behind: ["guard"] },
    Item {
      name: "casing",
      lifetime: 240,
      renewal_cost: 2000,
      removal_cost: 400,
      behind: ["guard"],
    },
    Item { name: "seal", age: 4, lifetime: 15, renewal_cost: 70, behind: ["casing"] },
    Item { name: "bearing", age: 10, lifetime: 30, renewal_cost: 220, behind: ["casing"] },
  ]
}

// The pumps can't stop in high summer, and the road is bad in winter.
fn visit_in(month: Str) -> Period {
  match month {
    "Jul" | "Aug" => :blocked
    "Dec" | "Jan" | "Feb" => :open(800)
    else => :open(500)
  }
}

fn print_plan(plan: Plan) {
  for visit in plan.visits {
    var line = "{months[visit.period % 12]} of year {visit.period / 12 + 1}, ${visit.cost}: "
    line.add("renew {visit.renewed.keys().join(", ")}")
    in_the_way = visit.removed.difference(visit.renewed)
    if not in_the_way.is_empty() { line.add(" (take off {in_the_way.keys().join(", ")})") }
    Console.print(line)
  }
}

fn main() {
  items = station()
  periods = List.filled_by(24, period => visit_in(months[period % 12]))
  plan = cheapest_plan(items, periods) catch TooManyStates(_) {
    Console.print("This is a good plan, but there may be a cheaper one.")
    good_plan(items, periods)
  }

  print_plan(plan)
  late = last_moment_plan(items, periods)
  Console.print("Together: {plan.visits.size} visits, ${plan.cost}")
  Console.print("At the last moment: {late.visits.size} visits, ${late.cost}")
}
