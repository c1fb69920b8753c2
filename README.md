# renewals
A Stet package that plans when to renew parts with different lifetimes, when every visit has a cost of its own. It decides which ones to replace early while someone is there, or while a cover is off.

## Using it
Add it to your program with `stet add PATH_TO_THIS_FOLDER upkeep/renewals`.

```stet
import upkeep/renewals { Item, Period, cheapest_plan }

fn main() {
  items = [
    Item { name: "filter", age: 2, lifetime: 6, renewal_cost: 40 },
    Item { name: "guard", lifetime: 120, renewal_cost: 90, removal_cost: 60 },
    Item { name: "belt", age: 4, lifetime: 9, renewal_cost: 80, behind: ["guard"] },
  ]

  // Twelve months. A visit costs 500, and there can be none in month 4.
  var periods = List.filled(12, Period.open(500))
  periods[4] = :blocked

  plan = cheapest_plan(items, periods)
  for visit in plan.visits {
    Console.print("month {visit.period}: renew {visit.renewed.keys().join(", ")} for {visit.cost}")
  }

  Console.print("total: {plan.cost}")
}
```
```text
month 3: renew filter, belt for 680
month 9: renew filter for 540
total: 1220
```
[demo/main.stet](demo/main.stet) is a larger example, which `stet build demo/main.stet -o tmp/demo && tmp/demo` builds and runs.

- **Time** is counted in periods of any length, from 0. A visit happens at the start of its period, and the horizon is the end of the last. The filter above can run through months 0 to 3, and a new one runs for six.
- **Costs** are whole numbers in any one unit, and can't be negative.
- **`behind`** names the items that must come off to reach this one, and whatever they're behind comes off too. An item's `removal_cost` is paid once at each visit where it's renewed or is in the way. Each visit lists those items in `removed`.

| Call | What it returns |
|-|-|
| `cheapest_plan(items, periods, max_states = 5_000)` | The cheapest plan there is. It fails with `TooManyStates` if it can't make sure of that within the limit. |
| `good_plan(items, periods, max_states = 100)` | A plan that may not be the cheapest, for a problem that's too large for `cheapest_plan`. A lower limit is faster. |
| `last_moment_plan(items, periods)` | The plan that renews each item in the last open period before it would pass its lifetime, to compare with. |

If blocked periods leave no plan, each fails with `NoPlan`, which names an item and the period that it can't get through. Bad input fails with `DuplicateName`, `UnknownItem` or `CostsTooLarge`.

## How large a problem can be
The search goes from one visit date to the next. It drops a state that's both older and dearer than another, or that can't beat a plan that's already known. Even so, its size can grow exponentially. `cheapest_plan` usually manages a dozen items over 60 periods, but often doesn't where they're behind each other and a visit costs little more than a removal. Even three items can be too many over years of days whose costs follow the seasons. So always be ready to catch `TooManyStates` and call `good_plan`, as the demo does.

`max_states` limits the states of one period and the choices of work at one visit, and not the time. `cheapest_plan` starts by calling `good_plan` at its default limit, so it takes at least that long however low its own limit is.

| On one core, for the problems in test/large.stet | Time |
|-|-|
| `cheapest_plan`, 12 items, 60 periods | 0.001 s |
| `cheapest_plan`, 3 items, 87,600 periods that each cost more than the last | 0.01 s |
| `good_plan`, 40 items, 260 periods | 1.5 s |
| `good_plan`, 12 items, 3,650 periods | 3.5 s |
| `good_plan`, 200 items, 120 periods | 8.5 s |

Where items are behind others, twice as many take `good_plan` about four times as long. If all 200 are, it takes over a minute. For a problem like that, try `max_states: 1`, which took under 0.1 s there and cost 1.4% more.

## What's proved
These hold for all three calls, on every input. The claims are in [renewals.stet](renewals.stet), and their terms are defined in [planner/rules.stet](planner/rules.stet).
- No item passes its lifetime before the horizon.
- No visit is in a blocked period. The visits are in order, no period has two, and each renews something.
- A visit takes off what it renews and whatever is in the way of that, and nothing else, even where items are behind each other in a circle. Every name in it is an item's.
- A visit costs its period's price, and one charge for each item that it removes and each that it renews. The total is the sum of the visits.
- In `last_moment_plan`'s plan, no renewal could wait for a later open period. The other two calls return that very plan or a cheaper one, and `cheapest_plan` never costs more than `good_plan` does at its default limit.
- `good_plan` never costs more at any limit than it does at a limit of 1.
- A call returns a plan exactly when the input is good and a plan exists, except that `cheapest_plan` may then fail with `TooManyStates`.
- Each failure is true of the input. `DuplicateName` and `UnknownItem` give the names at fault, and `CostsTooLarge` means that renewing everything once, or in every open period, would overflow. `NoPlan` is only for good input, and names an item and the first period that it can't get through.
- Every call finishes, and none panics, so none of this rests on a check at run time.

[proved.stet](proved.stet) checks the definitions themselves. It proves that they keep an item's age within its lifetime, and that they turn down some plans that are plainly wrong. It also has the claim that compares `good_plan`'s limits.

**Where the proofs stop.** They trust Stet's own libraries, suppose that memory doesn't run out, and don't say how long a call takes. They don't show that the search ever saves anything: one that always returned the last-moment plan would meet them, and so would a `cheapest_plan` that always failed with `TooManyStates`.

**Only tested:**
- `cheapest_plan`'s plan is the cheapest. On random problems of up to 5 items, it's compared with trying every set of renewals in every period, and so is its search without `good_plan`'s head start. On 6 or 7 items over as many as 40 periods, it's compared with a plain search. On 8 to 10, the tests only show that the order of the items doesn't change the cost, and that it beats `good_plan` on some problems, one of which has a known lowest cost.
- When `TooManyStates` is given, and that the search drops the states and dates that it should.
- How near `good_plan` comes. It's within 2% on the five problems that are tested, but there's no such promise.
- A visit's names are in the order that the items were given.
- Large problems finish, and the example above prints what it shows in a program that has added the package.
