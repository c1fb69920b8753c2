# renewals
A Stet package that plans when to renew parts with different lifetimes, when every visit has a cost of its own. It decides which ones to replace early while someone is there, or while a cover is off, and keeps each visit within the time that there is.

## Using it
Add it to your program with `stet add PATH_TO_THIS_FOLDER upkeep/renewals`.

```stet
import upkeep/renewals { Item, Period, cheapest_plan }

fn main() {
  items = [
    Item { name: "filter", age: 2, lifetime: 6, renewal_cost: 40 },
    Item { name: "guard", lifetime: 120, renewal_cost: 90, removal_cost: 60 },
    Item { name: "belt", age: 4, lifetime: 9, renewal_cost: 80, behind: ["guard"] },
  ]

  // Twelve months. A visit costs 500, and there can be none in month 4.
  var periods = List.filled(12, Period.open(500))
  periods[4] = :blocked

  plan = cheapest_plan(items, periods)
  for visit in plan.visits {
    Console.print("month {visit.period}: renew {visit.renewed.keys().join(", ")} for {visit.cost}")
  }

  Console.print("total: {plan.cost}")
}
```
```text
month 3: renew filter, belt for 680
month 9: renew filter for 540
total: 1220
```
[demo/main.stet](demo/main.stet) is a larger example, which `stet build demo/main.stet -o tmp/demo && tmp/demo` builds and runs.

- **Ages and lifetimes** are counted in periods of any length, from 0. A visit happens at the start of its period, and the horizon is the end of the last. The filter above can run through months 0 to 3, and a new one runs for six.
- **Costs** are whole numbers in any one unit, and can't be negative.
- **`behind`** names the items that must come off to reach this one, and whatever they're behind comes off too. An item's `removal_cost` is paid once at each visit where it's renewed or is in the way. Each visit lists those items in `removed`.

| Call | What it returns |
|-|-|
| `cheapest_plan(items, periods, max_states = 5_000)` | The cheapest plan that fits and keeps the bookings. It fails with `TooManyStates` if it can't make sure of that within the limit. |
| `good_plan(items, periods, max_states = 100)` | A plan that may not be the cheapest, for a problem that's too large for `cheapest_plan`. A lower limit is faster. |
| `last_moment_plan(items, periods)` | The plan that makes the booked renewals, and otherwise renews each item in the last period that's open and long enough for it, before it would pass its lifetime, to compare with. |

If blocked periods leave no plan, each fails with `NoPlan`, which names an item and the period that it can't get through. Bad input fails with `DuplicateName`, `UnknownItem`, `CostsTooLarge` or `TimesTooLarge`.

## Time limits
Give items a `renewal_time` and a `removal_time`, and use `Period.limited(cost, time_limit)` for a period that only allows so much work.

```stet
import upkeep/renewals { Item, Period, TooManyStates, cheapest_plan, good_plan }

fn main() {
  cover = Item { name: "cover", lifetime: 100, renewal_cost: 90, removal_cost: 60, removal_time: 2 }
  seal =
    Item { name: "seal", age: 8, lifetime: 10, renewal_cost: 40, behind: ["cover"], renewal_time: 3 }
  items = [cover, seal, Item { ..seal, name: "bearing" }]

  // Four months that each allow 7 hours. To renew both parts at once would take 8.
  periods = [600, 550, 500, 500].map(cost => Period.limited(cost, 7))

  plan = cheapest_plan(items, periods) catch TooManyStates(_) { good_plan(items, periods) }
  for visit in plan.visits {
    Console.print("month {visit.period}: renew {visit.renewed.keys().join(", ")} in {visit.time} h")
  }

  Console.print("total: {plan.cost}")
}
```
```text
month 1: renew bearing in 5 h
month 2: renew seal in 5 h
total: 1250
```
Times are whole numbers in any one unit, and are 0 unless they're given. A visit's `time` counts each of its renewals and removals once, as its cost does. A period that's too short for an item alone counts as blocked for that item, which can give `NoPlan`. Where each item could get through alone, a call can still fail:

| Failure | From | What it means |
|-|-|-|
| `Overfull { period, time_needed, time_limit }` | `last_moment_plan` | This is its first visit that doesn't fit. It moves nothing to make room, so another plan may fit. |
| `NotEnoughTime { period }` | The other two | No plan fits, and this is the first period that none gets through. |
| `TooManyStates { max_states }` | The other two | It stopped before it had a plan or was sure of that period, or `cheapest_plan` couldn't make sure of the cheapest. `good_plan` never fails where the last-moment plan fits. |

## Booking a renewal
Give an item a `booked_period` if its renewal is already agreed. Every plan from any of the three calls renews it then, however much life it has left.

```stet
import upkeep/renewals { Item, Period, cheapest_plan }

fn main() {
  items = [
    Item { name: "filter", age: 2, lifetime: 6, renewal_cost: 40 },
    Item { name: "guard", lifetime: 120, renewal_cost: 90, removal_cost: 60 },
    Item { name: "belt", age: 4, lifetime: 9, renewal_cost: 80, behind: ["guard"], booked_period: 2 },
  ]

  var periods = List.filled(12, Period.open(500))
  periods[4] = :blocked

  plan = cheapest_plan(items, periods)
  for visit in plan.visits {
    Console.print("month {visit.period}: renew {visit.renewed.keys().join(", ")} for {visit.cost}")
  }

  Console.print("total: {plan.cost}")
}
```
```text
month 2: renew filter, belt for 680
month 8: renew filter, belt for 680
total: 1360
```
A booked renewal is listed and charged like any other, other renewals can share its visit, and the item's lifetime starts again from it. A booking at or past the horizon is ignored, so the same items can be planned over a shorter one.

A booking is never dropped or moved to get a plan. If its period is blocked, or too short for that item alone, each call fails with `BlockedBooking { item, period }`. Bookings that don't fit a period together give the failures in the table above.

## How large a problem can be
The search goes from one visit date to the next. It drops a state that's both older and dearer than another, or that can't beat a plan that's already known. Even so, its size can grow exponentially. `cheapest_plan` usually manages a dozen items over 60 periods, but often doesn't where they're behind each other and a visit costs little more than a removal. Even three items can be too many over years of days whose costs follow the seasons. So always be ready to catch `TooManyStates` and call `good_plan`, as the demo does.

`max_states` limits the states of one period and the choices of work at one visit. For `cheapest_plan` it doesn't limit the time, which can run to minutes on a long calendar. That call starts with `good_plan` at its default limit, so it takes at least that long however low its own limit is.

`good_plan` also limits the work of its search, to some seconds' worth at its default limit and more at a higher one. Where it would need more, it tries fewer states and dates, even at a limit of 1. It counts steps and never reads a clock, so the same input gives the same plan on any machine.

The times on this page are from one core of a modest machine, where they varied by half as much again from run to run.

| For the problems in test/ and slow/ | Time |
|-|-|
| `cheapest_plan`, 12 items, 60 periods | 0.002 s |
| `cheapest_plan`, 3 items, 87,600 periods that each cost more than the last | 0.05 s |
| `cheapest_plan`, 6 items, those periods | 1 s |
| `cheapest_plan`, 6 items with one booked, those periods | 15 s |
| `good_plan`, 5 or 6 items with bookings, those periods | 2 to 4 s |
| `good_plan`, 40 items, 260 periods | 4 s |
| `good_plan`, 12 items, 3,650 periods | 6 s |
| `good_plan`, 12 or 40 nested items, 3,650 periods whose costs follow the seasons | 4 to 5 s |
| `good_plan`, 6 nested items, 87,600 such periods | 5 s |
| `good_plan`, 200 items, 120 periods | 4 s |

Thousands of items take longer: 12 s for 2,000 and about half a minute for 20,000. For a quicker answer, try `max_states: 1`. For 200 nested items, that took 0.2 s and cost 1% more.

### With time limits
Limits that allow every item that wears out or is booked to be renewed at one visit change nothing. A period that's too short for every item alone gives the plans that a blocked one does, about as fast. (An item whose work takes no time fits a limit of 0. If you have one, even one that never wears out, close a period with `:blocked`.) Any other limit makes `cheapest_plan`'s search much larger, unless the plan that's cheapest without them happens to fit. On random problems whose visits had time for about 2 to 4 items, it managed all 36 with 5 items over 60 periods, 30 of 36 with 6 items, and none with 12. It managed 14 of 36 with 8 items over 36 periods. Two items can be too many over years of days whose costs keep rising.

`good_plan` tries that search too. If it's too large, it moves a few items' renewals at a time, first until they fit and then to save money. It keeps at that for longer the higher `max_states` is, up to 1,000.

Moving a few at a time can't always get rid of a very dear visit, so there's a rule for those. Put the periods' costs in order, and wherever one is **at least twice** the one before, count it and all that are higher as dear. `good_plan` first plans with the dear periods blocked, and then opens them to see if any pays. So it never costs more than it would if you had blocked them. The rule stops here:
- A period that has a booking is never dear.
- If there are several such jumps, it uses the lowest at which it finds a plan, and the promise is for that one. If it finds none, because some dear visit is needed, it may also pay for others that aren't.
- Costs that climb by smaller steps have no dear periods, however high they get.
- It doesn't apply where there are no limits or they change nothing, as the search then weighs each visit's cost itself. Blocking saved at most 2.4% there, on several hundred random problems.
- If `good_plan` finds no plan with every period open, it doesn't try again with fewer.

| For the problems in test/large.stet | Time |
|-|-|
| `cheapest_plan`, 5 items, 60 periods | 0.8 s |
| `good_plan`, 20 or 30 items, 60 periods | 0.3 s |
| `good_plan`, 40 items, 260 periods | 2 s |
| `good_plan`, 12 items, 3,650 periods | 4.5 s |
| `good_plan`, 200 items, 120 periods | 4 s |
| `good_plan`, 2,000 items, 120 periods | 9 s |

Dear periods can add about a third to `good_plan`'s time. `cheapest_plan` can take minutes for six items over 3,650 periods.

A large problem that's well short of time usually gets `NotEnoughTime` at once. So does one where a period hasn't time for its bookings and the renewals that lifetimes and closed periods force into it, if a plan is found for the periods before. A problem that has only just enough time, or not quite, often gets `TooManyStates`, and takes longer: for 200 items, `good_plan` gave up after 9 s and `cheapest_plan` after 87 s. Deep nesting is slower too. A chain of 200 items took `good_plan` 7 s, and it gave up on a chain of 1,000 after 35 s.

## What's proved
The rules below hold for all three calls. That `cheapest_plan`'s plan is the cheapest isn't one of them: it's only tested. The claims are in [renewals.stet](renewals.stet), and their terms are defined in [planner/rules.stet](planner/rules.stet).

**In every plan that's returned:**
- No item passes its lifetime before the horizon.
- An item that's booked for a period before the horizon is renewed in that period.
- No visit is in a blocked period. The visits are in order, no period has two, and each renews something.
- A visit takes off what it renews and whatever is in the way of that, and nothing else, even where items are behind each other in a circle. Every name in it is an item's.
- A visit costs its period's price, and one charge for each item that it removes and each that it renews. The total is the sum of the visits.
- A visit's time is that of its renewals and removals, each counted once, and is within its period's limit.

The limits are kept by checking each plan on every call, before it's returned. Where a plan is searched for or rearranged to fit the limits, its lifetimes, bookings and blocked periods are checked in that way too.

**Comparing the calls,** for the same items, periods and bookings:
- In `last_moment_plan`'s plan, no renewal but a booked one could wait for a later period that's open and long enough for it.
- If `last_moment_plan` returns a plan, `good_plan` returns that very plan or a cheaper one. So does `cheapest_plan`, unless it fails with `TooManyStates`.
- Wherever both return a plan, `cheapest_plan` never costs more than `good_plan` does at its default limit, and `good_plan` never costs more at any limit than it does at a limit of 1.

**When a call fails.** Here a plan only counts if it keeps the bookings.
- With no time limits, a call returns a plan exactly when the input is good and a plan exists, except that `cheapest_plan` may fail with `TooManyStates`.
- `BlockedBooking`, `NoPlan` and `NotEnoughTime` are only given when the input is good and no plan fits.
- For good input, `BlockedBooking` is given whenever an item is booked for a period that's blocked or too short for it alone. It names that item and period.
- Otherwise, `NoPlan` is given whenever an item couldn't last to the horizon even if nothing else were renewed. It names that item and the first period that it can't get through.
- `NotEnoughTime` names the first period that no plan gets through, and `Overfull` describes the first last-moment visit that doesn't fit.
- `DuplicateName` and `UnknownItem` give the names at fault. `CostsTooLarge` means that renewing everything once, or in every open period, would overflow. `TimesTooLarge` means that the time to renew everything at one visit would.

Every call finishes, and none panics. But making an `Item` or a `Period` from a negative number, or a lifetime of 0, panics in your own code. Test a number from outside first, as in `Cost.of(n)`.

[proved.stet](proved.stet) checks the definitions themselves. It proves that they keep an item's age within its lifetime and its booking where it is, that a refusal rules out every plan that fits, and that they turn down some plans that are plainly wrong. It also has the claim that compares `good_plan`'s limits.

**Where the proofs stop.** They trust Stet's own libraries, suppose that memory doesn't run out, and don't say how long a call takes. They don't show that the search ever saves anything on the last-moment plan. Nor does `TooManyStates` tell you whether a plan exists: the proofs let `cheapest_plan` give it in place of any plan, and `good_plan` whenever the last-moment plan is overfull.

**Only tested:**
- `cheapest_plan`'s plan is the cheapest. On random problems of up to 5 items, it's compared with trying every set of renewals in every period, and so is its search without `good_plan`'s head start. On 6 or 7 items over as many as 40 periods, it's compared with a plain search. On 8 to 10, the tests only show that the order of the items doesn't change the cost, and that it beats `good_plan` on some problems, one of which has a known lowest cost. With time limits, it's compared in the same ways on up to 5 items, and on 6 items over 24 periods. With bookings, it's compared on up to 7 items, or 6 if there are limits too.
- That a plan is found, or `NotEnoughTime` given, where the last-moment plan is overfull. At their default limits, both calls settle every random problem of up to 5 items that's tried. That a clash with bookings is reported as `NotEnoughTime` is tested on rotas of up to 17.
- When `TooManyStates` is given, and that the search drops the states and dates that it should.
- How near `good_plan` comes. It's within 2% on the five problems that are tested, but there's no such promise. With time limits, it was up to about 5% dearer than the cheapest on random problems of 4 to 10 items. That was measured by hand, and larger problems can be further off.
- That dear periods never make `good_plan` dearer than blocking them does, and that too-short ones give the same plans as blocked ones.
- A booking at or past the horizon leaves the plan just as it would be with none.
- A visit's names are in the order that the items were given.
- The large problems in test/ get an answer, those with long calendars in seconds, and the examples above print what they show in a program that has added the package.
