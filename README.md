# renewals
This Stet package plans when to renew parts that have different lifetimes, such as filters, belts and certificates, when every visit has a cost of its own. It decides which ones to replace early while someone is there, or while a cover is off. It can also keep each visit within the time that there is, and plan around renewals that are already booked.

## Getting a plan
Add the package to your program with `stet add PATH_TO_THIS_FOLDER upkeep/renewals`. Then describe your items, say what a visit costs in each period, and ask for a plan.

```stet
import upkeep/renewals { Item, Period, TooManyStates, cheapest_plan, good_plan }

fn main() {
  items = [
    Item { name: "filter", age: 2, lifetime: 6, renewal_cost: 40 },
    Item { name: "guard", lifetime: 120, renewal_cost: 90, removal_cost: 60 },
    Item { name: "belt", age: 4, lifetime: 9, renewal_cost: 80, behind: ["guard"] },
  ]

  // Twelve months. A visit costs 500, and there can be none in month 4.
  var periods = List.filled(12, Period.open(500))
  periods[4] = :blocked

  plan = cheapest_plan(items, periods) catch TooManyStates(_) { good_plan(items, periods) }
  for visit in plan.visits {
    Console.print("month {visit.period}: renew {visit.renewed.keys().join(", ")} for {visit.cost}")
  }

  Console.print("total: {plan.cost}")
}
```
```text
month 3: renew filter, belt for 680
month 9: renew filter for 540
total: 1220
```
The belt would have lasted until month 5, but renewing it with the filter saves a visit. [demo/main.stet](demo/main.stet) is a larger example, which `stet build demo/main.stet -o tmp/demo && tmp/demo` builds and runs.

- **Ages and lifetimes** are counted in periods of any length, from 0. A visit happens at the start of its period, and the horizon is the end of the last period. The filter above can run through months 0 to 3, and a new one runs for six.
- **Costs** are whole numbers in any one unit.
- **`behind`** names the items that must come off to reach this one, and whatever they're behind comes off too. An item's `removal_cost` is paid once at each visit where it's renewed or is in the way. Each visit lists those items in `removed`.
- **No number can be negative,** and a lifetime or a `max_states` must be at least 1. Any other value panics in your own code, so test a number from outside first. `Cost.of(n)`, `Time.of(n)`, `Age.of(n)`, `PeriodNumber.of(n)`, `Lifetime.of(n)` and `StateLimit.of(n)` return none if it's out of range.

## Which call to use
Call `cheapest_plan`, and fall back on `good_plan` if it fails with `TooManyStates`, as the example does. Call `good_plan` straight away if you have more than about a dozen items, or more than about six with time limits, or if you can't wait minutes for a calendar of thousands of periods.

| Call | What it returns |
|-|-|
| `cheapest_plan(items, periods, max_states = 5_000)` | It returns the cheapest plan that fits and keeps the bookings, or fails if it can't make sure of that. |
| `good_plan(items, periods, max_states = 100)` | It returns a plan that may not be the cheapest, usually within seconds. |
| `last_moment_plan(items, periods)` | It returns a plan to compare with. That makes the booked renewals, and otherwise renews each item in the last period that's open and long enough for it, before it would pass its lifetime. |

The first two search through *states*, each of which is one way to have got as far as some period. `max_states` limits how many they keep for a period, and how many choices of work they keep for a visit. A lower limit is faster, and `good_plan(items, periods, 1)` is the quickest search.

## When a call fails
| Failure | What it means | What to do |
|-|-|-|
| `TooManyStates { max_states }` | `cheapest_plan` couldn't make sure of the cheapest plan. Or time is short, and either search stopped before it had a plan or was sure where time runs out. There may still be a plan. | After `cheapest_plan`, call `good_plan`. After `good_plan`, try a higher limit, or allow more time. |
| `NotEnoughTime { period }` | Each item could get through alone, but no plan fits them all. This is the first period that none gets through. | Allow more time in that period or before it, or move a booking. |
| `Overfull { period, time_needed, time_limit }` | This is the first of `last_moment_plan`'s visits that doesn't fit. That call moves nothing to make room. | Call one of the searches, since another plan may fit. |
| `NoPlan { item, period }` | The item can't get through this period, as every period to renew it in is blocked or too short for it alone. | Open or lengthen one of those periods. |
| `BlockedBooking { item, period }` | The item is booked for a period that's blocked, or too short for it alone. | Change the booking or the period. |
| `DuplicateName { name }`, `UnknownItem { item, behind }` | Two items have the same name, or one is behind something that isn't an item. | Correct the name. |
| `CostsTooLarge`, `TimesTooLarge` | The costs or the times could add up to more than an Int holds. | Use a larger unit. |

`good_plan` never fails where the last-moment plan fits. Elsewhere it can give `TooManyStates` even though a simple rota fits, and a higher limit may not help. That happens with ten covers that each have fifteen parts behind them, where a month has just enough time for one cover and its parts.

## Time limits
Give items a `renewal_time` and a `removal_time`, and use `Period.limited(cost, time_limit)` for a period that only allows so much work.

```stet
import upkeep/renewals { Item, Period, TooManyStates, cheapest_plan, good_plan }

fn main() {
  cover = Item { name: "cover", lifetime: 100, renewal_cost: 90, removal_cost: 60, removal_time: 2 }
  seal =
    Item { name: "seal", age: 8, lifetime: 10, renewal_cost: 40, behind: ["cover"], renewal_time: 3 }
  items = [cover, seal, Item { ..seal, name: "bearing" }]

  // Four months that each allow 7 hours. To renew both parts at once would take 8.
  periods = [600, 550, 500, 500].map(cost => Period.limited(cost, 7))

  plan = cheapest_plan(items, periods) catch TooManyStates(_) { good_plan(items, periods) }
  for visit in plan.visits {
    Console.print("month {visit.period}: renew {visit.renewed.keys().join(", ")} in {visit.time} h")
  }

  Console.print("total: {plan.cost}")
}
```
```text
month 1: renew bearing in 5 h
month 2: renew seal in 5 h
total: 1250
```
Times are whole numbers in any one unit, and are 0 unless they're given. A visit's `time` counts each of its renewals and removals once, as its cost does, and the visit fits if that's at most its period's limit.

Limits change nothing if they allow every item that wears out or is booked to be renewed at one visit. A period that's too short for an item alone counts as blocked for that item, and one that's too short for every item gives the plans that a blocked one does, about as fast. Work that takes no time fits a limit of 0, so if you have such an item, even one that never wears out, close a period with `:blocked`.

### Dear periods
Where time is short and there are too many states to search, `good_plan` moves a few items' renewals at a time, first until they fit and then to save money. It keeps at that for longer the higher `max_states` is, up to 1,000. Such moves can't always get rid of a very dear visit, so there's a rule for those.

Put the periods' costs in order. Wherever one is **at least twice** the one before, it and all that are higher count as dear. `good_plan` first plans with the dear periods blocked, and then opens them to see if any pays. So it never costs more than it would if you had blocked them. The rule has these limits:
- A period that has a booking is never dear.
- If there are several such jumps, it uses the lowest at which it finds a plan, and the promise is for that one. If it finds none, because some dear visit is needed, it may also pay for others that aren't.
- Costs that climb by smaller steps have no dear periods, however high they get.
- The rule doesn't apply where there are no time limits or they change nothing, as the search then weighs each visit's cost itself. Blocking dear periods yourself may still save a percent or two there.
- If `good_plan` finds no plan with every period open, it doesn't try again with fewer.

## Booking a renewal
Give an item a `booked_period` if its renewal is already agreed. Every plan from any of the three calls renews it then, however much life it has left.

```stet
import upkeep/renewals { Item, Period, TooManyStates, cheapest_plan, good_plan }

fn main() {
  items = [
    Item { name: "filter", age: 2, lifetime: 6, renewal_cost: 40 },
    Item { name: "guard", lifetime: 120, renewal_cost: 90, removal_cost: 60 },
    Item { name: "belt", age: 4, lifetime: 9, renewal_cost: 80, behind: ["guard"], booked_period: 2 },
  ]

  var periods = List.filled(12, Period.open(500))
  periods[4] = :blocked

  plan = cheapest_plan(items, periods) catch TooManyStates(_) { good_plan(items, periods) }
  for visit in plan.visits {
    Console.print("month {visit.period}: renew {visit.renewed.keys().join(", ")} for {visit.cost}")
  }

  Console.print("total: {plan.cost}")
}
```
```text
month 2: renew filter, belt for 680
month 8: renew filter, belt for 680
total: 1360
```
A booked renewal is listed and charged like any other, other renewals can share its visit, and the item's lifetime starts again from it. A booking at or past the horizon is ignored, so the same items can be planned over a shorter one.

A booking is never dropped or moved to get a plan. Bookings that each fit their period, but not together, are a shortage of time like any other.

An item that's booked for later than it can last is renewed before then too. **It's paid for twice, with no warning,** so check such a booking yourself.

## How long it takes
**`cheapest_plan`** uses a search that can grow exponentially. It usually manages a dozen items over 60 periods in well under a second, but often doesn't where they're behind each other and a visit costs little more than a removal. Where visits only have time for a few items, it usually manages six over 60 periods, but often not eight. Even two or three items can be too many over years of days whose costs rise or follow the seasons.

Its `max_states` doesn't limit its time. Six items over 87,600 periods that each cost more than the last take 1 s, or 15 s if one is booked. With time limits, six items over 3,650 periods can take minutes. The call starts with `good_plan` at its default limit, so it takes at least that long however low its own limit is.

**`good_plan`** limits its own work, to some seconds' worth at its default limit, and to more at a higher one or for thousands of items. Where it would need more, it tries fewer states and dates. It counts steps and never reads a clock, so the same input gives the same plan on any machine. A limit of 1 is much quicker: for 200 items, that took 0.2 s and cost 1% more.

These are `good_plan`'s times at its default limit, for problems in which one item in three is behind another. Like all the times here, they're from one core of a modest machine, and can vary by half as much again.

| Items | Periods | With no time limits | With time limits |
|-|-|-|-|
| 40 | 260 | 3 s | 1.5 s |
| 12 | 3,650 | 4 s | 3 s |
| 200 | 120 | 3 s | 3 s |
| 2,000 | 120 | 6 s | 6 s |
| 20,000 | 120 | Over 8 minutes, or 20 s if none is behind another | 35 s |

Six items over 87,600 periods take up to 5 s. Dear periods can add about a third to `good_plan`'s time. Deep nesting is slower too: with time limits, a chain of 200 items took 7 s, and it gave up on a chain of 1,000 after 35 s.

A large problem that's well short of time usually gets `NotEnoughTime` at once. So does one where a period hasn't time for its bookings and the renewals that are forced into it, if a plan is found for the periods before. A problem that has only just enough time, or not quite, often gets `TooManyStates`, and takes longer. For 200 items, `good_plan` gave up after 9 s and `cheapest_plan` after 87 s.

## What's proved
The rules below hold for all three calls. That `cheapest_plan`'s plan is the cheapest isn't one of them: it's only tested. The claims are in [renewals.stet](renewals.stet), and their terms are defined in [planner/rules.stet](planner/rules.stet).

**In every plan that's returned:**
- No item passes its lifetime before the horizon.
- An item that's booked for a period before the horizon is renewed in that period.
- No visit is in a blocked period. The visits are in order, no period has two, and each renews something.
- A visit takes off what it renews and whatever is in the way of that, and nothing else, even where items are behind each other in a circle. Every name in it is an item's.
- A visit costs its period's price, and one charge for each item that it removes and each that it renews. The total is the sum of the visits.
- A visit's time is that of its renewals and removals, each counted once, and is within its period's limit.

The limits are kept by checking each plan on every call, before it's returned. Where a plan is searched for or rearranged to fit the limits, its lifetimes, bookings and blocked periods are checked in that way too.

**When the calls are given the same items and periods:**
- In `last_moment_plan`'s plan, no renewal but a booked one could wait for a later period that's open and long enough for it.
- If `last_moment_plan` returns a plan, `good_plan` returns that very plan or a cheaper one. So does `cheapest_plan`, unless it fails with `TooManyStates`.
- Wherever both return a plan, `cheapest_plan` never costs more than `good_plan` does at its default limit, and `good_plan` never costs more at any limit than it does at a limit of 1.

**When a call fails,** where a plan only counts if it keeps the bookings:
- With no time limits, a call returns a plan exactly when the input is good and a plan exists, except that `cheapest_plan` may fail with `TooManyStates`.
- `BlockedBooking`, `NoPlan` and `NotEnoughTime` are only given when the input is good and no plan fits.
- For good input, `BlockedBooking` is given whenever an item is booked for a period that's blocked or too short for it alone. It names that item and period.
- Otherwise, `NoPlan` is given whenever an item couldn't last to the horizon even if nothing else were renewed. It names that item and the first period that it can't get through.
- `NotEnoughTime` names the first period that no plan gets through, and `Overfull` describes the first last-moment visit that doesn't fit.
- `DuplicateName` and `UnknownItem` give the names at fault. `CostsTooLarge` means that renewing everything once, or in every open period, would overflow. `TimesTooLarge` means that the time to renew everything at one visit would.

Every call finishes, and none panics.

[proved.stet](proved.stet) checks the definitions themselves. It proves that they keep an item's age within its lifetime and its booking where it is, that a refusal rules out every plan that fits, and that they turn down some plans that are plainly wrong. It also has the claim that compares `good_plan`'s limits.

**Where the proofs stop.** They trust Stet's own libraries, suppose that memory doesn't run out, and don't say how long a call takes. They don't show that the search ever saves anything on the last-moment plan. Nor does `TooManyStates` tell you whether a plan exists: the proofs let `cheapest_plan` give it in place of any plan, and `good_plan` whenever the last-moment plan is overfull.

## What's only tested
- **That `cheapest_plan`'s plan is the cheapest.** On random problems of up to 5 items, with and without time limits and bookings, it's compared with trying every set of renewals in every period. On 6 or 7 items over as many as 40 periods, or 6 over 24 if there are time limits, it's compared with a plain search. On 8 to 10, the tests only show that the order of the items doesn't change the cost, and that it beats `good_plan` on some problems, one of which has a known lowest cost.
- **That a plan is found, or `NotEnoughTime` given, where the last-moment plan is overfull.** At their default limits, both searches settle every random problem of up to 5 items that's tried. That a clash with bookings is reported as `NotEnoughTime` is tested on rotas of up to 17 items.
- **How near `good_plan` comes to the cheapest.** It's within 2% on the five problems that are tested, but there's no such promise. With time limits, it was up to about 5% dearer on random problems of 4 to 10 items. That was measured by hand, and larger problems can be further off.

Tests also check that:
- Dear periods never make `good_plan` dearer than blocking them does, and periods that are too short for every item give the same plans as blocked ones.
- `TooManyStates` is given when it should be, and the search drops the states and dates that it should.
- A booking at or past the horizon leaves the plan just as it would be with none.
- A visit's names are in the order that the items were given.
- The large problems in test/ get an answer, and those with long calendars get it in seconds.
- The examples above print what they show, in a program that has added the package.

## Working on the package
[renewals.stet](renewals.stet) has the public types and calls. To see how a plan is found, start with [planner/strategy.stet](planner/strategy.stet), which says which search runs when. [NOTES.md](NOTES.md) has the rules that must always hold, and the finer ones that this page leaves out.

| Tests | What they're for | How to run them |
|-|-|-|
| tests/ | These test the public calls, with a file for each topic. The model and the shared helpers are here too. | `stet test` |
| planner/*.tests | Each tests the module that it's beside, for faults that the public calls would hide. | `stet test` |
| test/ | These are scripts, for large problems, a real clock and this page's examples. Stet requires that name for the folder. | `stet test --scripts` |
| slow/ | This has the scripts that take too long to run on every change. | By hand, as the top of each file says |

A change has to pass `stet prove --thorough`, and then `stet test --thorough --scripts`.
