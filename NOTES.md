# Notes

## Open questions about the spec
- Should `NoPlan` name the first period that no plan gets through, as `NotEnoughTime` does? Rule 6 could be read that way. It names the first period that its own item can't get through, and it's proved to be given whenever an item is stranded, even if there's a shortage of time sooner. That's been left as it is.

## Rules that must always hold
1. Nothing runs past its lifetime before the horizon.
2. Nobody is sent in a blocked period.
3. Whatever is in the way of a renewal comes off at that visit, and nothing else does.
4. I pay once for each visit, and once for each removal and renewal at it.
5. The plan never costs more than renewing everything at its last permitted moment, with the same bookings, where that fits.
6. I'm only told that there's no plan when there is none, and the period that `NotEnoughTime` names is the first that no plan gets through.
7. A plan that's called the cheapest is the cheapest that fits and keeps the bookings.
8. No visit holds more work than its period allows.
9. A plan that I'm given never drops or moves a booking. One at or past the horizon is ignored.
10. The same input always gives the same plan, however fast or busy the machine is.

## Other rules
- An item that only comes off to reach another goes back on as old as it was.
- An item that's past its lifetime already is due in period 0, like one that has just reached it. It has no plan if period 0 is blocked, or too short for it.
- An item's last permitted moment is the last period that's open, and long enough for it alone, before it would pass its lifetime. The last-moment plan moves nothing to make room.
- A booking in a period that's blocked, or too short for that item alone, fails with `BlockedBooking` and not `NoPlan`, as the owner has confirmed.
- A booking doesn't excuse an item from its lifetime. If it wouldn't last until its booked period, it's renewed before then too.
- Bookings that each fit their period, but not together, are a shortage of time like any other. They give `Overfull` or `NotEnoughTime`, which may name an earlier period if there's a shortage there too.
- If an item is forced into an overbooked period because the next ones are closed, `NotEnoughTime` names the later period in which it would run out, since a plan does get through those before.
- `cheapest_plan` first runs `good_plan` at its default limit, whatever its own limit is, so that it can promise to cost no more.
- A visit's time is that of its renewals and its removals, each counted once. It fits if that's at most its period's limit, so work that takes no time fits a limit of 0.
- Where each item could get through alone but they can't all fit, `cheapest_plan` and `good_plan` give the first period that no plan gets through. If their limit on states stops them before they have a plan or are sure of that period, they say that there were too many states, even if they're sure that no plan gets through some later one.
- What an item has left of its life at the horizon is worth nothing, so a plan may end with everything due at once.
- Items that are behind each other in a circle come off together. Naming an obstacle twice, or an item as its own, changes nothing.
- Names are compared exactly, including their case and spaces.
- Of plans that cost the same, the last-moment plan is chosen if it's one of them and fits. Otherwise the choice is arbitrary.
- Raising `good_plan`'s limit usually gives a plan that's as cheap or cheaper, but between two limits above 1 it can give a dearer one.
- Bad input is reported before `BlockedBooking`, that before `NoPlan`, and `NoPlan` before any failure to fit the items together, even one in an earlier period. If several things are wrong, a failure names just one, so another item may be stranded sooner than the one that `NoPlan` names.
- Costs are refused with `CostsTooLarge` if renewing every item once, or in every open period, would overflow, even where the plan itself would fit. A period with a time limit counts as open for this, however short it is.
- Times are refused with `TimesTooLarge` if taking off and renewing every item at one visit would overflow, even where no period has a limit.
- A negative age, cost, time or booked period, or a lifetime or `max_states` below 1, is outside its type, so it's the caller's mistake and not a failure. `Cost.of(n)`, `Time.of(n)`, `Age.of(n)`, `PeriodNumber.of(n)` and `Lifetime.of(n)` test a number from outside.
