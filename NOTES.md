# Notes

## Rules that must always hold
1. Nothing runs past its lifetime before the horizon.
2. Nobody is sent in a blocked period.
3. Whatever is in the way of a renewal comes off at that visit, and nothing else does.
4. I pay once for each visit, and once for each removal and renewal at it.
5. The plan never costs more than renewing everything at its last permitted moment, with the same bookings, where that fits.
6. I'm only told that there's no plan when there is none, and the period that `NotEnoughTime` names is the first that no plan gets through.
7. A plan that's called the cheapest is the cheapest that fits and keeps the bookings.
8. No visit holds more work than its period allows.
9. A plan that I'm given never drops or moves a booking. One at or past the horizon is ignored.
10. The same input always gives the same plan, however fast or busy the machine is.

## Other rules
- An item that only comes off to reach another goes back on as old as it was.
- An item that's past its lifetime already is due in period 0, like one that has just reached it.
- What an item has left of its life at the horizon is worth nothing, so a plan may end with everything due at once.
- Items that are behind each other in a circle come off together. Naming an obstacle twice, or an item as its own, changes nothing.
- Names are compared exactly, including their case and spaces.
- Of plans that cost the same, the last-moment plan is chosen if it's one of them and fits. Otherwise the choice is arbitrary.
- Raising `good_plan`'s limit usually gives a plan that's as cheap or cheaper, but between two limits above 1 it can give a dearer one.
- Bad input is reported before `BlockedBooking`, that before `NoPlan`, and `NoPlan` before any failure to fit the items together. If several things are wrong, a failure names just one. So `NoPlan` names the first period that its own item can't get through, even if another item is stranded sooner, or time runs short sooner.
- A shortage of time needn't be named by the period that's overbooked. `Overfull` and `NotEnoughTime` name an earlier one if there's a shortage there too. If an item is forced into an overbooked period because the next ones are closed, `NotEnoughTime` names the later one in which it would run out, since a plan does get through those before. A search that's sure of a shortage, but not of its first period, fails with `TooManyStates`.
- `CostsTooLarge` is given even where the plan itself would fit in an Int, and a period with a time limit counts as open for it, however short it is. `TimesTooLarge` is given even where no period has a limit.
