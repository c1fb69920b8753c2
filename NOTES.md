# Notes

## Open questions about the spec
- **What does a removal cost?** The spec charges for removals, but doesn't list a price for them among the inputs. Here each item has a `removal_cost`, which is 0 unless it's given. An item that only comes off to reach another goes back on as old as it was. The other reading, that whatever comes off has to be renewed, isn't offered.
- **What if an item is past its lifetime already?** No plan can undo that. Here it's due in period 0, like one that has just reached its lifetime, so it never runs for another period.
- **What is the "last permitted moment" when an item falls due in a blocked period?** Here it's the last open period before that. Such a plan exists whenever any plan does, so the promise about cost always applies.
- **Should `cheapest_plan` give up sooner under a low limit?** Here it first runs `good_plan` at its default limit, which can take a minute on a large problem, so that it can promise to cost no more. Using the caller's limit for that too would fail faster, but more often, and without that promise.

## Rules that must always hold
1. Nothing runs past its lifetime before the horizon.
2. Nobody is sent in a blocked period.
3. Whatever is in the way of a renewal comes off at that visit, and nothing else does.
4. I pay once for each visit, and once for each removal and renewal at it.
5. The plan never costs more than renewing everything at its last permitted moment.
6. I'm only told that there's no plan when there is none.
7. A plan that's called the cheapest is the cheapest.

## Other rules
- What an item has left of its life at the horizon is worth nothing, so a plan may end with everything due at once.
- Items that are behind each other in a circle come off together. Naming an obstacle twice, or an item as its own, changes nothing.
- Names are compared exactly, including their case and spaces.
- Of plans that cost the same, the last-moment plan is chosen if it's one of them. Otherwise the choice is arbitrary, but the same input always gives the same plan.
- Raising `good_plan`'s limit usually gives a plan that's as cheap or cheaper, but between two limits above 1 it can give a dearer one.
- Bad input is reported before `NoPlan`. If several things are wrong, a failure names just one, so another item may be stranded sooner than the one that `NoPlan` names.
- Costs are refused with `CostsTooLarge` if renewing every item once, or in every open period, would overflow, even where the plan itself would fit.
- A negative age or cost, or a lifetime or `max_states` below 1, is outside its type, so it's the caller's mistake and not a failure. `Cost.of(n)`, `Age.of(n)` and `Lifetime.of(n)` test a number from outside.
