# Reviews

## 2027-01-09, at 022f9e6
I found no wrong plan, cost or refusal, and no panic. There's one bug, which is of speed.

### What I tried
- 60,000 random problems of up to 6 items and 40 periods, against a brute force written from the spec. They had bookings, time limits, blocked periods, circles, ties, overdue items, and costs that were flat, rising, falling or seasonal. Every `cheapest_plan` cost and `NotEnoughTime` period matched, at limits of 1, 3 and 5,000, and no other refusal was of a problem that had a plan.
- 300 problems of 8 to 50 items with time limits, each built from a plan that fits. Where `good_plan` found one, I planned again with its own renewals booked, with times in seconds, and with bookings past the horizon, which changed nothing.
- No items, no periods, and ages, lifetimes, bookings and limits at the largest Int.
- Problems of the sizes in README.md's tables, timed with none, some and all of the items booked. Times are from a `stet build`, with up to four runs at once on four cores.

### Bug: on a long calendar whose costs rise, bookings turn seconds into minutes
The calendar is README.md's ten years of hours: 87,600 periods, where period `h` is `Period.open(100_000 + h)`. Every item has `renewal_cost: 100`, and no removal cost, times or `behind`. The calls are at their default limits.

**Six items and one booking.** Their (lifetime, age) are (15910, 926), (14058, 13254), (11927, 3476), (9056, 6447), (10915, 7288) and (7964, 3808).

| | `good_plan` | `cheapest_plan` |
|-|-|-|
| No booking | 0.35 s | 0.6 s |
| The fifth is booked for 76179 | 47 s | 197 s |

**Five items, all booked.** Their (lifetime, age, booked period) are (5898, 4854, 71333), (9766, 9516, 79157), (6249, 4512, 76133), (8506, 2467, 1725) and (8388, 248, 61503). Without the bookings, `good_plan` takes 2.5 s. With them, it hadn't returned after 9 minutes, when I stopped it.

**The right answer** is a plan in seconds. `good_plan` is the call that README.md tells users to fall back on, this is a calendar that it lists as quick, and nothing warns that a booking can cost time. Seconds would do: `good_plan(items, periods, 1)` plans the five booked items in 3 s. For the six it takes 0.9 s and costs 1,689,500, against the cheapest at 1,689,454.

It didn't show with round lifetimes and new items. It's milder over days: for 12 items and 3,650 days at 3% inflation, `good_plan` took 19 s without bookings and 62 s with some.

### For the owner to decide
README.md or NOTES.md allows each of these, but they could hurt a user.
1. **A booking that's just too late is paid for twice, with no warning.** Take one item with lifetime 12, age 6 and renewal cost 10, booked for month 7 of twelve at 500. The plan renews it in month 6 and again in month 7, for 1020. That keeps both rules, but the user may want to be told that the booking misses the expiry.
2. **A plain clash with bookings can be reported as `TooManyStates`.** There are 60 months at `Period.limited(500, 2)`, and every renewal takes 1. Ten new items have lifetime 12, one has lifetime 1, and two with lifetime 100 are booked for month 20, which therefore needs 3. Both searches say to raise `max_states`, and not that no plan fits. With twenty items and a limit of 5, five booked for month 20, they still say that when six more are booked for month 30.
3. **A closed month is far slower as a limit of 0 than as `:blocked`,** though the same plans fit. Take items 0 to 11, with lifetime `6 + 2 * i`, age `i % 5`, renewal cost 100 and renewal time `1 + i % 3`. There are 60 months at 500, with months 6 and 7 of every twelve closed. With `:blocked`, `cheapest_plan` returns 10,500 in under 1 ms. With `Period.limited(500, 0)`, it fails with `TooManyStates` after 21 s. Another dozen items took 87 s to fail.
4. **Booking what a plan says can leave the user with no plan.** Of 100 problems whose limits were exactly the work of a known plan, `good_plan` gave `TooManyStates` for 6. It failed on 2 more once renewals from its own plan were booked. All 200 with some time to spare were planned, and planned again for at most 3% more.
