# Reviews

## 2027-01-09, at 022f9e6
I found no wrong plan, cost or refusal, and no panic. There's one bug, which is of speed.

### What I tried
- 60,000 random problems of up to 6 items and 40 periods, against a brute force written from the spec. They had bookings, time limits, blocked periods, circles, ties, overdue items, and costs that were flat, rising, falling or seasonal. Every `cheapest_plan` cost and `NotEnoughTime` period matched, at limits of 1, 3 and 5,000, and no other refusal was of a problem that had a plan.
- 300 problems of 8 to 50 items with time limits, each built from a plan that fits. Where `good_plan` found one, I planned again with its own renewals booked, with times in seconds, and with bookings past the horizon, which changed nothing.
- No items, no periods, and ages, lifetimes, bookings and limits at the largest Int.
- Problems of the sizes in README.md's tables, timed with none, some and all of the items booked. Times are from a `stet build`, with up to four runs at once on four cores.

### Bug: on a long calendar whose costs rise, bookings turn seconds into minutes
The calendar is README.md's ten years of hours: 87,600 periods, where period `h` is `Period.open(100_000 + h)`. Every item has `renewal_cost: 100`, and no removal cost, times or `behind`. The calls are at their default limits.

**Six items and one booking.** Their (lifetime, age) are (15910, 926), (14058, 13254), (11927, 3476), (9056, 6447), (10915, 7288) and (7964, 3808).

| | `good_plan` | `cheapest_plan` |
|-|-|-|
| No booking | 0.35 s | 0.6 s |
| The fifth is booked for 76179 | 47 s | 197 s |

**Five items, all booked.** Their (lifetime, age, booked period) are (5898, 4854, 71333), (9766, 9516, 79157), (6249, 4512, 76133), (8506, 2467, 1725) and (8388, 248, 61503). Without the bookings, `good_plan` takes 2.5 s. With them, it hadn't returned after 9 minutes, when I stopped it.

**The right answer** is a plan in seconds. `good_plan` is the call that README.md tells users to fall back on, this is a calendar that it lists as quick, and nothing warns that a booking can cost time. Seconds would do: `good_plan(items, periods, 1)` plans the five booked items in 3 s. For the six it takes 0.9 s and costs 1,689,500, against the cheapest at 1,689,454.

It didn't show with round lifetimes and new items. It's milder over days: for 12 items and 3,650 days at 3% inflation, `good_plan` took 19 s without bookings and 62 s with some.

### For the owner to decide
README.md or NOTES.md allows each of these, but they could hurt a user.
1. **A booking that's just too late is paid for twice, with no warning.** Take one item with lifetime 12, age 6 and renewal cost 10, booked for month 7 of twelve at 500. The plan renews it in month 6 and again in month 7, for 1020. That keeps both rules, but the user may want to be told that the booking misses the expiry.
2. **A plain clash with bookings can be reported as `TooManyStates`.** There are 60 months at `Period.limited(500, 2)`, and every renewal takes 1. Ten new items have lifetime 12, one has lifetime 1, and two with lifetime 100 are booked for month 20, which therefore needs 3. Both searches say to raise `max_states`, and not that no plan fits. With twenty items and a limit of 5, five booked for month 20, they still say that when six more are booked for month 30.
3. **A closed month is far slower as a limit of 0 than as `:blocked`,** though the same plans fit. Take items 0 to 11, with lifetime `6 + 2 * i`, age `i % 5`, renewal cost 100 and renewal time `1 + i % 3`. There are 60 months at 500, with months 6 and 7 of every twelve closed. With `:blocked`, `cheapest_plan` returns 10,500 in under 1 ms. With `Period.limited(500, 0)`, it fails with `TooManyStates` after 21 s. Another dozen items took 87 s to fail.
4. **Booking what a plan says can leave the user with no plan.** Of 100 problems whose limits were exactly the work of a known plan, `good_plan` gave `TooManyStates` for 6. It failed on 2 more once renewals from its own plan were booked. All 200 with some time to spare were planned, and planned again for at most 3% more.

## 2027-01-09, second review, at 138fb21
I found no wrong cost, broken rule, false refusal or panic. There's one more bug of speed, and it needs no bookings. The bug above is still open.

### What I tried
- 533 random problems of 7 to 10 items and 6 to 16 periods, against a brute force written from the spec. Items were behind up to three others, and there were free items and visits, costs near 10^15 that differ by 1, bookings and limits. Every `cheapest_plan` cost and `NotEnoughTime` period matched.
- About 1,100 pairs of problems of 8 to 60 items, to see how far `good_plan`'s cost moves when it needn't. I added limits that its plan already fits, or opened blocked periods at a high price.
- 130 problems of 2 to 12 items over 1 to 10 years of days, timed with flat, weekly, rising, falling, seasonal and random visit costs.
- Rotas that are known to fit, up to 50,000 items, 1,000 items behind one cover, and a daily item among covers that never wear out.
- From a program that had added the package: empty and look-alike names, and `Cost.of` and the like.

Times are from a `stet build`, with up to four runs at once on four cores.

### Bug: with seasonal visit costs, `good_plan` takes minutes for a dozen nested items
There are 3,650 days, and day `d` is `Period.open(500 + (d % 365 - 182).abs())`, so a visit costs 500 in summer and 682 in winter. Items 0 to 11 have lifetime `400 + 90 * i`, age `30 * i`, renewal cost 100 and removal cost 50. Each but item 0 is behind item `(i - 1) / 2`. There are no bookings or time limits.

| `good_plan` | Time | Cost |
|-|-|-|
| At its default limit | 330 s | 14,704 |
| With `max_states: 1` | 0.4 s | 14,804 |
| At its default limit, with nothing behind anything | 19 s | 14,565 |
| At its default limit, with every day at 500 | 1 s | 13,850 |

**The right answer** is a plan in seconds. README.md gives 3.5 s for 12 items and 3,650 periods, and `good_plan` is what it tells users to call when seasonal costs are too much for `cheapest_plan`. That call starts with this one, so it can't return or fail any sooner. Two random problems of the same kind took 74 s and over 270 s.

### For the owner to decide
README.md allows each of these, but they could hurt a user.
1. **With time limits, `good_plan` can pay for a very dear visit that it doesn't need.** Items 0 to 11 have lifetime `6 + i`, renewal cost 100 and renewal time `1 + i % 3`. There are 36 months with a limit of 8. Months 0, 3, 6 and so on cost 500. With the other months blocked, the plan costs 9,500. If they're open at 5,000 it costs 13,300, and at 50,000 it costs 58,400, though the plan for 9,500 still fits. `cheapest_plan` gives `TooManyStates`. Of 574 such problems at 50,000, 14 came out over half as dear again. The only figure that README.md gives for time limits is "up to about 5% dearer".
2. **A simple rota isn't found, and raising `max_states` as the failure says doesn't help.** Ten covers have lifetime 999, removal cost 300 and removal time 100. After them come 15 parts behind the first, 15 behind the second, and so on. Each cover's part `j` has lifetime `12 + j % 12` and renewal time 1. Every renewal costs 100, and there are 60 months at `Period.limited(500, 115)`. Doing one cover's parts a month fits, with two months a year to spare. `good_plan` gives `TooManyStates` at 100, 1,000, 5,000 and 50,000, and so does `cheapest_plan` at its default. If every part's lifetime is cut to 12, `good_plan` finds a plan in 1 s.
3. **With time limits over years of days, `cheapest_plan` can run for minutes, and the README's `catch` doesn't cut that short.** Items 0 to 5 have lifetime `100 + 45 * i`, age `10 * i`, renewal cost 100 and renewal time 2. There are 3,650 days at `Period.limited(500, 8)`. It returns 32,700 after 241 s, where `good_plan` returns 33,100 in 3 s. With a time limit of 12, it takes 0.01 s.
4. **A limit that `good_plan`'s own plan already fits can make it dearer.** Of 300 random problems, 5 rose by 6 to 12%. In one of 20 items and 60 months, limiting a single month that the plan didn't use added a sixth visit and 10%.
