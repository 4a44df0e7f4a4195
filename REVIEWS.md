# Reviews

## 2027-01-09, at 4d61d6b
I read the code and its claims, and called the package from a separate program. I tried README.md's two programs, about 33,000 cargoes of equal boxes that are known to fit in plain rows, the gaps that README.md and NOTES.md name, and eleven kinds of cargo of 3,000 boxes, some also with up to 60,000, with and without doors and load limits. I took a box off each of those large loads. I found two bugs in `pack`, and none in `without`. I saw no panic, and found no way for a plan to break a proved rule.

### Bug 1: without a door, equal boxes with a load limit are left over though they fit in plain rows
```stet
box = Box { length: 30, width: 20, height: 10, weight: 1, max_load: 0, orientations: any_side_up }
plan = pack(List.filled(12, box), [Container { length: 60, width: 40, height: 30 }])
```
**Right answer:** all 12 are placed. On end, they fill the crate exactly in one layer, so nothing is on top of anything and no limit on weight prevents it. NOTES.md says that "a cargo of equal boxes is all placed if it fits a container in plain rows, in one orientation that passes any door, and no limit on weight prevents it", and README.md says the same. NOTES.md's further promise for doors is about rows that the limit cuts short, and these reach the roof.

**What it did:** it placed 4, and left 8 with "it would crush box 0" or the like. Given three crates, it used all three. It places all 12 if the box only allows `:on_end`, or if the crate is given a door of 40 × 30. So allowing more orientations, or taking a door away, loses two thirds of the load.

At a real size, take 435 cartons of 600 × 400 × 200, with a weight of 10, a `max_load` of 30 and `any_side_up`, in a container of 5898 × 2352 × 2393. It places 234. It places all 435 with only `:on_end_turned`, or with a door of 2340 × 2280.

This happened in 1,379 of 7,853 random cargoes with a load limit and no door, counting only rows that the limit allows to their full height. It never happened with a door, or without a limit. The last two tickets asked for plans to stay as they were, and a fix will change these ones.

### Bug 2: equal boxes with a load limit take minutes, and the time grows with the cube of their number
```stet
box = Box { length: 130, width: 70, height: 50, weight: 100, max_load: 1000, orientations: [:on_end] }
door = Door { width: 2340, height: 2280, reach: 600 }
plan = pack(List.filled(15_000, box), [Container { length: 5898, width: 2352, height: 2393, door }])
```
**Right answer:** a plan in seconds. These are equal boxes that fill a fifth of a 20-foot container, and none is left over. With a `max_load` of 1,000,000, the same call takes 0.9 s. README.md says that the time grows with about the square of the number of boxes, unless most of them are refused, and gives at most 17 s for 10,000 different parcels.

**What it did:** it placed them all, in 188 s. Half as many took 19 s. With `any_side_up`, the times were these.

| Boxes | With that door | With no door |
|-|-|-|
| 3,000 | 1.6 s | 0.4 s |
| 7,500 | 20 s | 7 s |
| 15,000 | 166 s | 46 s |
| 30,000 | stopped after 560 s | stopped after 170 s |

Cartons of one size and different weights are slow too. 10,000 of 200 × 150 × 100, with weights from 200 to 5,199, a `max_load` of 20,000 and `any_side_up`, took 65 s in that container with no door, and 3,911 were placed. README.md's figure for 10,000 parcels is 2 to 7 s. All these times are from `stet build`, with up to four runs at once on four cores.

### For the owner to decide
README.md or NOTES.md allows each of these, but they could hurt a user. Sizes are length × width × height.

1. **A plan can topple, at the default `min_support`.** Take four boxes that are 40 wide, 10 high and only `:upright`, with lengths of 90, 120, 160 and 210, weights of 1, 1, 1 and 100, and stops 10, 9, 8 and 7. A container of 210 × 40 × 50 gets them as a tower at x = 0. The tower's center of weight is at x = 104, and its foot ends at 90. Should `pack` check balance?
2. **`without` can leave a box that will tip, if `min_support` is under 50.** In a container of 40 × 40 × 20, with a `min_support` of 40, a box of 40 × 40 × 10 lies across two that are 21 and 19 long. Taking off the longer one is accepted, and leaves the top box's middle over nothing. Should that be refused?
3. **Without a door, the unloading order can ask for a box that's under another.** A container of 40 × 40 × 40 gets three `:upright` boxes that weigh 1: 30 × 40 × 30 for stop 2, 40 × 40 × 10 for stop 2 with a `max_load` of 0, and 10 × 40 × 20 for stop 1. The second covers the whole container, with the third under its overhang. The third is first in `unloading_order()`, and can't be lifted out. Should a box be kept from hanging over one that leaves earlier?
4. **A nearly empty van can refuse boxes that fit in a line on its floor.** A van of 3400 × 1700 × 1800, with a door of 1700 × 1800, is offered 600 × 600 × 500 for stop 3, 1000 × 1000 × 900 for stop 2, and 1200 × 1200 × 1000 for stop 1. It takes only the last, and is 14% full. The other two "would be in the way of box 2". All three keep every rule at y = 0, with x = 0, 600 and 1600. The last ticket settled that a box needn't be tried nearer the door from a corner that has no room for it, so this is only to show what that can cost.
