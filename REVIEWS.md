# Reviews
Bugs 1 to 4 have since been fixed, and point 6 was settled by the rule for first claims in README.md. The others are open.

## 2027-01-09, at 4d61d6b
I read the code and its claims, and called the package from a separate program. I tried README.md's two programs, about 33,000 cargoes of equal boxes that are known to fit in plain rows, the gaps that README.md and NOTES.md name, and eleven kinds of cargo of 3,000 boxes, some also with up to 60,000, with and without doors and load limits. I took a box off each of those large loads. I found two bugs in `pack`, and none in `without`. I saw no panic, and found no way for a plan to break a proved rule.

### Bug 1: without a door, equal boxes with a load limit are left over though they fit in plain rows
```stet
box = Box { length: 30, width: 20, height: 10, weight: 1, max_load: 0, orientations: any_side_up }
plan = pack(List.filled(12, box), [Container { length: 60, width: 40, height: 30 }])
```
**Right answer:** all 12 are placed. On end, they fill the crate exactly in one layer, so nothing is on top of anything and no limit on weight prevents it. NOTES.md says that "a cargo of equal boxes is all placed if it fits a container in plain rows, in one orientation that passes any door, and no limit on weight prevents it", and README.md says the same. NOTES.md's further promise for doors is about rows that the limit cuts short, and these reach the roof.

**What it did:** it placed 4, and left 8 with "it would crush box 0" or the like. Given three crates, it used all three. It places all 12 if the box only allows `:on_end`, or if the crate is given a door of 40 × 30. So allowing more orientations, or taking a door away, loses two thirds of the load.

At a real size, take 435 cartons of 600 × 400 × 200, with a weight of 10, a `max_load` of 30 and `any_side_up`, in a container of 5898 × 2352 × 2393. It places 234. It places all 435 with only `:on_end_turned`, or with a door of 2340 × 2280.

This happened in 1,379 of 7,853 random cargoes with a load limit and no door, counting only rows that the limit allows to their full height. It never happened with a door, or without a limit. The last two tickets asked for plans to stay as they were, and a fix will change these ones.

### Bug 2: equal boxes with a load limit take minutes, and the time grows with the cube of their number
```stet
box = Box { length: 130, width: 70, height: 50, weight: 100, max_load: 1000, orientations: [:on_end] }
door = Door { width: 2340, height: 2280, reach: 600 }
plan = pack(List.filled(15_000, box), [Container { length: 5898, width: 2352, height: 2393, door }])
```
**Right answer:** a plan in seconds. These are equal boxes that fill a fifth of a 20-foot container, and none is left over. With a `max_load` of 1,000,000, the same call takes 0.9 s. README.md says that the time grows with about the square of the number of boxes, unless most of them are refused, and gives at most 17 s for 10,000 different parcels.

**What it did:** it placed them all, in 188 s. Half as many took 19 s. With `any_side_up`, the times were these.

| Boxes | With that door | With no door |
|-|-|-|
| 3,000 | 1.6 s | 0.4 s |
| 7,500 | 20 s | 7 s |
| 15,000 | 166 s | 46 s |
| 30,000 | stopped after 560 s | stopped after 170 s |

Cartons of one size and different weights are slow too. 10,000 of 200 × 150 × 100, with weights from 200 to 5,199, a `max_load` of 20,000 and `any_side_up`, took 65 s in that container with no door, and 3,911 were placed. README.md's figure for 10,000 parcels is 2 to 7 s. All these times are from `stet build`, with up to four runs at once on four cores.

### For the owner to decide
README.md or NOTES.md allows each of these, but they could hurt a user. Sizes are length × width × height.

1. **A plan can topple, at the default `min_support`.** Take four boxes that are 40 wide, 10 high and only `:upright`, with lengths of 90, 120, 160 and 210, weights of 1, 1, 1 and 100, and stops 10, 9, 8 and 7. A container of 210 × 40 × 50 gets them as a tower at x = 0. The tower's center of weight is at x = 104, and its foot ends at 90. Should `pack` check balance?
2. **`without` can leave a box that will tip, if `min_support` is under 50.** In a container of 40 × 40 × 20, with a `min_support` of 40, a box of 40 × 40 × 10 lies across two that are 21 and 19 long. Taking off the longer one is accepted, and leaves the top box's middle over nothing. Should that be refused?
3. **Without a door, the unloading order can ask for a box that's under another.** A container of 40 × 40 × 40 gets three `:upright` boxes that weigh 1: 30 × 40 × 30 for stop 2, 40 × 40 × 10 for stop 2 with a `max_load` of 0, and 10 × 40 × 20 for stop 1. The second covers the whole container, with the third under its overhang. The third is first in `unloading_order()`, and can't be lifted out. Should a box be kept from hanging over one that leaves earlier?
4. **A nearly empty van can refuse boxes that fit in a line on its floor.** A van of 3400 × 1700 × 1800, with a door of 1700 × 1800, is offered 600 × 600 × 500 for stop 3, 1000 × 1000 × 900 for stop 2, and 1200 × 1200 × 1000 for stop 1. It takes only the last, and is 14% full. The other two "would be in the way of box 2". All three keep every rule at y = 0, with x = 0, 600 and 1600. The last ticket settled that a box needn't be tried nearer the door from a corner that has no room for it, so this is only to show what that can cost.

## 2027-01-09, second review, at 1d4c3ee
I looked where the first review didn't, calling the package from a separate program. I tried 42,000 cargoes that are known to fit in plain rows, with several stops in different orders, different weights, three containers, or one odd box added. I timed flat goods, a `min_support` from 1 to 100, one envelope among parcels, and up to a stop for each parcel. I tried 230,000 small jobs for ties between plans, and put 1,500 jobs with real sizes through the model in tests/reasons.tests, which agreed with them all. I also measured `weight_on`'s rounding in deep stacks (at most 1 unit too high), and `without` on 60,000 boxes (8 s and 57 MB).

I found three more bugs in `pack`, and none in `without`. I saw no panic, and no plan that broke a proved rule. Bugs 1 and 2 are still open, and none of these three needs a load limit. Sizes are length × width × height.

### Bug 3: flat boxes of different sizes take minutes, with every setting at its default
```stet
books = List.filled_by(20_000, i => Box {
  length: 180 + 10 * (i % 13),
  width: 110 + 10 * (i % 11),
  height: 5 + i % 36,
  weight: 500,
})
plan = pack(books, [Container { length: 5898, width: 2352, height: 2393 }])
```
**Right answer:** a plan in seconds. These books half fill a 20-foot container, with no door, no load limits and one stop, and none is left over. README.md gives 2 to 7 s for 10,000 different small parcels in one container, and says that the time grows with about the square of their number.

**What it did:** it placed them all, in 204 s. 10,000 of them take 37 s, though the same 10,000 are all placed in 1.1 s with a `min_support` of 100, and in 5 s with `any_side_up`. Asking for less support makes it slower: with 50, they take 97 s. 30,000 were stopped after 330 s.

Panels are worse. 10,000 with a length of `400 + 10 * (i * 37 % 81)`, a width of `300 + 10 * (i * 53 % 61)`, a height of 3 and a weight of 500 took 238 s in that container, and 9,645 were placed. All these times are from `stet build`, with up to four runs at once on four cores.

### Bug 4: without a door, equal cartons for two stops are left over though they fit in plain rows
```stet
carton = Box { length: 800, width: 400, height: 300, weight: 10, orientations: any_side_up }
boxes = List.filled(48, carton) + List.filled(48, Box { ..carton, stop: 2 })
plan = pack(boxes, [Container { length: 3400, width: 1700, height: 1800 }])
```
**Right answer:** all 96 are placed. Upright, they make six layers of 4 × 4, and stop 2's are the lower three. NOTES.md says that equal boxes are all placed if they fit in plain rows and no limit on weight prevents it. These differ only in their stops, and the test of that rule for doors, in tests/audit.tests, counts such boxes as equal.

**What it did:** it placed 90, and left 6 with reasons such as "too little of its base would be supported". Given a second van, it uses it for those 6. It places all 96 if the same list is reversed, if the cartons only allow `:upright`, or if the van is given a door of 1700 × 1800. So it costs a van to list the cartons in the order of their stops.

This happened in 24 of 3,000 small random cargoes with `any_side_up` and no door, and the worst lost a third of its boxes. It never happened with a door, with `this_side_up`, or with the last stop listed first.

### Bug 5: with a door, stops are mixed though that gives no better plan
```stet
large = Box { length: 60, width: 40, height: 50, weight: 1, stop: 1 }
small = Box { length: 40, width: 20, height: 50, weight: 1, stop: 2 }
cage = Container { length: 60, width: 100, height: 70, door: Door { width: 100, height: 70 } }
plan = pack(List.filled(3, large) + List.filled(3, small), [cage, cage])
```
**Right answer:** stop 2's boxes go in first, all in container 0. NOTES.md says that "later stops are offered first", and "stops are mixed only if that gives a better plan". Boxes 3, 4, 5 and 0 fit container 0, all turned, on the floor at (0, 0), (0, 40), (20, 0) and (20, 40), and boxes 1 and 2 fit container 1. That's the same volume in as many containers. It's also a plan that the search can find: a scratch copy with only the strategies that go by stop returned it.

**What it did:** it loaded boxes 0, 1 and 3 in container 0, and 2, 4 and 5 in container 1. So stop 1's boxes go in first, and both containers have to go to both stops. The plan is safe, and this is rare: it added a stop to a container in 7 of 150,000 small jobs with two stops. I never saw it without a door.

### For the owner to decide
README.md allows both of these, but they could hurt a user. The numbers go on from the first review's.

5. **A plan can have boxes that can't be got under the top of the door.** Take 250 `:upright` cartons of 589 × 470 × 478, and a container of 5898 × 2352 × 2393 with a door of 2340 × 2280 and a reach of 600. All are placed. The last five go at z = 1912, 8 from the door's wall, on top of a full stack. A real door starts at the floor, which leaves an opening 368 high for cartons of 478. The ticket for doors left out the door's place in the wall, so this is only to show what that can cost. Should a door be taken to start at the floor?
6. **A box can be left over while containers stay empty, because others took the only one that holds it.** Take two crates of 1200 × 1000 × 1000 and a pole of 2400 × 100 × 100. Offer them one container of 2400 × 1000 × 1000, and then two of 1200 × 1000 × 1000. The crates fill the first, the other two stay empty, and the pole is left with "no corner has room for it". With the long container listed last, all three are placed. Should a box that only one container can take be offered to it first?
