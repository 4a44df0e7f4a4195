# stacking

A Stet package that places boxes in containers, with rules for support, crushing and which side is up. It returns each box's position, orders for loading and unloading, and the reason that each leftover box was rejected.

Add it to your program with `stet add PATH/TO/THIS/FOLDER local/stacking`.

```stet
import local/stacking { Box, Container, any_side_up, pack }

fn main() {
  eggs = Box { length: 60, width: 40, height: 30, weight: 5, max_load: 0 }
  books = Box { length: 60, width: 40, height: 30, weight: 25, orientations: any_side_up }
  crate = Container { length: 60, width: 40, height: 90, max_weight: 100 }

  plan = pack([eggs, eggs, books], [crate], min_support: 80)
  for load in plan.loads {
    for placed in load.placements {
      at = placed.space
      Console.print("Put box {placed.id} at ({at.x}, {at.y}, {at.z}), {placed.orientation}")
    }
  }

  for leftover in plan.leftovers {
    Console.print("Box {leftover.id} stays behind: {leftover.reason}")
  }
}
```
```text
Put box 2 at (0, 0, 0), upright
Put box 0 at (0, 0, 30), upright
Box 1 stays behind: it would crush box 0
```

demo/main.stet is a longer example, with a van that has a door, and two stops.

## What you give it
Use whole numbers in any units. Lengths go from 1 to 10^9, and weights from 0 to 10^12. A number outside its range is a panic, so check outside input with `Length.of(n)`, `Weight.of(n)`, `Reach.of(n)` or `Percent.of(n)`. A box's or a container's id is its position in your list.

| Input | Meaning | Default |
|-|-|-|
| `Box.max_load` | The most weight that can be on top of it | 10^12 |
| `Box.orientations` | `this_side_up`, `any_side_up`, or your own list of `:upright`, `:on_side` and `:on_end` and their `_turned` forms | `this_side_up` |
| `Box.stop` | Where it's unloaded. Lower numbers leave earlier | 1 |
| `Container.max_weight` | The most that its boxes can weigh | 10^12 |
| `Container.door` | A `Door { width, height }` in the end opposite the back wall. It may be larger than that end | None, so it's loaded from above |
| `Door.reach` | How far a loader can pass a box in over others, 0 or more | No limit |
| `min_support` | The percentage of a box's base that has to rest on other boxes, from 1 to 100 | 75 |

Containers are filled in the order that you list them, and each is used once. A job may mix containers with and without doors.

### Boxes that only some containers could take
Where a plan would leave a box over while a container stays empty, boxes that no later container could take get first claim on each container, if that gives a better plan. A container could take a box if, when it's empty, it holds the box, lets it in and allows its weight. A plan is better if it places more volume, or the same volume in fewer containers. The containers are still filled in the order that you list them.

**That won't always find the best split.** It isn't tried if every container is in use. It also doesn't ask whether a later container will still have room: if two vans each hold one beam, cartons may fill the first and leave a beam over. Listing the containers that take the most kinds of box last often helps.

### Doors
```stet
door = Door { width: 1500, height: 1700, reach: 600 }
van = Container { length: 3400, width: 1700, height: 1800, door }
```
A box passes the door if, as it's placed, it's no wider and no taller than the door. **The door's place in the wall, and turning a box once it's inside, aren't modeled.**

In a container with a door, no box is in the way of one that's loaded after it, or that leaves at an earlier stop. Box B is in box A's way if they overlap across the container's width, and any of these is true. Touching isn't overlapping.
- B is above: they overlap along the length and B is higher, with or without a gap.
- B is in front: they overlap in height and B is nearer the door.
- B sticks out: its face toward the door is nearer the door than A's, by more than the reach.

Where others stick out too far for a box that has room at a corner, it's also tried just far enough nearer the door.

## What you get
`plan.loads` has a `Load` for each container that was used, with its `container_id`, `weight`, `volume()` and `placements`. The placements are in loading order, and each has the box's `id`, its `orientation`, the `space` that it fills and the contacts that it `rests_on`. A contact's `step` is the lower box's position in `placements`, and not its id. x runs from the back wall along the container's length, y across it and z up. `load.weight_on(step)` is the weight on top of `load.placements[step]`.

`load.unloading_order()` gives the boxes' ids, with a door or without: the lowest stop first, and within a stop, the reverse of the loading order.

Each of `plan.leftovers` has an `id` and a `reason`. The checks come in this order, and the reason is from the attempt that got furthest, in any container.

| Reason | Meaning |
|-|-|
| `:no_container` | You gave no containers |
| `:too_large` | It fits no empty container, in any orientation that it allows |
| `:wont_pass_door` | It fits some empty container, but none both holds it and lets it in, in one orientation that it allows |
| `:too_heavy` | Each container that holds it and lets it in would go over its weight limit |
| `:no_room` | No corner has room for it |
| `:unsupported` | A corner has room, but too little support |
| `:out_of_reach(id)` | That box would be in its way |
| `:would_block(id)` | It would sit on that box, which leaves earlier, or with a door, be in its way |
| `:would_crush(id)` | It would put that box over its load limit |

The search is greedy, and keeps the best of five strategies, or six if there's a door or most of the boxes are one size. So **a box may be left over even though a cleverer arrangement, or a place that isn't a corner, would hold it.** A box's weight, and all that it carries, goes to the boxes under it in proportion to the area that touches each. Toppling and sliding aren't modeled. Overhangs add up, so only a `min_support` of 100 makes sure that a stack balances.

## Taking boxes off a load
`load.without(ids)` gives a new load without those boxes. Every other box keeps its id, position, orientation and turn. The weights, volume, contacts and unloading order are those of the boxes that stay, and steps count from 0 again. The original load and its plan don't change, and the freed room isn't offered to leftovers.

```stet
import local/stacking { Box, Container, pack }

fn main() {
  carton = Box { length: 60, width: 40, height: 30, weight: 5 }
  crate = Container { length: 60, width: 40, height: 90 }
  tower = pack([carton, carton, carton], [crate]).loads[0]

  requests: List<List<Int>> = [[2], [1], [1, 2], [7]]
  for cancelled in requests {
    rest = tower.without(cancelled) catch refusal {
      Console.print("Can't take off {cancelled}: {refusal}")
      continue
    }

    Console.print("Without {cancelled}, it weighs {rest.weight}")
  }
}
```
```text
Without [2], it weighs 10
Can't take off [1]: box 2 would have too little of its base supported
Without [1, 2], it weighs 5
Can't take off [7]: box 7 isn't in this load
```

Ids may be in any order, and may repeat. An empty list gives the same load, and taking off every box gives an empty one. More boxes can be taken off the new load later.

A request that can't be met fails whole, with a `Refusal`. Only the load that would be left is judged, so a box may come off together with those that it holds up. The checks come in this order.

| Refusal | Meaning |
|-|-|
| `:not_in_load(id)` | This is the first id in your list that isn't in the load |
| `:unsupported(id)` | That box would stay, with less than the plan's `min_support` |
| `:crushed(id)` | That box would stay, and weight that others had borne would put it over its load limit |

Packing rounds each share of weight up a little, and `without` only rounds each box's total. So in a tall stack, `weight_on` may come out slightly lower even for a box whose load hasn't changed.

## What's proved
`pack` and `without` always return, and never panic, for any input that their types allow. That leaves out running out of memory, and says nothing about how long it takes.

For every plan:
- Each box is inside its container, in an orientation that it allows, and no two intersect.
- Each rests on the floor, or on at least the required share of its base.
- No box carries more than its limit, with weight passed down as above. No container does either.
- Each box is loaded after everything beneath it, and never sits on one that leaves earlier.
- In a container with a door, each box passes the door, and none is in the way of one that's loaded after it or leaves earlier.
- `unloading_order()` has each of the load's boxes once, in the order given above. With a door, nothing that's still inside is in a box's way when its turn comes. **Without a door, a box may still be under another's overhang when its turn comes.**
- Each box is placed once or left over once, and no container is used twice or listed with nothing in it.
- No box is left over while a container that holds it, lets it in and allows its weight stays empty.
- A leftover's reason is `:no_container`, `:too_large`, `:wont_pass_door` or `:too_heavy` exactly when the table above says so, going by the finished loads.
- A leftover only gets one of the other five reasons if a container that's in use is large enough for it, lets it in and has the weight to spare. Any box that the reason names is in such a container, and the box that `:would_block` names leaves earlier. That the leftover really couldn't be placed is only tested.
- `volume()` and `weight` are the totals for the load's boxes, and `rests_on` has exactly the boxes that each one sits on, with the right areas.
- `weight_on` is never more than half a unit too low. It's at most the box's limit, and at most the weight of the boxes loaded after it.

When boxes are taken off a load:
- Exactly the boxes that were named come off. The others keep their ids, positions, orientations and order, in the same container and with the same `min_support`. An empty list gives the same load.
- The new load may be empty. It keeps every other rule above that's about a single load, so its weight, volume, contacts and unloading order are those of the boxes that stay.
- Once a box has come off, `weight_on` is right to the nearest unit, give or take a millionth of a unit.
- If any id isn't in the load, the refusal names the first. Otherwise a request is only refused if the box that it names would stay, and really would have too little support or carry more than its limit.

None of these rules says that a stack won't topple or slide.

The proofs assume that Stet's standard library and its package `big` work as they say.

## What's only tested
The proofs would allow a search that put just one box in each container. So these are tested:
- **That a box is only refused when no corner will take it,** which of the last five reasons it gets, and that a box that's named really would be in the way, blocked or crushed. tests/reasons.tests works out the corners of each finished load, and tries every waiting box at all of them, and nearer the door where others stick out.
- **How full a container gets.** The tests fail if any percentage in the tables below falls by more than about a tenth of a point. checks/fullness.tests has the small loads, and checks/fullness.stet has the large ones, which `stet test --scripts` runs. The large ones with a door are left to slow/door_loads.sh, which is run by hand.
- **That a cargo of boxes that are equal but for their stops is all placed if it fits a container in plain rows,** with a door or without, and in whatever order it's listed. The rows have one orientation, which passes any door. They're only as high as the load limit allows, and within the container's weight limit.
- **That the best strategy's plan is the one returned,** when boxes get first claim, the order in which boxes are offered, and that leftovers are listed in the order of their ids.
- **That `weight_on` isn't too high in a load from `pack`,** beyond the bounds above.
- **Which box a refusal names** when several would fall or be crushed, and that too little support is reported first.

tests/audit.tests also checks the proved rules on generated plans and removals, cell by cell, with none of the package's own geometry. test/checks.sh checks how the time grows, and that flat boxes and weak cartons take no more than a few times as long as parcels. The times below aren't tested in seconds.

## What's checked as it runs
A number outside its range, an empty list of orientations, or a step that `weight_on`'s load doesn't have is a panic in the code that supplied it.

## Speed
bench/main.stet fills 20-foot containers with random cartons. These are its figures on one core.

| Cargo | Full, with support alone | Full, with limits, stops and this side up | Time |
|-|-|-|-|
| 150 boxes of 20 kinds, one container | 83% | 78% | under 1 ms |
| 10,000 different boxes, as many containers as they need | 78% | 71% | 0.5 to 1.3 s |
| 10,000 different small parcels, one container | 76% | 53% | 2 to 8 s |

The same cargo is loaded here through a door of 2320 × 2100 mm.

| Cargo | Reach | Full, with support alone | Full, with limits, stops and this side up | Time |
|-|-|-|-|-|
| 150 boxes of 20 kinds | 1 m | 74% | 67% | about 1 ms |
| | 0 | 74% | 66% | about 1 ms |
| 10,000 different boxes | 1 m | 65% | 55% | 4 s |
| | 0 | 63% | 52% | 5 s |
| 10,000 different small parcels | 1 m | 74% | 43% | 3 to 10 s |
| | 0 | 62% | 30% | 8 to 12 s |

bench/hard_cargo.stet has cargo that's harder to search, each in one 20-foot container.

| Cargo | Time |
|-|-|
| 10,000 books of different sizes | 1 s |
| 20,000 of them | 2 s |
| 10,000 panels of different sizes, 3 mm thick | 5 s |
| 15,000 equal cartons with a load limit, through a door with a reach | 2 s |
| 10,000 cartons of one size and different weights, with a load limit | 2 s |

**These are known to be slower.**
- Thin panels of different sizes, through a door with a reach. The 10,000 above take 16 s with a reach of 600 mm. If their sizes vary by the millimeter, and not by the centimeter, they take a minute and a half, or 16 s with no door.
- Cartons with a load limit that may go any side up, through a door with a reach. 15,000 equal ones take 10 s, and 10,000 of different weights for five stops take 15 s.
- Tens of thousands of boxes that overfill one container. 30,000 books take 13 s, and 60,000 equal cartons with a load limit take 26 s.

The time grows with about the square of the number of boxes that are offered to one container, or somewhat faster if most of them are refused. Then twice the boxes can take 5 to 8 times as long. Each container is offered every box that's still waiting, so it also grows with the boxes times the containers. Trying first claims doubles it.

`without` takes 0.2 to 0.7 s on a load of 10,000 boxes, however few come off. That also grows with about the square of the number of boxes.
