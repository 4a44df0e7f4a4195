# stacking

This Stet package works out whether boxes really fit in a van, a crate or a shipping container, and how to load them. It's for shipping, storage and moving programs. It makes sure that each box is supported, isn't crushed, has an allowed side up and doesn't sit on one that leaves earlier. You get each box's position, orders for loading and unloading, and a reason for each box that was left over.

Read [Limits](#limits) before you load anything real. In particular, the package doesn't check that a stack will balance.

## Packing a load
Add the package to your program with `stet add PATH/TO/THIS/FOLDER local/stacking`. Then describe your boxes and containers, and call `pack`.

```stet
import local/stacking { Box, Container, any_side_up, pack }

fn main() {
  eggs = Box { length: 60, width: 40, height: 30, weight: 5, max_load: 0 }
  books = Box { length: 60, width: 40, height: 30, weight: 25, orientations: any_side_up }
  crate = Container { length: 60, width: 40, height: 90, max_weight: 100 }

  plan = pack([eggs, eggs, books], [crate], min_support: 80)
  for load in plan.loads {
    for placed in load.placements {
      at = placed.space
      Console.print("Put box {placed.id} at ({at.x}, {at.y}, {at.z}), {placed.orientation}")
    }
  }

  for leftover in plan.leftovers {
    Console.print("Box {leftover.id} stays behind: {leftover.reason}")
  }
}
```
```text
Put box 2 at (0, 0, 0), upright
Put box 0 at (0, 0, 30), upright
Box 1 stays behind: it would crush box 0
```

The books go on the floor, with one box of eggs on top. The crate has room for the other, but eggs can't carry anything. demo/main.stet is a longer example, with a van that has a door, and two stops.

### What you give it
Sizes and weights are whole numbers, in any units. A box's or a container's id is its position in your list. The other inputs are optional.

| Input | Meaning | Default |
|-|-|-|
| `Box.max_load` | The most weight that can be on top of it | 10^12 |
| `Box.orientations` | `this_side_up`, `any_side_up`, or your own list of `:upright`, `:on_side` and `:on_end` and their `_turned` forms | `this_side_up` |
| `Box.stop` | Where it's unloaded. Lower numbers leave earlier | 1 |
| `Container.max_weight` | The most that its boxes can weigh | 10^12 |
| `Container.door` | A `Door { width, height }` in the end opposite the back wall. It may be larger than that end | None, so it's loaded from above |
| `Door.reach` | How far a loader can pass a box in over others, 0 or more | No limit |
| `min_support` | The percentage of a box's base that has to rest on other boxes, from 1 to 100 | 75 |

Containers are filled in the order that you list them, and each is used once. A job may mix containers with and without doors.

### Doors
A container is loaded from above unless you give it a door, as in `door: Door { width: 1500, height: 1700, reach: 600 }`. A box passes the door if, as it's placed, it's no wider and no taller than the door.

In a container with a door, no box is in the way of one that's loaded after it, or that leaves at an earlier stop. Box B is in box A's way if they overlap across the container's width, and any of these is true. Touching isn't overlapping.
- B is above: they overlap along the length and B is higher, with or without a gap.
- B is in front: they overlap in height and B is nearer the door.
- B sticks out: its face toward the door is nearer the door than A's, by more than the reach.

### What you get
`plan.loads` has a `Load` for each container that was used, with its `container_id`, `weight`, `volume()` and `placements`.

The placements are in loading order, and a position in that list is called a step. Each placement has the box's `id`, its `orientation`, the `space` that it fills and the contacts that it `rests_on`. In a space, x runs from the back wall along the container's length, y runs across it and z runs up. A contact gives the lower box's `step`, and not its id.

`load.weight_on(step)` is the weight on top of that box. A box's weight, and all that it carries, goes to the boxes under it in proportion to the area that touches each.

`load.unloading_order()` gives the boxes' ids, with the lowest stop first. Within a stop, it's the reverse of the loading order.

Each of `plan.leftovers` has an `id` and a `reason`, which is true of the finished plan. The checks come in this order, and the reason is from the attempt that got furthest, in any container.

| Reason | Meaning |
|-|-|
| `:no_container` | You gave no containers |
| `:too_large` | It fits no empty container, in any orientation that it allows |
| `:wont_pass_door` | It fits some empty container, but none both holds it and lets it in, in one orientation that it allows |
| `:too_heavy` | Each container that holds it and lets it in would go over its weight limit |
| `:no_room` | No corner has room for it |
| `:unsupported` | A corner has room, but too little support |
| `:out_of_reach(id)` | That box would be in its way |
| `:would_block(id)` | It would sit on that box, which leaves earlier, or with a door, be in its way |
| `:would_crush(id)` | It would put that box over its load limit |

### How it chooses a plan
The search takes the boxes one at a time, and tries each at the corners that the walls and the earlier boxes make. Where others stick out too far for a box that has room at a corner, it's also tried just far enough nearer the door.

It does that with five strategies, or six if there's a door or most of the boxes are one size, and keeps the best plan. A plan is better if it places more volume, or the same volume in fewer containers.

A container could take a box if, when it's empty, it holds the box, lets it in and allows its weight. If the best plan leaves a box over while a container stays empty, the search runs again, and gives each box first claim on the last container that could take it. The new plan is kept if it's better.

## Taking boxes off a load
`load.without(ids)` gives a new load without those boxes. Every other box keeps its id, position, orientation and turn. The weights, volume, contacts and unloading order are those of the boxes that stay, and steps count from 0 again. The original load and its plan don't change.

```stet
import local/stacking { Box, Container, pack }

fn main() {
  carton = Box { length: 60, width: 40, height: 30, weight: 5 }
  crate = Container { length: 60, width: 40, height: 90 }
  tower = pack([carton, carton, carton], [crate]).loads[0]

  requests: List<List<Int>> = [[2], [1], [1, 2], [7]]
  for cancelled in requests {
    rest = tower.without(cancelled) catch refusal {
      Console.print("Can't take off {cancelled}: {refusal}")
      continue
    }

    Console.print("Without {cancelled}, it weighs {rest.weight}")
  }
}
```
```text
Without [2], it weighs 10
Can't take off [1]: box 2 would have too little of its base supported
Without [1, 2], it weighs 5
Can't take off [7]: box 7 isn't in this load
```

Ids may be in any order, and may repeat. An empty list gives the same load, and taking off every box gives an empty one. More boxes can be taken off the new load later.

A request that can't be met fails whole, with a `Refusal`. Only the load that would be left is judged, so a box may come off together with those that it holds up. The checks come in this order.

| Refusal | Meaning |
|-|-|
| `:not_in_load(id)` | This is the first id in your list that isn't in the load |
| `:unsupported(id)` | That box would stay, with less than the plan's `min_support` |
| `:crushed(id)` | That box would stay, and weight that others had borne would put it over its load limit |

## Limits
**Some things about a real load aren't modeled.**
- A stack may topple or slide, whether it comes from `pack` or from `without`. Overhangs add up, so only a `min_support` of 100 makes sure that it balances.
- The door's place in the wall isn't modeled, and nor is turning a box once it's inside.
- Without a door, a box may still be under another's overhang when its turn comes to be unloaded.

**The plan isn't always the best one.**
- The search is greedy, so a box may be left over even though a cleverer arrangement, or a place that isn't a corner, would hold it.
- With a door, even a nearly empty van may refuse boxes that would fit in a line on its floor.
- First claims won't always find the best split between containers. They aren't tried if every container is in use, and they don't ask whether a later container will still have room. So if two vans each hold one beam, cartons may fill the first and leave a beam over. It often helps to list last the containers that take the most kinds of box.
- Between equally good plans, the one returned may mix the stops more than another would.
- The room that `without` frees isn't offered to leftovers.

**Numbers have ranges, and weights are rounded.**
- Lengths go from 1 to 10^9, and weights from 0 to 10^12. A number outside its range is a panic in your code, so check outside input with `Length.of(n)`, `Weight.of(n)`, `Reach.of(n)` or `Percent.of(n)`. An empty list of orientations is a panic too, and so is asking `weight_on` for a step that the load doesn't have.
- Packing rounds each share of weight up a little, and `without` only rounds each box's total. So in a tall stack, `weight_on` may come out slightly lower after `without`, even for a box whose load hasn't changed.

**Large jobs take seconds, and some take longer.** These times are for one core.
- The time grows with about the square of the number of boxes that are offered to one container. If most of them are refused, twice the boxes can take 5 to 8 times as long. Each container is offered every box that's still waiting, so the time also grows with the boxes times the containers. Trying first claims doubles it.
- Tens of thousands of boxes that overfill one container are slow. 30,000 books take 13 s, and 60,000 equal cartons with a load limit take 26 s.
- Thin panels of different sizes are slow through a door with a reach, where 10,000 take 16 s. If their sizes vary by the millimeter, and not by the centimeter, they take a minute and a half, or 16 s with no door.
- Cartons with a load limit that may go any side up are slow through such a door too. 15,000 equal ones take 10 s, and 10,000 of different weights for five stops take 15 s.
- `without` takes 0.2 to 0.7 s on a load of 10,000 boxes, however few come off. That also grows with about the square of the number of boxes.

## What's proved
These hold for every input that the types allow. The proofs assume that Stet's standard library and its package `big` work as they say.

**`pack` and `without` always return, and never panic.** That leaves out running out of memory, and says nothing about how long they take.

**Every load keeps the rules.** Each box is inside its container, in an orientation that it allows, and no two intersect. Each rests on the floor or on the required share of its base, is loaded after everything beneath it, and never sits on one that leaves earlier. No box carries more than its limit, and nor does a container. If there's a door, each box passes it, and nothing is in a box's way when its turn comes to be loaded or unloaded.

**A load reports the truth.** Its weight, volume, contacts and unloading order are right for its boxes. `weight_on` is never more than half a unit too low, and is never above the box's limit or the weight of the boxes loaded after it.

**No box is lost.** Each is placed once or left over once, and none is left over while a container that could take it stays empty. No container is used twice, or listed in a plan with nothing in it.

**The first four reasons are exact.** A leftover gets one of them just when the table says so. It only gets one of the other five if a container that's in use holds it, lets it in and has the weight to spare. Any box that the reason names is in such a container, and the one that `:would_block` names leaves earlier.

**`without` takes off just the boxes that you name.** The others keep their places and their order, and once a box has come off, `weight_on` is right to the nearest unit, give or take a millionth. If an id isn't in the load, the refusal names the first such id. Otherwise a request is only refused if the box that it names really would have too little support or carry more than its limit.

## What's only tested
The proofs would allow a search that put just one box in each container, so how well it packs is only tested. The tests check these things.
- A box is only refused when no corner will take it. It gets the right one of the last five reasons, and a box that's named really would be in the way, blocked or crushed.
- A cargo of boxes that are equal but for their stops is all placed if it fits a container in plain rows, with a door or without, and in whatever order it's listed. The rows have one orientation, which passes any door, and keep within the limits on load and weight.
- The best strategy's plan is the one returned, boxes are offered in the right order and get first claim when they should, and leftovers are listed in the order of their ids.
- In the generated loads from `pack`, `weight_on` isn't too high either.
- `without` reports too little support before crushing, and names the right box when several would fall or be crushed.
- No percentage in the table below falls by more than about a tenth of a point.
- The time grows no faster than it should, and flat boxes and weak cartons take no more than a few times as long as parcels. No test checks a time in seconds.

The tests also check the proved rules on generated plans and removals, cell by cell, with none of the package's own geometry. `stet test --scripts` runs them all, except for the large loads through a door, which slow/door_loads.sh checks by hand.

## How full and how fast
A container's worth of ordinary cartons takes about a millisecond, and 10,000 boxes take seconds.

bench/main.stet gave these figures on one core, for random cartons in containers of 5870 × 2330 × 2200 mm. The door is 2320 × 2100 mm.

| Cargo | Loaded | Full, with support alone | Full, with load limits, stops and this side up | Time |
|-|-|-|-|-|
| 150 boxes of 20 kinds, in one container | From above | 83% | 78% | under 1 ms |
| | By a door with a reach of 1 m | 74% | 67% | about 1 ms |
| | By a door with a reach of 0 | 74% | 66% | about 1 ms |
| 10,000 different boxes, in as many as they need | From above | 78% | 71% | 0.5 to 1.3 s |
| | By a door with a reach of 1 m | 65% | 55% | 4 s |
| | By a door with a reach of 0 | 63% | 52% | 5 s |
| 10,000 different small parcels, in one container | From above | 76% | 53% | 2 to 8 s |
| | By a door with a reach of 1 m | 74% | 43% | 3 to 10 s |
| | By a door with a reach of 0 | 62% | 30% | 8 to 12 s |

It also packs harder cargo in a 20-foot container of 5898 × 2352 × 2393 mm. There, 10,000 to 20,000 books, or 10,000 to 15,000 cartons of one size with a load limit, take 1 or 2 s. 10,000 thin panels take 5 s.
