# Notes

## Open questions about the spec
None.

## Rules that must always hold
1. Every box is inside its container, in an orientation that it allows, and no two boxes intersect.
2. Every box rests on the floor, or has the required share of its base on the tops of other boxes.
3. No box carries more than its limit, counting all the weight that comes down the stack, and nor does a container.
4. A box is loaded after everything beneath it.
5. A box never sits on one that must leave earlier.
6. No box is lost or packed twice: each is either placed or left over with a reason.
7. No box is left over while a container that could take it stays empty. One that won't let the box in couldn't take it.
8. `pack` returns a plan for any input that its types allow.
9. In a container with a door, every box is no wider and no taller than the door, as it's placed.
10. In a container with a door, no box is in the way of one that's loaded after it, or that leaves at an earlier stop. So nothing is in a box's way when its turn comes to be loaded or unloaded.
11. When boxes are taken off a load, exactly those that were named come off. No other box moves or changes its turn.
12. Everything that the new load reports is true of the boxes that are still in it, and it keeps rules 1 to 5, 9 and 10. A request that would break one is refused whole.
13. A cargo of boxes that are equal but for their stops is all placed if it fits a container in plain rows, in one orientation that passes any door, no higher than their load limit allows and within the container's weight limit. That holds with a door or without, whatever the reach, and in whatever order they're listed.

Box B is in box A's way if they overlap across the container's width, and B is above A (with or without a gap), is in front of it (they overlap in height, and B is nearer the door), or sticks out (its face toward the door is nearer the door than A's, by more than the reach). Touching isn't overlapping.

## Other rules
- The same input always gives the same plan. Boxes that tie are offered in the caller's order.
- The best plan is the one that places the most volume, and then the one with the fewest containers.
- Where the best plan leaves a box over while a container stays empty, each strategy is tried again with first claims, and the better plan is kept. A box has first claim on the last container that could take it. The boxes with first claim on a container go round until no more fit, before any other is offered, whatever their stops.
- Otherwise later stops are offered first, so they tend to be at the back or the bottom. Stops are mixed only if that gives a better plan.
- Boxes are unloaded lowest stop first, and within a stop, in the reverse of the loading order.
- Nothing is slid under an overhang. Without a door, a box may hang over one that leaves earlier if there's a gap between them.
- A box's load limit is the same whichever side is up, and doesn't count its own weight.
- In packing, a share of weight is rounded up to 1/3,628,800 of a unit, but never to more than the whole weight. So a box that bears the whole of each box above it, as a pallet does, can be loaded exactly to its limit. One that bears part of a box's weight may be refused a box that would bring it exactly there.
- A leftover's reason is true of the finished plan, and not just of the moment when it was first refused.
- "Won't pass the door" comes between too large and too heavy: the box fits some empty container, but none both holds it and lets it in, in one orientation. "Out of reach" comes between unsupported and would block, and names a box that would be in the leftover's way. With a door, "would block" names a box that leaves earlier, and that the leftover would be in the way of.
- "Would block" has the same words with a door or without.
- Boxes are tried at corners. The first is at (0, 0, 0). Each box makes one on its top, and moves each corner that it covers out to its two far sides. A point isn't a corner if it has less room along some axis than the shortest side of the boxes that were waiting for that container. A corner with nothing under it still counts, since a later box may give it support.
- Where others stick out too far for a box that has room at a corner, it's also tried just far enough nearer the door, at the same height. If it's placed where there's no corner, it adds the corners that it would have by covering those in line behind it. No other places are tried.
- A box has to allow at least one orientation.
- Taking boxes off is refused for three reasons only, in this order: an id isn't in the load, a box that stays would have too little support, or one would carry more than its limit. Only the load that's left is judged, so a box may come off together with those that it holds up.
- A refusal names the first such id in the list, or else the first box to be loaded that would lack support, or else the last to be loaded that would be crushed.
- When boxes are taken off, shares of weight aren't rounded, so any box may end up exactly at its limit.
