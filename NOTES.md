# Notes

## Open questions about the spec
None.

## Rules that must always hold
README.md says what it means for a box to be in another's way, and for a container to be able to take a box.

1. Every box is inside its container, in an orientation that it allows, and no two boxes intersect. As it's placed, it's no wider and no taller than any door.
2. Every box rests on the floor, or has the required share of its base on the tops of other boxes.
3. No box carries more than its limit, counting all the weight that comes down the stack, and nor does a container.
4. A box is loaded after everything beneath it, so nothing is slid under an overhang. It never sits on one that must leave earlier.
5. In a container with a door, no box is in the way of one that's loaded after it, or that leaves at an earlier stop.
6. `pack` returns a plan for any input that its types allow, and each box in it is either placed once or left over with a reason.
7. No box is left over while a container that could take it stays empty.
8. A cargo of boxes that are equal but for their stops is all placed if it fits a container in plain rows, in one orientation that passes any door, no higher than their load limit allows and within the container's weight limit. That holds with a door or without, whatever the reach, and in whatever order they're listed.
9. When boxes are taken off a load, exactly those that were named come off, and no other box moves or changes its turn. The new load keeps rules 1 to 5, and all that it reports is true of the boxes that are still in it. A request that would break one of those rules is refused whole.

## Other rules
- The same input always gives the same plan. Boxes that tie are offered in the caller's order.
- Of equally good plans, the one from the earliest strategy is returned. The first two strategies offer later stops first, so those tend to be at the back or the bottom. The next three ignore stops, and the sixth goes by stop again. So a plan that ignores stops has to beat the first two, but it wins a tie with the sixth.
- The boxes with first claim on a container go round until no more fit, before any other is offered, whatever their stops.
- Boxes are tried at corners. The first is at (0, 0, 0). Each box makes one on its top, and moves each corner that it covers out to its two far sides. A box that was moved toward the door, to where there's no corner, counts as covering those in line behind it, though they also stay. A point isn't a corner if it has less room along some axis than the shortest side of the boxes that were waiting for that container. A corner with nothing under it still counts, since a later box may give it support.
- A box's load limit is the same whichever side is up, and doesn't count its own weight.
- In packing, a share of weight is rounded up to 1/3,628,800 of a unit, but never to more than the whole weight. So a box that bears the whole of each box above it, as a pallet does, can be loaded exactly to its limit, while one that bears part of a box's weight may be refused a box that would bring it exactly there. When boxes are taken off, shares aren't rounded, so any box may end up exactly at its limit.
- If taking boxes off would leave several with too little support, the refusal names the first to be loaded. If it would crush several, it names the last.
