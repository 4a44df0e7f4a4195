# Notes

## Open questions about the spec
- **Must a box be reachable from a door?** The spec only speaks of what is beneath a box, so only that is a rule. Every box can be lowered into place from above, but one may stand behind a box that leaves later, and in a full load with several stops some nearly always do. A rule against that would fit fewer boxes.
- **How is weight divided among several supporters?** The spec doesn't say. It's divided in proportion to the area that touches each. Leverage isn't modeled.
- **Must a stack balance?** The spec only asks for a share of support for each box. Overhangs add up, so a stack may topple even at 75%: boxes of equal weight and lengths 30, 40, 53, 70, 93 and 124 can be stacked in that order, with their weight centered outside the first. A `min_support` of 100 prevents that. The alternative is a rule about centers of gravity.
- **Does "beneath" need contact?** For the loading order it doesn't: nothing is slid under an overhang. For "sits on" it does: a box may hang over one that leaves earlier if there's a gap between them. Most full loads with several stops have such a box, and the one under it can't be lifted straight out. The alternative is to refuse that too.
- **Should a box be tried at more places than the corners below?** In about a quarter of full loads of mixed cartons, some leftover would fit in line with the sides of boxes that it doesn't touch. Trying those places would be slower.

## Rules that must always hold
1. Every box is inside its container, in an orientation that it allows, and no two boxes intersect.
2. Every box rests on the floor, or has the required share of its base on the tops of other boxes.
3. No box carries more than its limit, counting all the weight that comes down the stack, and nor does a container.
4. A box is loaded after everything beneath it.
5. A box never sits on one that must leave earlier.
6. No box is lost or packed twice: each is either placed or left over with a reason.
7. No box is left over while a container that could take it stays empty.
8. `pack` returns a plan for any input that its types allow.

## Other rules
- The same input always gives the same plan. Boxes that tie are offered in the caller's order.
- The best plan is the one that places the most volume, and then the one with the fewest containers.
- Later stops are offered first, so they tend to be at the back or the bottom. Stops are mixed only if that gives a better plan.
- A cargo of equal boxes is all placed if it fits a container in plain rows, in one orientation, and no limit on weight gets in the way.
- A box's load limit is the same whichever side is up, and doesn't count its own weight.
- A share of weight is rounded up to 1/3,628,800 of a unit, but never to more than the whole weight. So a box that bears the whole of each box above it, as a pallet does, can be loaded exactly to its limit. One that bears part of a box's weight may be refused a box that would bring it exactly there.
- A leftover's reason is true of the finished plan, and not just of the moment when it was first refused.
- Boxes are only tried at corners. The first is at (0, 0, 0). Each box makes one on its top, and moves each corner that it covers out to its two far sides. A point isn't a corner if it has less room along some axis than the shortest side of the boxes that were waiting for that container. A corner with nothing under it still counts, since a later box may give it support.
- A box has to allow at least one orientation.
