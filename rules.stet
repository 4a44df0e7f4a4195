// The terms that Load's claims are written in. They follow the spec's words, and on purpose call
// none of the code that they judge.

part of load

// The length that two intervals have in common.
spec fn overlap(a_start: Int, a_size: Int, b_start: Int, b_size: Int) -> Int {
  max(min(a_start + a_size, b_start + b_size) - max(a_start, b_start), 0)
}

spec fn overlap_from_above(a: Space, b: Space) -> Bool {
  overlap(a.x, a.length, b.x, b.length) > 0 and overlap(a.y, a.width, b.y, b.width) > 0
}

spec fn intersect(a: Space, b: Space) -> Bool {
  overlap_from_above(a, b) and overlap(a.z, a.height, b.z, b.height) > 0
}

// It's beneath even if there's a gap between them.
spec fn is_beneath(lower: Space, upper: Space) -> Bool {
  overlap_from_above(lower, upper) and lower.z + lower.height <= upper.z
}

spec fn sits_on(upper: Space, lower: Space) -> Bool {
  overlap_from_above(upper, lower) and lower.z + lower.height == upper.z
}

internal spec fn touching_area(upper: Space, lower: Space) -> Int {
  if not sits_on(upper, lower) { return 0 }
  overlap(upper.x, upper.length, lower.x, lower.length)
    * overlap(upper.y, upper.width, lower.y, lower.width)
}

spec fn is_within(space: Space, container: Container) -> Bool {
  space.x + space.length <= container.length
    and space.y + space.width <= container.width
    and space.z + space.height <= container.height
}

// The box's sizes along x, y and z.
spec fn arranged(box: Box, orientation: Orientation) -> (Int, Int, Int) {
  (along, across, up) = match orientation {
    :upright | :upright_turned => (box.length, box.width, box.height)
    :on_side | :on_side_turned => (box.length, box.height, box.width)
    :on_end | :on_end_turned => (box.height, box.width, box.length)
  }

  is_turned = orientation is :upright_turned | :on_side_turned | :on_end_turned
  if is_turned { (across, along, up) } else { (along, across, up) }
}

// The space has the box's own sizes, arranged in one of the ways that the box allows.
spec fn is_oriented(box: Box, orientation: Orientation, space: Space) -> Bool {
  (length, width, height) = arranged(box, orientation)
  box.orientations.has(orientation)
    and space.length == length
    and space.width == width
    and space.height == height
}

internal spec fn fits_as(box: Box, orientation: Orientation, container: Container) -> Bool {
  (length, width, height) = arranged(box, orientation)
  length <= container.length and width <= container.width and height <= container.height
}

internal spec fn is_small_enough(box: Box, container: Container) -> Bool {
  any orientation in box.orientations { fits_as(box, orientation, container) }
}

spec fn passes_door(width: Int, height: Int, container: Container) -> Bool {
  if container.door is some(door) { width <= door.width and height <= door.height } else { true }
}

internal spec fn passes_as(box: Box, orientation: Orientation, container: Container) -> Bool {
  (_, width, height) = arranged(box, orientation)
  passes_door(width, height, container)
}

internal spec fn enters_as(box: Box, orientation: Orientation, container: Container) -> Bool {
  fits_as(box, orientation, container) and passes_as(box, orientation, container)
}

// The empty container both holds the box and lets it in, in one orientation.
internal spec fn can_enter(box: Box, container: Container) -> Bool {
  any orientation in box.orientations { enters_as(box, orientation, container) }
}

// Whether b is in a's way. Nothing is in a container with no door.
spec fn is_in_the_way(b: Space, a: Space, container: Container) -> Bool {
  door = container.door else return false
  overlap(a.y, a.width, b.y, b.width) > 0
    and ((overlap(a.x, a.length, b.x, b.length) > 0 and b.z > a.z)
      or (overlap(a.z, a.height, b.z, b.height) > 0 and b.x > a.x)
      or (door.reach is some(reach) and b.x + b.length > a.x + a.length + reach))
}

// No earlier box is in this one's way, and it's in the way of none that leaves before it.
spec fn has_access(box: Box, space: Space, earlier: [Placement], container: Container) -> Bool {
  every placed in earlier {
    not is_in_the_way(placed.space, space, container)
      and if placed.box.stop < box.stop { not is_in_the_way(space, placed.space, container) }
  }
}

// The box at the first step has the lower stop, or has the same stop and was loaded later.
spec fn leaves_before(placements: [Placement], first: Size, second: Size) -> Bool {
  a = placements.get(first) else return false
  b = placements.get(second) else return false
  a.box.stop < b.box.stop or (a.box.stop == b.box.stop and first > second)
}

spec fn is_held_up(space: Space, earlier: [Placement], percent: Int) -> Bool {
  space.z == 0
    or 100 * earlier.sum(below => touching_area(space, below.space))
      >= percent * space.length * space.width
}

// The contacts name each earlier box that the space sits on, once, with the area that they share.
spec fn lists_contacts(rests_on: [Contact], space: Space, earlier: [Placement]) -> Bool {
  (every contact in rests_on {
    contact.step < earlier.size
      and contact.area > 0
      and contact.area == touching_area(space, earlier[contact.step].space)
  })
    and (every i in 0..rests_on.size {
      every j in 0..i { rests_on[j].step < rests_on[i].step }
    })
    and every step, below in earlier {
      if sits_on(space, below.space) {
        any contact in rests_on { contact.step == step }
      }
    }
}

// A contact's part of some weight, by its share of the whole area of contact.
spec fn portion(amount: Int, area: Int, whole: Int) -> Int {
  if whole > 0 { (amount * area).floor_div(whole) } else { 0 }
}

// How much of the weight that's put on these contacts goes straight to the box at this step.
spec fn handed(rests_on: [Contact], amount: Int, step: Int) -> Int {
  whole = rests_on.sum(contact => contact.area)
  rests_on.sum(contact => if contact.step == step {
    portion(amount, contact.area, whole)
  } else {
    0
  })
}

// How much of it that box has got, once the boxes from some later step on have handed on theirs.
spec fn got(
  placements: [Placement],
  rests_on: [Contact],
  amount: Int,
  step: Int,
  from: Int,
) -> Int {
  decreases placements.size - from

  giver = placements.get(from) else return handed(rests_on, amount, step)
  got(placements, rests_on, amount, step, from + 1)
    + handed(giver.rests_on, got(placements, rests_on, amount, from, from + 1), step)
}

spec fn arriving(placements: [Placement], rests_on: [Contact], amount: Int, step: Int) -> Int {
  if step < placements.size { got(placements, rests_on, amount, step, step + 1) } else { 0 }
}

// The weight on top of the box at this step, with each unit cut into this many pieces. Only whole
// pieces are handed down, so this nears the exact weight as they get finer, and a limit that holds
// however fine they are holds for the exact weight.
spec fn received(placements: [Placement], step: Int, pieces: Int) -> Int {
  range_list(0, placements.size).sum(above => {
    placed = placements[above]
    arriving(placements[..above], placed.rests_on, placed.box.weight * pieces, step)
  })
}

// The exact weight on the box at this step is at most this many grains.
spec fn carries_at_most(placements: [Placement], step: Int, grains: Int) -> Bool {
  every places: Size {
    received(placements, step, grains_per_unit * 10.power(places)) <= grains * 10.power(places)
  }
}

// How many pieces of weight the boxes from some later step on hand to the box at this step. Each
// hands down its own and all that it has got, but only in whole pieces, so this is never too high.
spec fn come_down(placements: [Placement], pieces: Int, step: Int, from: Int) -> Int {
  decreases placements.size - from

  giver = placements.get(from) else return 0
  amount = come_down(placements, pieces, from, from + 1) + giver.box.weight * pieces
  come_down(placements, pieces, step, from + 1) + handed(giver.rests_on, amount, step)
}

// A way to cut a unit of weight. In a record, the number isn't limited to 64 bits.
spec data Cut { pieces: Int }

spec fn exceeds(placements: [Placement], step: Int, grains: Int, cut: Cut) -> Bool {
  cut.pieces > 0
    and come_down(placements, cut.pieces, step, step + 1) * grains_per_unit > grains * cut.pieces
}

// The exact weight on the box at this step is more than this many grains.
spec fn carries_more_than(placements: [Placement], step: Int, grains: Int) -> Bool {
  any cut: Cut { exceeds(placements, step, grains, cut) }
}

// The weight of all the boxes that are loaded after this step.
spec fn weight_after(placements: [Placement], step: Int) -> Int {
  range_list(step + 1, placements.size).sum(later => placements.get(later)?.box.weight else 0)
}

// The reason blames the boxes in this load, and any box that it names could be to blame.
internal spec fn Load.is_to_blame(self, box: Box, reason: Reason) -> Bool {
  match reason {
    :no_container | :too_large | :wont_pass_door | :too_heavy => false
    :no_room | :unsupported => not @placements.is_empty()
    :out_of_reach(id) => @container.door is not none
      and any placed in @placements { placed.id == id }
    :would_block(id) => any placed in @placements { placed.id == id and placed.box.stop < box.stop }
    :would_crush(id) => box.weight > 0 and any step, placed in @placements {
      placed.id == id and weight_after(@placements, step) + box.weight > placed.box.max_load
    }
  }
}

// The reason is a fair one for keeping the box out of this load. An empty load has none for a box
// that can get in and is light enough.
internal spec fn Load.explains(self, box: Box, reason: Reason) -> Bool {
  if not is_small_enough(box, @container) { return reason is :too_large }
  if not can_enter(box, @container) { return reason is :wont_pass_door }
  if @weight + box.weight > @container.max_weight { return reason is :too_heavy }
  @is_to_blame(box, reason)
}

internal spec fn Load.has_terms_of(self, other: Load) -> Bool {
  @container_id == other.container_id
    and @container == other.container
    and @min_support == other.min_support
}

// Each placement describes the caller's box that has its id.
internal spec fn Load.draws_from(self, boxes: [Box]) -> Bool {
  every placed in @placements { placed.id < boxes.size and placed.box == boxes[placed.id] }
}

internal spec fn Load.times_placed(self, id: Int) -> Int {
  @placements.count(placed => placed.id == id)
}

spec fn Load.has_box(self, id: Int) -> Bool {
  any placed in @placements { placed.id == id }
}

// These are the same boxes in the same order, each in the same place and the same way up.
spec fn are_unmoved(placements: [Placement], before: [Placement]) -> Bool {
  placements.size == before.size and every step, placed in placements {
    placed.id == before[step].id
      and placed.box == before[step].box
      and placed.orientation == before[step].orientation
      and placed.space == before[step].space
  }
}

// weight_on is less than half a unit and a grain above the exact weight on each box.
spec fn Load.overstates_no_weight(self) -> Bool {
  every step in 0..@placements.size {
    least = @weight_on(step) * grains_per_unit - grains_per_unit / 2 - 1
    carries_more_than(@placements, step, least)
  }
}

spec fn is_crushed(placements: [Placement], id: Int) -> Bool {
  any step, placed in placements {
    placed.id == id and carries_more_than(placements, step, placed.box.max_load * grains_per_unit)
  }
}

// The box that's named really would break that rule, in a load of just these boxes.
spec fn is_fair_refusal(refusal: Refusal, staying: [Placement], min_support: Int) -> Bool {
  match refusal {
    :not_in_load(_) => false
    :unsupported(id) => any step, placed in staying {
      placed.id == id and not is_held_up(placed.space, staying[..step], min_support)
    }
    :crushed(id) => any left: List<Placement> {
      are_unmoved(left, staying) and stand_firm(left, min_support) and is_crushed(left, id)
    }
  }
}

// Each box is held up by the earlier ones, and its contacts on them are right.
spec fn stand_firm(placements: [Placement], min_support: Int) -> Bool {
  every step, placed in placements {
    is_held_up(placed.space, placements[..step], min_support)
      and lists_contacts(placed.rests_on, placed.space, placements[..step])
      and placed.rests_on.sum(contact => contact.area) <= placed.space.length * placed.space.width
  }
}
