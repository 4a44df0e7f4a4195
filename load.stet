// The boxes in one container. Load.add is the only way in, and it enforces every rule, so the
// search for good positions can't produce an unsafe load. Load.without is the only way out.

part crushing, removal, rules, proofs/conservation, proofs/gains, proofs/room, proofs/weighing

import big { Integer }
import ./cargo { Box, Container, Orientation, Percent, Weight, heaviest, longest }
import ./space { Area, Position, Space }

// Why a box wasn't placed. A box's id is its position in the list that the caller gave.
pub type Reason =
  | no_container
  // It's too large for the empty container, in every orientation that it allows.
  | too_large
  // It fits the empty container, but only in orientations that don't pass the door.
  | wont_pass_door
  // It would take the container over its max_weight.
  | too_heavy
  | no_room
  // There's room, but too little of its base would be supported.
  | unsupported
  // The box with this id would be in its way, as it's carried in from the door.
  | out_of_reach(Size)
  // It would sit on the box with this id, which leaves earlier, or be in its way to the door.
  | would_block(Size)
  // It would put the box with this id over its max_load.
  | would_crush(Size)

Reason is Shown {
  fn text(self) -> Text {
    match self {
      :no_container => "there are no containers"
      :too_large => "it's too large for any container"
      :wont_pass_door => "it won't pass the door"
      :too_heavy => "it would put the container over its weight limit"
      :no_room => "no corner has room for it"
      :unsupported => "too little of its base would be supported"
      :out_of_reach(id) => "box {id} would be in its way"
      :would_block(id) => "it would be in the way of box {id}, which leaves earlier"
      :would_crush(id) => "it would crush box {id}"
    }
  }
}

// Of two reasons, the one from the attempt that passed more checks, or else the first.
internal fn closer(first: Reason, second: Reason) -> Reason {
  if checks_passed(second) > checks_passed(first) { second } else { first }
}

internal table checks_passed(reason: Reason) -> Int {
  :no_container    => 0
  :too_large       => 1
  :wont_pass_door  => 2
  :too_heavy       => 3
  :no_room         => 4
  :unsupported     => 5
  :out_of_reach(_) => 6
  :would_block(_)  => 7
  :would_crush(_)  => 8
}

// Where a box touches one below it. The step is that box's position in the loading order.
pub data Contact { step: Size, area: Area }

pub data Placement {
  id: Size,
  box: Box,
  orientation: Orientation,
  space: Space,
  // This is empty for a box on the floor.
  rests_on: List<Contact>,
}

pub type Load {
  // The container's position in the list that the caller gave.
  pub readonly container_id: Size,
  pub readonly container: Container,
  pub readonly min_support: Percent,
  // These are in the order for loading.
  pub readonly placements: List<Placement>,
  pub readonly weight: Weight,
  // The grains of weight on top of each placement.
  carried: List<Int>,
}
  claim every placed in @placements {
    is_within(placed.space, @container)
      and is_oriented(placed.box, placed.orientation, placed.space)
      and passes_door(placed.space.width, placed.space.height, @container)
  }

  // No two boxes intersect, and each is loaded after everything beneath it.
  claim every step, placed in @placements {
    every earlier in 0..step {
      not intersect(placed.space, @placements[earlier].space)
        and not is_beneath(placed.space, @placements[earlier].space)
    }
  }

  // Each rests on the floor, or on enough of the boxes that were loaded before it.
  claim every step, placed in @placements {
    is_held_up(placed.space, @placements[..step], @min_support)
  }

  // None sits on one that leaves earlier.
  claim every upper in @placements {
    every lower in @placements {
      if sits_on(upper.space, lower.space) { upper.box.stop <= lower.box.stop }
    }
  }

  // With a door, none is in the way of one that's loaded after it, or that leaves earlier.
  claim every step, placed in @placements {
    every other_step, other in @placements {
      if other_step > step or other.box.stop < placed.box.stop {
        not is_in_the_way(placed.space, other.space, @container)
      }
    }
  }

  claim every step, placed in @placements {
    lists_contacts(placed.rests_on, placed.space, @placements[..step])
  }

  // No part of a box's base is counted twice as support.
  claim every placed in @placements {
    placed.rests_on.sum(contact => contact.area) <= placed.space.length * placed.space.width
  }

  // A box's recorded load covers all that comes down onto it, and is within its limit. It's never
  // more than the later boxes weigh.
  claim @carried.size == @placements.size and every step, placed in @placements {
    carries_at_most(@placements, step, @carried[step])
      and 0 <= @carried[step] <= placed.box.max_load * grains_per_unit
      and @carried[step] <= weight_after(@placements, step) * grains_per_unit
  }

  claim @weight == @placements.sum(placed => placed.box.weight) and @weight <= @container.max_weight

internal fn Load.empty(container_id: Size, container: Container, min_support: Percent) -> Load {
  Load { container_id, container, min_support, placements: [], weight: 0, carried: [] }
}

// Lowers a box from above until it meets the floor or another box, and leaves it there if the rules
// allow. Since nothing can get under an earlier box, the order of these calls is a loading order.
// With a door, the box also has to be able to get to that place from there.
internal fn Load.add(
  edit self,
  id: Size,
  box: Box,
  orientation: Orientation,
  x: Position,
  y: Position,
) -> Space fails Reason {
  proved require box.orientations.has(orientation) and passes_as(box, orientation, @container)
  claim @has_terms_of(old self)
  claim if succeeds {
    @placements.last() is some(placed)
      and @placements == old @placements + [placed]
      and placed.id == id
      and placed.box == box
      and placed.space == result
  } else {
    self == old self
  }

  // The first box is always taken, if it fits and is put in the first corner.
  claim if fails reason {
    if @weight + box.weight > @container.max_weight {
      reason is :too_heavy
    } else {
      @is_to_blame(box, reason)
        or (@placements.is_empty()
          and not (x == 0 and y == 0 and fits_as(box, orientation, @container)))
    }
  }

  if not @can_take_weight(box) { fail :too_heavy }
  extent = box.extent(orientation)
  z = landing_height(@placements, Space.at(x, y, 0, extent))
  space = Space.at(x, y, z, extent)
  if not space.is_inside(@container) { fail :no_room }
  rests_on = contacts(@placements, space)
  proof base_is_touched_once(space, @placements.map(placed => placed.space))
  @check_footing(box, space, rests_on)
  gains = @gains_from(box, rests_on)

  placed = Placement { id, box, orientation, space, rests_on }
  take_on(edit @carried, gains)
  proof new_box_is_borne(@placements, old @carried, @carried, gains, placed)
  @carried.push(0)
  @placements.push(placed)
  @weight += box.weight
  space
}

// The volume of all the boxes.
pub fn Load.volume(self) -> i128 {
  claim result
    == @placements.sum(placed => placed.space.length * placed.space.width * placed.space.height)
  claim 0 <= result <= @container.length * @container.width * @container.height

  proof container_is_filled_once(@container, @placements.map(placed => placed.space))
  prove every placed in @placements {
    placed.box.length * placed.box.width * placed.box.height
      == placed.space.length * placed.space.width * placed.space.height
  }

  var total: i128 = 0
  for placed in @placements { total += placed.box.volume() }
  total
}

// The boxes' ids in the order for unloading: the lowest stop first, and within a stop, the reverse
// of the order for loading.
pub fn Load.unloading_order(self) -> List<Size> {
  claim result == @unloading_steps().map(step => @placements[step].id)

  @unloading_steps().map(step => @placements[step].id)
}

fn Load.unloading_steps(self) -> List<Size> {
  claim every step: Size {
    result.count(it => it == step) == if step < @placements.size { 1 } else { 0 }
  }

  claim every step in result { step < @placements.size }
  claim every turn, step in result {
    every later in turn + 1..result.size { leaves_before(@placements, step, result[later]) }
  }

  // When a box's turn comes, nothing that's still inside is in its way.
  claim every turn, step in result {
    every later in turn + 1..result.size {
      not is_in_the_way(@placements[result[later]].space, @placements[step].space, @container)
    }
  }

  var steps: List<Size> = List.filled_by(@placements.size, step => step)
  steps.sort_by(step => (@placements[step].box.stop, -step))
  steps
}

internal fn Load.can_take_weight(self, box: Box) -> Bool {
  @weight + box.weight <= @container.max_weight
}

// Whether a box would be held up well enough, with this area of its base on other boxes.
internal fn Load.is_supported(self, space: Space, area: Int) -> Bool {
  space.z == 0 or i128(area) * 100 >= i128(space.base_area()) * @min_support
}

// Checks that the boxes at these contacts give a new one enough support, and don't leave before it,
// and that it has access from any door. It's inline because the search calls it for each attempt.
internal inline fn Load.check_footing(self, box: Box, space: Space, rests_on: [Contact])
    fails Reason {
  proved require are_on(rests_on, @placements.size)
  claim if succeeds {
    every contact in rests_on { box.stop <= @placements[contact.step].box.stop }
  }

  claim if succeeds { has_access(box, space, @placements, @container) }
  claim if succeeds and space.z > 0 {
    100 * rests_on.sum(contact => contact.area) >= @min_support * space.length * space.width
  }

  claim if fails reason {
    @is_to_blame(box, reason) or (@placements.is_empty() and space.z > 0)
  }

  if not @is_supported(space, contact_area(rests_on)) { fail :unsupported }
  @check_access(box, space)
  for contact in rests_on {
    below = @placements[contact.step]
    if below.box.stop < box.stop { fail :would_block(below.id) }
  }
}

// Checks that no box is in a new one's way, and that it's in the way of none that leaves earlier.
fn Load.check_access(self, box: Box, space: Space) fails Reason {
  claim if succeeds { has_access(box, space, @placements, @container) }
  claim if fails reason {
    any placed in @placements {
      (reason == :out_of_reach(placed.id) and is_in_the_way(placed.space, space, @container))
        or (reason == :would_block(placed.id)
          and placed.box.stop < box.stop
          and is_in_the_way(space, placed.space, @container))
    }
  }

  door = @container.door else return

  // The latest boxes are the likeliest to be in the way.
  for placed in reverse @placements {
    if placed.space.obstructs(space, door) { fail :out_of_reach(placed.id) }
  }

  for placed in reverse @placements {
    if placed.box.stop < box.stop and space.obstructs(placed.space, door) {
      fail :would_block(placed.id)
    }
  }
}

fn landing_height(placements: [Placement], column: Space) -> Position {
  proved require every placed in placements { placed.space.z + placed.space.height <= longest }
  claim every placed in placements {
    if overlap_from_above(placed.space, column) { placed.space.z + placed.space.height <= result }
  }

  var height = 0
  for placed in placements {
    if placed.space.shares_column(column) { height = max(height, placed.space.top()) }
  }

  height
}

fn contacts(placements: [Placement], space: Space) -> List<Contact> {
  claim lists_contacts(result, space, placements)
  claim result.sum(contact => contact.area)
    == placements.sum(below => touching_area(space, below.space))

  var found = List<Contact>()
  for step, placed in placements {
    area = space.area_on(placed.space)
    if area > 0 { found.push(Contact { step, area }) }
  }

  found
}

internal fn contact_area(rests_on: [Contact]) -> Area {
  proved require rests_on.sum(contact => contact.area) <= longest * longest

  rests_on.sum(contact => contact.area)
}
