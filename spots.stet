// Finds where one box goes. The first open corner that takes it wins.
//
// Each check that's marked as a shortcut only skips an attempt that would fail, and whose reason
// would be no closer than one that the box has been given already.

part of filling

data Spot { orientation: Orientation, space: Space }

// The box has to fit the empty container, and pass its door.
fn Search.find_spot(edit self, box: Box) -> Spot fails Reason {
  proved require @corners.thinnest <= box.thinnest_side() and can_enter(box, @load.container)
  claim if succeeds { is_allowed(result, box, @load) }
  claim if fails reason { @load.is_to_blame(box, reason) }

  @corners.open_for_moving(box)
  thinnest = box.thinnest_side()
  extents = box.extents()
  var misses = Misses {}
  for at in 0..@corners.open.size {
    invariant if @load.placements.is_empty() { at == 0 } else { misses.are_fair(box, @load) }

    if @can_skip(@corners.open[at], thinnest, misses) { continue }
    if @best_spot_at(at, box, extents, edit misses) is some(spot) { return spot }
  }

  fail misses.closest
}

// What has come of the attempts to place one box.
type Misses {
  // The reason from the attempt that got furthest.
  closest: Reason = :no_room,
  // The y, z and orientation of each attempt nearer the door, in a crowded load.
  moves: Set<(Position, Position, Orientation)> = Set(),
}

fn Misses.note(edit self, reason: Reason) { @closest = closer(@closest, reason) }

// No reason is closer than crushing, so after that one refusal is as good as another.
fn Misses.have_crushed(self) -> Bool { @closest is :would_crush(_) }

// The reason is one that this load could give. An empty load refuses nothing, so it needs none.
spec fn Misses.are_fair(self, box: Box, load: Load) -> Bool {
  load.placements.is_empty() or load.is_to_blame(box, @closest)
}

// The box may lie this way and passes any door. In an empty load, it also fits at the first corner.
spec fn is_allowed(spot: Spot, box: Box, load: Load) -> Bool {
  box.orientations.has(spot.orientation)
    and passes_as(box, spot.orientation, load.container)
    and if load.placements.is_empty() {
      spot.space.x == 0 and spot.space.y == 0 and fits_as(box, spot.orientation, load.container)
    }
}

// For a strategy that turns boxes as the rows lie, finds the first corner that takes the box so.
fn Search.find_spot_in_rows(edit self, box: Box) -> Spot? {
  proved require @corners.thinnest <= box.thinnest_side()

  if @turning is not :as_rows_lie { return none }
  orientation = try box.best_for_rows(@load.container)
  @find_spot(Box { ..box, orientations: [orientation] }) catch _ { return none }
}

// Of the orientations that the open corner at this place in the sweep takes, there or nearer the
// door, chooses the first with the most capacity.
fn Search.best_spot_at(
  edit self,
  at: Size,
  box: Box,
  extents: Extents,
  edit misses: Misses,
) -> Spot? {
  proved require at < @corners.open.size and misses.are_fair(box, @load)
  proved require @corners.thinnest <= box.thinnest_side() and can_enter(box, @load.container)
  proved require extents == box.extents()
  claim @corners.open.size == old @corners.open.size and misses.are_fair(box, @load)
  claim if result is some(spot) {
    is_allowed(spot, box, @load)
  } else {
    not @load.placements.is_empty()
  }

  var best: Spot? = none, best_capacity: i128 = 0
  for tried, orientation in box.orientations {
    invariant misses.are_fair(box, @load)
    invariant if best is some(spot) {
      is_allowed(spot, box, @load)
    } else if @load.placements.is_empty() {
      every done in box.orientations[..tried] { not enters_as(box, done, @load.container) }
    }

    extent = extents[Int(orientation)]
    corner = @corners.open[at]
    if not corner.has_room(extent) or not @load.container.lets_in(extent) { continue }
    if best is not none and @capacity(corner, extent) <= best_capacity { continue }

    // Nearly every attempt is refused, so it's quicker to make the Spot only afterward.
    at_corner = corner.space_for(extent)
    space = @try_at_corner(at, box, at_corner, edit misses)
      else @try_nearer_door(box, orientation, at_corner, edit misses)
      else continue
    best = Spot { orientation, space }
    best_capacity = @capacity(@corners.open[at], extent)
  }

  best
}

// How well an orientation suits the corner: roughly how many boxes of this extent would fit in a
// grid.
fn Search.capacity(self, corner: Corner, extent: Extent) -> i128 {
  room: (Position, Position, Position) = match @turning {
    :for_corner | :as_rows_lie => (corner.length, corner.width, corner.height)
    :for_container => (@load.container.length, @load.container.width, @load.container.height)
  }

  i128(room.0 / extent.length) * (room.1 / extent.width) * (room.2 / extent.height)
}

fn Search.try_at_corner(
  edit self,
  at: Size,
  box: Box,
  space: Space,
  edit misses: Misses,
) -> Space? {
  proved require at < @corners.open.size

  // Most attempts end here, without a search for their contacts.
  if not @load.is_supported(space, @corners.open[at].footing) {
    misses.note(:unsupported)
    return none
  }

  // Shortcut: the box is over the cap that the corner remembers, or else over a new one.
  extent = space.extent()
  uses_caps = misses.have_crushed() and @is_crowded()
  if uses_caps and @corners.open[at].rules_out(extent, box.weight) { return none }
  rests_on = @corners.contacts(space)
  if uses_caps {
    cap = @weak_spots.cap(@load, space, rests_on)
    @corners.remember(at, extent, cap)
    if cap.rules_out(box.weight) { return none }
  }

  @try_space(box, space, rests_on, edit misses)
}

// Tries a box again just far enough nearer the door, if others stick out too far for it at a
// corner.
fn Search.try_nearer_door(
  edit self,
  box: Box,
  orientation: Orientation,
  from: Space,
  edit misses: Misses,
) -> Space? {
  frontage = try @corners.frontage

  // Shortcut: the box would be moved to the same place from each corner in a line.
  if @is_crowded() and not misses.moves.add((from.y, from.z, orientation)) { return none }

  // The refusal at the corner was at least as close as a lack of support or room would be. Support
  // is the quicker to check.
  space = try frontage.within_reach(from)
  rests_on = @corners.contacts(space)
  if not @load.is_supported(space, contact_area(rests_on)) or not frontage.has_room(space) {
    return none
  }

  // Shortcut: a cap is much quicker to check than access from the door.
  if misses.have_crushed() and @weak_spots.cap(@load, space, rests_on).rules_out(box.weight) {
    return none
  }

  @try_space(box, space, rests_on, edit misses)
}

// Checks the load's rules for a box in a space that has room for it.
fn Search.try_space(
  edit self,
  box: Box,
  space: Space,
  rests_on: [Contact],
  edit misses: Misses,
) -> Space? {
  proved require are_on(rests_on, @load.placements.size)

  {
    @load.check_footing(box, space, rests_on)
    @weak_spots.check_weight(@load, box, rests_on)
  } catch refusal {
    misses.note(refusal)
    return none
  }

  space
}

// Shortcuts past a whole corner, for a box with this thinnest side.
fn Search.can_skip(self, corner: Corner, thinnest: Length, misses: Misses) -> Bool {
  // A corner with nothing under it can do no more than turn :no_room into :unsupported, unless the
  // box may be moved on from there.
  if corner.footing == 0 and misses.closest is not :no_room and @corners.frontage is none {
    return true
  }

  if corner.narrowest_way() < thinnest { return true }

  // Behind a door most corners get shut in, and can do no more than give :out_of_reach.
  @load.container.door is not none
    and checks_passed(misses.closest) >= checks_passed(:out_of_reach(0))
    and @corners.is_shut_in(corner)
}

// With fewer boxes than this in the load, it's quicker to repeat an attempt than to remember it.
const many_boxes = 150

fn Search.is_crowded(self) -> Bool { @load.placements.size >= many_boxes }
