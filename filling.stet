// The search that fills one container.

import ./cargo { Box, Extent, Orientation }
import ./corners { Corner, Corners }
import ./load {
  Contact, Load, Reason, are_on, can_enter, checks_passed, closer, contact_area, enters_as, fits_as,
  passes_as,
}
import ./space { Position, Space }
import ./strategies { Strategy, Turning }
import ./weak_spots { Cap, WeakSpots }

pub data Leftover { id: Size, reason: Reason }

pub spec fn times_left(leftovers: [Leftover], id: Int) -> Int { leftovers.count(it => it.id == id) }

pub spec fn are_explained(leftovers: [Leftover], boxes: [Box], load: Load) -> Bool {
  every it in leftovers {
    it.id < boxes.size and load.explains(boxes[it.id], it.reason)
  }
}

// No corner that this box could use has been closed for being too thin.
spec fn is_offerable(id: Size, boxes: [Box], corners: Corners) -> Bool {
  id < boxes.size and corners.thinnest <= boxes[id].thinnest_side()
}

pub data Filling { load: Load, leftovers: List<Leftover> }

// A load that's being filled, and what the search knows about it.
type Search {
  load: Load,
  turning: Turning,
  corners: Corners,
  weak_spots: WeakSpots = WeakSpots.new(),
}
  claim @corners.follow(@load)
  claim every method {
    @load.has_terms_of((old self).load) and @corners.thinnest == (old self).corners.thinnest
  }

// Puts as many of the waiting boxes as it can into an empty load, offering them in order. Those
// with first claim take all the room that they can before the others are offered.
pub fn fill(
  take load: Load,
  strategy: Strategy,
  boxes: [Box],
  waiting: [Size],
  has_first_claim: pure fn(Size) -> Bool,
) -> Filling {
  proved require load.placements.is_empty() and every id in waiting { id < boxes.size }
  claim result.load.has_terms_of(old load) and result.load.draws_from(boxes)
  claim every id: Size {
    result.load.times_placed(id) + times_left(result.leftovers, id) == waiting.count(it => it == id)
  }

  claim are_explained(result.leftovers, boxes, result.load)

  if waiting.is_empty() { return Filling { load, leftovers: [] } }
  thinnest = waiting.map(id => boxes[id].thinnest_side()).min() else never
  narrowest = waiting.map(id => boxes[id].narrowest_base()).min() else never
  corners = Corners.new(load.container, strategy.sweep, thinnest, narrowest)
  var search = Search { load, turning: strategy.turning, corners }
  claimants = waiting.filter(id => has_first_claim(id))
  others = waiting.filter(id => not has_first_claim(id))
  prove every id: Size {
    claimants.count(it => it == id) + others.count(it => it == id) == waiting.count(it => it == id)
  }

  refused = search.offer_in_rounds(boxes, claimants)
  rest = refused.map(leftover => leftover.id) + others
  leftovers = search.offer_in_rounds(boxes, rest)
  Filling { load: search.load, leftovers }
}

// A box that was refused may find support on one that came after it. So this goes round until
// nothing more fits, which also makes each reason true of the load as it ends up.
fn Search.offer_in_rounds(edit self, boxes: [Box], waiting: [Size]) -> List<Leftover> {
  proved require @load.draws_from(boxes)
  proved require every id in waiting { is_offerable(id, boxes, @corners) }
  claim every leftover in result { is_offerable(leftover.id, boxes, @corners) }
  claim @load.draws_from(boxes) and are_explained(result, boxes, @load)
  claim every id: Size {
    @load.times_placed(id) + times_left(result, id)
      == (old @load).times_placed(id) + waiting.count(it => it == id)
  }

  var queue = copy waiting
  loop {
    invariant every id: Size {
      @load.times_placed(id) + queue.count(it => it == id)
        == (old @load).times_placed(id) + waiting.count(it => it == id)
    }

    decreases queue.size

    leftovers = @offer_each(boxes, queue)
    if leftovers.size >= queue.size { return leftovers }
    queue = leftovers.map(leftover => leftover.id)
  }
}

fn Search.offer_each(edit self, boxes: [Box], queue: [Size]) -> List<Leftover> {
  proved require @load.draws_from(boxes)
  proved require every id in queue { is_offerable(id, boxes, @corners) }
  claim every leftover in result { is_offerable(leftover.id, boxes, @corners) }

  // If nothing was placed, each reason is about the load as it is now.
  claim if result.size == queue.size { are_explained(result, boxes, @load) }
  claim @load.draws_from(boxes) and result.size <= queue.size
  claim every id: Size {
    @load.times_placed(id) + times_left(result, id)
      == (old @load).times_placed(id) + queue.count(it => it == id)
  }

  var leftovers = List<Leftover>()
  for index, id in queue {
    invariant @load.has_terms_of(old @load) and @load.draws_from(boxes)
    invariant if leftovers.size == index { are_explained(leftovers, boxes, @load) }
    invariant every other: Size {
      @load.times_placed(other) + times_left(leftovers, other)
        == (old @load).times_placed(other) + queue[..index].count(it => it == other)
    }

    // Nothing has changed since an identical box was refused, so this one would be too.
    if leftovers.last() is some(last)
        and last.id == queue[index - 1]
        and boxes[last.id] == boxes[id] {
      leftovers.push(Leftover { id, reason: last.reason })
      continue
    }

    _ = @place(id, boxes[id]) catch reason { leftovers.push(Leftover { id, reason }) }
  }

  leftovers
}

fn Search.place(edit self, id: Size, box: Box) fails Reason {
  proved require @corners.thinnest <= box.thinnest_side()
  claim if fails reason { @load == old @load and @load.explains(box, reason) }

  (orientation, space) = @find_spot_in_rows(box) else @find_spot(box)
  @corners.record(@load.add(id, box, orientation, space.x, space.y))
}

// For a strategy that turns boxes as the rows lie, finds the first corner that takes the box so.
fn Search.find_spot_in_rows(edit self, box: Box) -> (Orientation, Space)? {
  proved require @corners.thinnest <= box.thinnest_side()

  if @turning is not :as_rows_lie { return none }
  orientation = try box.best_for_rows(@load.container)
  in_rows = Box { ..box, orientations: [orientation] }
  @find_spot(in_rows) catch _ { return none }
}

// With fewer boxes than this in the load, it's quicker to repeat an attempt than to remember it.
const many_boxes = 150

// Finds the first corner that can take the box, and the orientation that suits that corner best.
fn Search.find_spot(edit self, box: Box) -> (Orientation, Space) fails Reason {
  proved require @corners.thinnest <= box.thinnest_side()
  claim if succeeds {
    box.orientations.has(result.0)
      and passes_as(box, result.0, @load.container)
      and can_enter(box, @load.container)
  }

  claim if succeeds and @load.placements.is_empty() {
    result.1.x == 0 and result.1.y == 0 and fits_as(box, result.0, @load.container)
  }

  claim if fails reason { @load.explains(box, reason) }

  if not box.fits_inside(@load.container) { fail :too_large }
  if not box.gets_inside(@load.container) { fail :wont_pass_door }
  if not @load.can_take_weight(box) { fail :too_heavy }

  @corners.open_for_moving(box)
  thinnest = box.thinnest_side()
  has_door = @load.container.door is not none
  may_move = @corners.frontage is not none
  is_crowded = @load.placements.size >= many_boxes
  var reason = Reason.no_room
  var caps = List<(Extent, Cap)>(), moves = Set<(Position, Position, Orientation)>()
  for tried in 0..@corners.open.size {
    invariant if @load.placements.is_empty() { tried == 0 } else { @load.is_to_blame(box, reason) }

    corner = @corners.open[tried]

    // A corner with nothing under it can do no more than turn :no_room into :unsupported, unless
    // the box may be moved on from there.
    if corner.footing == 0 and reason is not :no_room and not may_move { continue }
    if corner.narrowest_way() < thinnest { continue }

    // Behind a door most corners get shut in, and can do no more than give :out_of_reach.
    if has_door
        and checks_passed(reason) >= checks_passed(:out_of_reach(0))
        and @corners.is_shut_in(corner) {
      continue
    }

    var best: (Orientation, Space)? = none, best_capacity: i128 = 0
    for at, orientation in box.orientations {
      invariant @load.placements.is_empty() or @load.is_to_blame(box, reason)
      invariant if @load.placements.is_empty() {
        if best is some(spot) {
          spot.1.x == 0 and spot.1.y == 0 and fits_as(box, spot.0, @load.container)
        } else {
          every done in box.orientations[..at] { not enters_as(box, done, @load.container) }
        }
      }

      extent = box.extent(orientation)
      if not corner.has_room(extent) or not @load.container.lets_in(extent) { continue }
      if best is not none and @capacity(corner, extent) <= best_capacity { continue }
      at_corner = corner.space_for(extent)

      // No reason is closer than crushing, so after that one refusal is as good as another.
      uses_caps = is_crowded and reason is :would_crush(_)
      space = {
        // Most attempts end here, without a search for their contacts.
        if not @load.is_supported(at_corner, corner.footing) { fail Reason.unsupported }
        if uses_caps and corner.rules_out(extent, box.weight) { fail reason }
        rests_on = @corners.contacts(at_corner)
        if uses_caps {
          cap = @weak_spots.cap(@load, at_corner, rests_on)
          caps.push((extent, cap))
          if cap.rules_out(box.weight) { fail reason }
        }

        @load.check_footing(box, at_corner, rests_on)
        @weak_spots.check_weight(@load, box, rests_on)
        at_corner
      } catch refusal {
        reason = closer(reason, refusal)
        if not may_move { continue }

        // It would be moved to the same place from each corner in a line.
        if is_crowded and not moves.add((at_corner.y, at_corner.z, orientation)) { continue }
        @try_nearer_door(box, at_corner, reason) catch other {
          reason = closer(reason, other)
          continue
        }
      }

      best = (orientation, space)
      best_capacity = @capacity(corner, extent)
    }

    for (extent, cap) in caps { @corners.remember(tried, extent, cap) }
    caps.clear()
    if best is some(spot) { return spot }
  }

  fail reason
}

// How well an orientation suits the corner: roughly how many boxes of this extent would fit in a
// grid.
fn Search.capacity(self, corner: Corner, extent: Extent) -> i128 {
  room: (Position, Position, Position) = match @turning {
    :for_corner | :as_rows_lie => (corner.length, corner.width, corner.height)
    :for_container => (@load.container.length, @load.container.width, @load.container.height)
  }

  i128(room.0 / extent.length) * (room.1 / extent.width) * (room.2 / extent.height)
}

// Tries a box again just far enough nearer the door, if others stick out too far for it in a space
// that has room for it. Otherwise its refusal there stands.
fn Search.try_nearer_door(edit self, box: Box, space: Space, refusal: Reason) -> Space
    fails Reason {
  claim if fails reason {
    reason == refusal or @load.placements.is_empty() or @load.is_to_blame(box, reason)
  }

  frontage = @corners.frontage else fail refusal
  moved = frontage.within_reach(space) else fail refusal
  rests_on = @corners.contacts(moved)

  // The refusal is already at least as close as either of these would be.
  if not @load.is_supported(moved, contact_area(rests_on)) or not frontage.has_room(moved) {
    fail refusal
  }

  // This is much quicker than the check for access.
  if refusal is :would_crush(_) and @weak_spots.cap(@load, moved, rests_on).rules_out(box.weight) {
    fail refusal
  }

  {
    @load.check_footing(box, moved, rests_on)
    @weak_spots.check_weight(@load, box, rests_on)
  } catch other {
    fail closer(refusal, other)
  }

  moved
}
