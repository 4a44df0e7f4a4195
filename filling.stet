// The search that fills one container. This offers the boxes in turn, and spots.stet finds a place
// for each.

part spots

import ./cargo { Box, Extent, Extents, Length, Orientation }
import ./corners { Corner, Corners }
import ./load {
  Contact, Load, Reason, are_on, can_enter, checks_passed, closer, contact_area, enters_as, fits_as,
  passes_as,
}
import ./space { Position, Space }
import ./strategies { Strategy, Turning }
import ./weak_spots { WeakSpots }

pub data Leftover { id: Size, reason: Reason }

pub spec fn times_left(leftovers: [Leftover], id: Int) -> Int { leftovers.count(it => it.id == id) }

pub spec fn are_explained(leftovers: [Leftover], boxes: [Box], load: Load) -> Bool {
  every it in leftovers {
    it.id < boxes.size and load.explains(boxes[it.id], it.reason)
  }
}

// No corner that this box could use has been closed for being too thin.
spec fn is_offerable(id: Size, boxes: [Box], corners: Corners) -> Bool {
  id < boxes.size and corners.thinnest <= boxes[id].thinnest_side()
}

pub data Filling { load: Load, leftovers: List<Leftover> }

// A load that's being filled, and what the search knows about it.
type Search {
  load: Load,
  turning: Turning,
  corners: Corners,
  weak_spots: WeakSpots = WeakSpots.new(),
}
  claim @corners.follow(@load)
  claim every method {
    @load.has_terms_of((old self).load) and @corners.thinnest == (old self).corners.thinnest
  }

// Puts as many of the waiting boxes as it can into an empty load, offering them in order. Those
// with first claim take all the room that they can before the others are offered.
pub fn fill(
  take load: Load,
  strategy: Strategy,
  boxes: [Box],
  waiting: [Size],
  has_first_claim: pure fn(Size) -> Bool,
) -> Filling {
  proved require load.placements.is_empty() and every id in waiting { id < boxes.size }
  claim result.load.has_terms_of(old load) and result.load.draws_from(boxes)
  claim every id: Size {
    result.load.times_placed(id) + times_left(result.leftovers, id) == waiting.count(it => it == id)
  }

  claim are_explained(result.leftovers, boxes, result.load)

  if waiting.is_empty() { return Filling { load, leftovers: [] } }
  thinnest = waiting.map(id => boxes[id].thinnest_side()).min() else never
  narrowest = waiting.map(id => boxes[id].narrowest_base()).min() else never
  corners = Corners.new(load.container, strategy.sweep, thinnest, narrowest)
  var search = Search { load, turning: strategy.turning, corners }
  claimants = waiting.filter(id => has_first_claim(id))
  others = waiting.filter(id => not has_first_claim(id))
  prove every id: Size {
    claimants.count(it => it == id) + others.count(it => it == id) == waiting.count(it => it == id)
  }

  refused = search.offer_in_rounds(boxes, claimants)
  rest = refused.map(leftover => leftover.id) + others
  leftovers = search.offer_in_rounds(boxes, rest)
  Filling { load: search.load, leftovers }
}

// A box that was refused may find support on one that came after it. So this goes round until
// nothing more fits, which also makes each reason true of the load as it ends up.
fn Search.offer_in_rounds(edit self, boxes: [Box], waiting: [Size]) -> List<Leftover> {
  proved require @load.draws_from(boxes)
  proved require every id in waiting { is_offerable(id, boxes, @corners) }
  claim every leftover in result { is_offerable(leftover.id, boxes, @corners) }
  claim @load.draws_from(boxes) and are_explained(result, boxes, @load)
  claim every id: Size {
    @load.times_placed(id) + times_left(result, id)
      == (old @load).times_placed(id) + waiting.count(it => it == id)
  }

  var queue = copy waiting
  loop {
    invariant every id: Size {
      @load.times_placed(id) + queue.count(it => it == id)
        == (old @load).times_placed(id) + waiting.count(it => it == id)
    }

    decreases queue.size

    leftovers = @offer_each(boxes, queue)
    if leftovers.size >= queue.size { return leftovers }
    queue = leftovers.map(leftover => leftover.id)
  }
}

fn Search.offer_each(edit self, boxes: [Box], queue: [Size]) -> List<Leftover> {
  proved require @load.draws_from(boxes)
  proved require every id in queue { is_offerable(id, boxes, @corners) }
  claim every leftover in result { is_offerable(leftover.id, boxes, @corners) }

  // If nothing was placed, each reason is about the load as it is now.
  claim if result.size == queue.size { are_explained(result, boxes, @load) }
  claim @load.draws_from(boxes) and result.size <= queue.size
  claim every id: Size {
    @load.times_placed(id) + times_left(result, id)
      == (old @load).times_placed(id) + queue.count(it => it == id)
  }

  var leftovers = List<Leftover>()
  for index, id in queue {
    invariant if leftovers.size == index { are_explained(leftovers, boxes, @load) }
    invariant every other: Size {
      @load.times_placed(other) + times_left(leftovers, other)
        == (old @load).times_placed(other) + queue[..index].count(it => it == other)
    }

    // Nothing has changed since an identical box was refused, so this one would be too.
    if leftovers.last() is some(last)
        and last.id == queue[index - 1]
        and boxes[last.id] == boxes[id] {
      leftovers.push(Leftover { id, reason: last.reason })
      continue
    }

    _ = @place(id, boxes[id]) catch reason { leftovers.push(Leftover { id, reason }) }
  }

  leftovers
}

fn Search.place(edit self, id: Size, box: Box) fails Reason {
  proved require @corners.thinnest <= box.thinnest_side()
  claim if fails reason { @load == old @load and @load.explains(box, reason) }
  claim if succeeds {
    @load.placements.last() is some(placed)
      and @load.placements == old @load.placements + [placed]
      and placed.id == id
      and placed.box == box
  }

  if not box.fits_inside(@load.container) { fail :too_large }
  if not box.gets_inside(@load.container) { fail :wont_pass_door }
  if not @load.can_take_weight(box) { fail :too_heavy }

  spot = @find_spot_in_rows(box) else @find_spot(box)
  @corners.record(@load.add(id, box, spot.orientation, spot.space.x, spot.space.y))
}
