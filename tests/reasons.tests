// Checks that each leftover's reason is true of the finished plan, by trying the box again at every
// corner of every container. It follows README.md and NOTES.md, and calls none of the package's
// code.

import stacking { Box, Container, Orientation, Percent, Placement, Plan, Reason }

pub fn audit_reasons(plan: Plan, boxes: [Box], containers: [Container], min_support: Percent) {
  var sites = List<Site>(), waiting = List.filled_by(boxes.size, id => id)
  for id, container in containers {
    placements = plan.loads.first_where(it => it.container_id == id)?.placements else []
    thinnest =
      waiting.map(it => min(boxes[it].length, min(boxes[it].width, boxes[it].height))).min()
    var site = Site { container, min_support, thinnest: thinnest else 1 }
    site.open((0, 0, 0))
    for placed in placements { site.add(placed) }
    waiting.retain(it => not placements.any(placed => placed.id == it))

    // A box only goes on to a later container if this one has no place for it.
    for it in waiting { expect not site.refusals(boxes[it]).is_empty() }
    sites.push(site)
  }

  for leftover in plan.leftovers {
    box = boxes[leftover.id]
    reasons = [Reason.no_container] + sites.flat_map(site => site.refusals(box))
    expect reasons.has(leftover.reason)
    expect reasons.all(reason => progress(reason) <= progress(leftover.reason))
  }
}

fn progress(reason: Reason) -> Int {
  match reason {
    :no_container => 0
    :too_large => 1
    :wont_pass_door => 2
    :too_heavy => 3
    :no_room => 4
    :unsupported => 5
    :out_of_reach(_) => 6
    :would_block(_) => 7
    :would_crush(_) => 8
  }
}

pub fn sides(box: Box, orientation: Orientation) -> (Int, Int, Int) {
  (along, across, up) = match orientation {
    :upright | :upright_turned => (box.length, box.width, box.height)
    :on_side | :on_side_turned => (box.length, box.height, box.width)
    :on_end | :on_end_turned => (box.height, box.width, box.length)
  }

  if orientation.name.ends_with("_turned") { (across, along, up) } else { (along, across, up) }
}

type Point = (Int, Int, Int)
data Block { from: Point, to: Point }

fn block(from: Point, size: (Int, Int, Int)) -> Block {
  Block { from, to: (from.0 + size.0, from.1 + size.1, from.2 + size.2) }
}

// The area that the two share when they're seen from above.
fn Block.shadow_on(self, other: Block) -> Int {
  max(min(@to.0, other.to.0) - max(@from.0, other.from.0), 0)
    * max(min(@to.1, other.to.1) - max(@from.1, other.from.1), 0)
}

// Whether this is in the way of lowering the other into place.
fn Block.hinders(self, other: Block) -> Bool { @shadow_on(other) > 0 and @to.2 > other.from.2 }

fn Block.is_in_lane_of(self, other: Block) -> Bool {
  max(@from.1, other.from.1) < min(@to.1, other.to.1)
}

const grains = 3_628_800

data Stowed { id: Size, box: Box, block: Block, grains_on_top: i128 = 0 }

// A container, with its boxes in loading order and the corners that they leave.
data Site {
  container: Container,
  min_support: Percent,
  thinnest: Int,
  stowed: List<Stowed> = [],
  corners: List<Point> = [],
}

fn Site.has_room(self, block: Block) -> Bool {
  block.to.0 <= @container.length
    and block.to.1 <= @container.width
    and block.to.2 <= @container.height
    and not @stowed.any(it => it.block.hinders(block))
}

// Whether the first is in the way of carrying the second through a door. They mustn't intersect.
fn Site.is_in_the_way(self, b: Block, a: Block) -> Bool {
  door = @container.door else return false
  path = Block { ..a, to: (@container.length, a.to.1, a.to.2) }
  (b.hinders(a) or (b.hinders(path) and b.from.2 < a.to.2))
    or (door.reach is some(reach) and b.is_in_lane_of(a) and b.to.0 - a.to.0 > reach)
}

// The area of the block's base that's on each box.
fn Site.areas_under(self, block: Block) -> List<Int> {
  @stowed.map(it => if it.block.to.2 == block.from.2 { it.block.shadow_on(block) } else { 0 })
}

// The grains that each box would gain if this weight were put in the block.
fn Site.gains(self, block: Block, weight: Int) -> List<i128> {
  var gains = @shares(block, i128(weight) * grains)
  for step, it in reverse @stowed {
    if gains[step] == 0 { continue }
    gains[step] = min(gains[step], i128(weight) * grains)
    for below, share in @shares(it.block, gains[step]) { gains[below] += share }
  }

  gains
}

fn Site.shares(self, block: Block, total: i128) -> List<i128> {
  areas = @areas_under(block)
  whole = areas.sum()
  areas.map(area => if area == 0 { 0 } else { (total * area + whole - 1) / whole })
}

fn Site.is_roomy(self, point: Point) -> Bool {
  [(@thinnest, 1, 1), (1, @thinnest, 1), (1, 1, @thinnest)].all(rod => @has_room(block(point, rod)))
}

fn Site.open(edit self, point: Point) {
  if @is_roomy(point) { @corners.push_unique(point) }
}

// Where a box is tried, given the block that it would fill at a corner.
fn Site.attempts(self, at_corner: Block) -> List<Block> {
  reach = @container.door?.reach else return [at_corner]
  in_lane = @stowed.filter(it => it.block.is_in_lane_of(at_corner))
  ahead = in_lane.map(it => it.block.to.0 - at_corner.to.0).max() else 0
  if ahead <= reach or not @has_room(at_corner) { return [at_corner] }

  var moved = at_corner
  moved.from.0 += ahead - reach
  moved.to.0 += ahead - reach
  [at_corner, moved]
}

fn Site.add(edit self, placed: Placement) {
  space = placed.space
  new = block((space.x, space.y, space.z), (space.length, space.width, space.height))
  size = (space.length, space.width, space.height)
  expect @corners.any(corner => @attempts(block(corner, size)).has(new))
  for step, gain in @gains(new, placed.box.weight) { @stowed[step].grains_on_top += gain }
  @stowed.push(Stowed { id: placed.id, box: placed.box, block: new })

  is_moved = not @corners.has(new.from)
  covered = @corners.filter(point => {
    is_behind = point.0 < space.x and point.1 == space.y and point.2 == space.z
    new.hinders(block(point, (1, 1, 1))) or (is_moved and is_behind)
  })

  @corners = @corners.filter(point => @is_roomy(point))
  @open((new.from.0, new.from.1, new.to.2))
  for (x, y, z) in covered {
    @open((new.to.0, y, z))
    @open((x, new.to.1, z))
  }
}

// All that stops the box from going in here. Each attempt is stopped by the first check that it
// fails, and may name any box that it would harm.
fn Site.refusals(self, box: Box) -> List<Reason> {
  var sizes = box.orientations.map(orientation => sides(box, orientation))
  empty = Site { container: @container, min_support: @min_support, thinnest: @thinnest }
  sizes.retain(size => empty.has_room(block((0, 0, 0), size)))
  if sizes.is_empty() { return [:too_large] }
  if @container.door is some(door) {
    sizes.retain(size => size.1 <= door.width and size.2 <= door.height)
  }

  if sizes.is_empty() { return [:wont_pass_door] }
  if @stowed.sum(it => it.box.weight) + box.weight > @container.max_weight { return [:too_heavy] }

  var reasons: List<Reason> = [:no_room]
  for corner in @corners {
    for size in sizes {
      for attempt in @attempts(block(corner, size)) { reasons.append(@refusals_at(box, attempt)) }
    }
  }

  reasons
}

fn Site.refusals_at(self, box: Box, block: Block) -> List<Reason> {
  if not @has_room(block) { return [:no_room] }
  areas = @areas_under(block)
  if block.from.2 > 0 and i128(areas.sum()) * 100 < i128(block.shadow_on(block)) * @min_support {
    return [:unsupported]
  }

  in_the_way = @stowed.filter(it => @is_in_the_way(it.block, block))
  if not in_the_way.is_empty() { return in_the_way.map(it => Reason.out_of_reach(it.id)) }

  var blocked = List<Reason>(), crushed = List<Reason>()
  for step, gain in @gains(block, box.weight) {
    it = @stowed[step]
    is_on_or_before = areas[step] > 0 or @is_in_the_way(block, it.block)
    if is_on_or_before and it.box.stop < box.stop { blocked.push(:would_block(it.id)) }
    if it.grains_on_top + gain > it.box.max_load * grains { crushed.push(:would_crush(it.id)) }
  }

  // Otherwise the box was left over, though this corner would take it.
  expect not blocked.is_empty() or not crushed.is_empty()
  if blocked.is_empty() { crushed } else { blocked }
}
