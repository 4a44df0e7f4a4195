// The corners where the next box could go, which are made by the walls and by earlier boxes. This
// only proposes positions, and Load.add decides.
//
// A corner is in one of three states.
// - It's *open* if the search tries it. It's then a Corner in Corners.open, which knows its room
//   and its support, as well as a level in a Column.
// - It's *dormant* if trying it would gain nothing, as columns.stet explains. It's then only a
//   level in its Column. It goes between open and dormant as boxes are loaded around it.
// - It's *closed* for good once a box covers it, or leaves it too little room for the thinnest box.
//   It's then forgotten.

part columns

import ./cargo { Box, Container, Extent, Length, Orientation, Weight, longest }
import ./frontage { Frontage }
import ./load {
  Contact, Load, are_apart, are_on, base_is_touched_once, contact_area, touching_area, are_in_order,
}
import ./obstacles { Obstacle, add_obstacle }
import ./space { Area, Position, Space }
import ./weak_spots { Cap }

// Which corners are tried first: those nearest to the back wall, or to the floor.
pub type Sweep = back_first | floor_first

data Point { x: Position, y: Position, z: Position }

// A corner remembers enough caps for a few sizes of box. More would take too long to look up.
const most_caps = 24

// A point with nothing above it. A box would extend from it toward higher x, y and z.
pub type Corner {
  point: Point,
  // The free distance along each axis.
  pub readonly length: Position,
  pub readonly width: Position,
  pub readonly height: Position,
  // The obstacles that lie off those axes. None of them hides another.
  obstacles: List<Obstacle> = [],
  // No box here can have more of its base supported than this.
  pub readonly footing: Area = 0,
  // With a door, no box can begin before this x at the corner's y and z, since another would be in
  // its place or in front of it.
  clear_from: Position = 0,
  // The most that a box could weigh here, for each extent that has been tried lately.
  caps: List<(Extent, Cap)> = [],
}

pub fn Corner.space_for(self, extent: Extent) -> Space {
  Space.at(@point.x, @point.y, @point.z, extent)
}

pub fn Corner.has_room(self, extent: Extent) -> Bool {
  extent.length <= @length
    and extent.width <= @width
    and extent.height <= @height
    and not @obstacles.any(it => it.is_met_by(extent.length, extent.width))
}

pub fn Corner.narrowest_way(self) -> Int { min(@length, min(@width, @height)) }

// An extent has at most one cap. Finding that first, and then testing it, is slower than this.
pub fn Corner.rules_out(self, extent: Extent, weight: Weight) -> Bool {
  @caps.any(((tried, cap)) => tried == extent and cap.rules_out(weight))
}

// Takes away the room that an obstacle fills, along with all the room under it.
fn Corner.avoid(edit self, seen: Obstacle) {
  if seen.top <= @point.z or seen.length >= @length or seen.width >= @width { return }

  // A corner has only one height, so how far above it an obstacle ends makes no difference.
  obstacle = Obstacle { ..seen, top: longest }
  if obstacle.length > 0 and obstacle.width > 0 {
    add_obstacle(edit @obstacles, obstacle)
    return
  }

  @obstacles.retain(it => not obstacle.hides(it))
  if obstacle.width == 0 { @length = obstacle.length }
  if obstacle.length == 0 { @width = obstacle.width }
}

// The space that its free distances span, obstacles included.
fn Corner.span(self) -> Space {
  proved require @narrowest_way() > 0

  @space_for(Extent { length: @length, width: @width, height: @height })
}

// Takes note of a box that even the thinnest one at this corner would meet on its way to the door.
fn Corner.look_past(edit self, space: Space, thinnest: Length) {
  proved require space.x_end() <= longest

  path = @space_for(Extent { length: longest, width: thinnest, height: thinnest })
  if path.shares_lane(space) and path.shares_level(space) {
    @clear_from = max(@clear_from, space.x_end())
  }
}

pub type Corners {
  container: Container,
  sweep: Sweep,
  // The shortest side of any box. A corner with less room than this is closed.
  pub readonly thinnest: Length,
  // No box has a base with a shorter side than this.
  narrowest: Length,
  // These are in the order of the sweep.
  pub readonly open: List<Corner> = [],
  // These are in order of x, and then y.
  columns: List<Column> = [],
  // The spaces that the boxes fill, in the order of loading.
  spaces: List<Space> = [],
  steps_by_top: Map<Int, List<Size>> = Map(),
  // There's one if the container has a door with a reach.
  pub readonly frontage: Frontage?,
}
  claim every corner in @open { corner.narrowest_way() > 0 }
  claim are_apart(@spaces)
  claim every space in @spaces { space.x_end() <= longest and space.top() <= longest }
  claim every _, level in @steps_by_top {
    every i, step in level {
      step < @spaces.size and every j in 0..i { level[j] < step }
    }
  }

// The only corner is at (0, 0, 0) and has the whole container, unless that's too thin for any box.
spec fn Corners.are_fresh(self) -> Bool {
  if min(@container.length, min(@container.width, @container.height)) < @thinnest { return true }
  @open.size == 1
    and @open[0].point == Point { x: 0, y: 0, z: 0 }
    and @open[0].length == @container.length
    and @open[0].width == @container.width
    and @open[0].height == @container.height
    and @open[0].obstacles.is_empty()
}

// These corners have been told of each box in the load, and of no others.
pub spec fn Corners.follow(self, load: Load) -> Bool {
  @container == load.container
    and @spaces == load.placements.map(placed => placed.space)
    and (not @spaces.is_empty() or @are_fresh())
}

pub fn Corners.new(
  container: Container,
  sweep: Sweep,
  thinnest: Length,
  narrowest: Length,
) -> Corners {
  claim result.container == container and result.thinnest == thinnest
  claim result.spaces.is_empty() and result.are_fresh()

  frontage = container.door?.reach.map(reach => Frontage.new(reach))
  var corners = Corners { container, sweep, thinnest, narrowest, frontage }
  corners.columns.push(Column { x: 0, y: 0, levels: [0], open_levels: [0] })
  corners.open_at(0, 0)
  corners
}

// Whether every box is sure to be out of reach at the corner, and wherever it's moved from there.
pub fn Corners.is_shut_in(self, corner: Corner) -> Bool {
  corner.clear_from > corner.point.x
    and not (@frontage is some(frontage) and frontage.could_move_to(corner.clear_from + @thinnest))
}

// Finds what a box would rest on, by looking only at the boxes whose tops are at its level. It's
// inline because the search spends most of its time here.
pub inline fn Corners.contacts(self, space: Space) -> List<Contact> {
  claim are_on(result, @spaces.size)

  var found = List<Contact>()
  level = @steps_by_top.get(space.z) else return found
  proof base_is_touched_once(space, level.map(step => @spaces[step]))
  for at, step in level {
    invariant found.sum(contact => contact.area)
      == level[..at].sum(done => touching_area(space, @spaces[done]))
    invariant are_in_order(found)
    invariant every contact in found {
      contact.step < @spaces.size and contact.area > 0 and at > 0 and contact.step <= level[at - 1]
    }

    area = space.area_on(@spaces[step])
    if area > 0 { found.push(Contact { step, area }) }
  }

  found
}

// Records a cap for the open corner at this place in the sweep.
pub fn Corners.remember(edit self, at: Size, extent: Extent, cap: Cap) {
  proved require at < @open.size
  claim @open.size == old @open.size

  edit caps = @open[at].caps
  caps.retain(((tried, _)) => tried != extent)
  if caps.size >= most_caps { caps.clear() }
  caps.push((extent, cap))
}

// Records a box that has been loaded. It makes a corner on its top, and each corner that it covers
// moves out to its two far sides.
pub fn Corners.record(edit self, space: Space) {
  proved require space.is_inside(@container) and are_apart(@spaces + [space])
  claim @container == old @container and @spaces == old @spaces + [space]
  claim @thinnest == old @thinnest

  @steps_by_top.get_or_insert(space.top(), []).push(@spaces.size)
  @spaces.push(space)
  if edit @frontage is some(frontage) { frontage.record(space) }
  @update_open_corners(space)

  displaced = stand_ins(@columns, space) + close_levels(edit @columns, space, @thinnest)
  @make_corners(space.x, space.y, [space.top()])
  for it in displaced {
    @make_corners(space.x_end(), it.y, it.levels)
    @make_corners(it.x, space.y_end(), it.levels)
  }

  @choose_open_corners()
}

// Tells the open corners of a new box, and forgets those that it closes.
fn Corners.update_open_corners(edit self, space: Space) {
  proved require space.is_inside(@container)

  if @container.door is not none {
    for edit corner in @open { corner.look_past(space, @thinnest) }
  }

  for edit corner in @open {
    if Obstacle.seen_from(corner.point.x, corner.point.y, space) is some(it) { corner.avoid(it) }
    if corner.point.z == space.top() {
      span = corner.span()
      corner.footing = min(corner.footing + span.area_on(space), span.base_area())
      corner.caps.retain(
        ((tried, _)) => not Space.at(span.x, span.y, span.z, tried).shares_column(space)
      )
    }
  }

  @open.retain(corner => corner.narrowest_way() >= @thinnest)
}

// Opens the corner at this height in a column.
fn Corners.open_at(edit self, column_at: Size, z: Position) {
  proved require column_at < @columns.size

  column = @columns[column_at]
  point = Point { x: column.x, y: column.y, z }
  if not @is_clear_of_walls(point) { return }
  var corner = Corner {
    point,
    length: @container.length - point.x,
    width: @container.width - point.y,
    height: @container.height - point.z,
  }

  for it in column.obstacles { corner.avoid(it) }
  if corner.narrowest_way() < @thinnest { return }
  span = corner.span()
  corner.footing = if point.z == 0 { span.base_area() } else { contact_area(@contacts(span)) }
  if @container.door is not none {
    for space in @spaces { corner.look_past(space, @thinnest) }
  }

  @open.insert(@place_in_sweep(point), corner)
}

fn Corners.is_clear_of_walls(self, point: Point) -> Bool {
  @container.length - point.x >= @thinnest
    and @container.width - point.y >= @thinnest
    and @container.height - point.z >= @thinnest
}

// Takes a corner out of the open ones. One that has been closed is already gone from them.
fn Corners.remove_open(edit self, point: Point) {
  at = @place_in_sweep(point)
  if @open.get(at)?.point == point { _ = @open.remove(at) }
}

fn Corners.place_in_sweep(self, point: Point) -> Size {
  rank = @sweep.rank(point)
  @open.partition_point(corner => @sweep.rank(corner.point) < rank)
}

fn Sweep.rank(self, point: Point) -> (Int, Int, Int) {
  match self {
    :back_first => (point.x, point.z, point.y)
    :floor_first => (point.z, point.x, point.y)
  }
}
