// Every corner, kept with those that are straight above and below it. Flat boxes leave a corner at
// nearly every height beside their stacks, which is far too many to try or to update one by one.
//
// Of the corners in a column that have the same room around them, only the lowest can have anything
// under it, and it has the most room above. So the others aren't listed among the open corners.

part of corners

type Column {
  x: Position,
  y: Position,
  // The heights of its corners, from the lowest.
  levels: List<Position> = [],
  // Those of them that are among the open corners.
  listed: List<Position> = [],
  // None of these hides another.
  obstacles: List<Obstacle> = [],
  // Below this height, there's too little room for a corner.
  lowest: Position = 0,
  // Whether its levels or obstacles have changed since it was listed.
  is_stale: Bool = true,
  // Whether it has left out a corner that has room for a box.
  hides_some: Bool = false,
}

// Corners that a box has moved out of its way.
data Displaced { x: Position, y: Position, levels: List<Position> }

// Takes note of a box. This leaves the levels alone, so some may now be below the lowest.
inline fn Column.avoid(edit self, space: Space, thinnest: Length) {
  proved require space.top() <= longest

  if space.top() <= @lowest { return }
  it = Obstacle.seen_from(@x, @y, space) else return
  if not add_obstacle(edit @obstacles, it) { return }
  if min(it.length, it.width) == 0 and max(it.length, it.width) < thinnest { @lowest = it.top }
  @is_stale = true
}

// The height at which a box with this base would come to rest, if it were lowered here.
fn Column.landing(self, length: Length, width: Length) -> Position {
  var height = 0
  for it in @obstacles {
    if it.is_met_by(length, width) { height = max(height, it.top) }
  }

  height
}

fn Column.levels_from(self, z: Position) -> [Position] {
  @levels[@levels.partition_point(level => level < z)..]
}

fn Column.has_level(self, z: Position) -> Bool { @levels_from(z).first() == z }

// The levels from this height up that are the lowest with their room.
fn Column.distinct_levels(self, from: Position) -> List<Position> {
  var found = copy @levels_from(from).first_items(1)
  for it in @obstacles {
    if it.top > from and @levels_from(it.top).first() is some(z) { found.push_unique(z) }
  }

  found
}

// Closes the corners that a new box leaves too little room, and returns those that it displaces.
fn displace(edit columns: List<Column>, space: Space, thinnest: Length) -> List<Displaced> {
  proved require space.top() <= longest

  // A box that isn't at a corner was moved toward the door. It stands in for one at the corners in
  // line behind it, or nothing would be tried beside it or in front of it.
  var displaced = List<Displaced>()
  at = place_among(columns, space.x, space.y)
  if not (columns.get(at) is some(it)
      and it.x == space.x
      and it.y == space.y
      and it.has_level(space.z)) {
    for column in columns[..at] {
      if column.y == space.y and column.has_level(space.z) {
        displaced.push(Displaced { x: column.x, y: column.y, levels: [space.z] })
      }
    }
  }

  for edit column in columns {
    if column.x >= space.x_end() { break }
    column.avoid(space, thinnest)
    if not column.is_stale { continue }
    closed = column.levels.partition_point(level => level < column.lowest)
    if closed > 0 and space.x <= column.x and space.y <= column.y {
      displaced.push(Displaced { x: column.x, y: column.y, levels: column.levels[..closed] })
    }

    column.levels.remove_range(0, closed)
  }

  displaced
}

// Columns are in order of x, and then y.
fn place_among(columns: [Column], x: Position, y: Position) -> Size {
  columns.partition_point(column => (column.x, column.y) < (x, y))
}

// Makes corners at these rising heights, unless they're there already or no box has room at them.
// They need no footing yet, since a later box may give them some.
fn Corners.offer(edit self, x: Position, y: Position, levels: [Position]) {
  highest = levels.last() else return
  if not @is_clear_of_walls(Point { x, y, z: levels[0] }) { return }

  at = place_among(@columns, x, y)
  if not (@columns.get(at) is some(it) and it.x == x and it.y == y) {
    // The latest boxes are the likeliest to be in the way.
    var new = Column { x, y }
    for space in reverse @filled {
      new.avoid(space, @thinnest)
      if new.lowest > highest { return }
    }

    @columns.insert(at, new)
  }

  edit column = @columns[at]
  for z in levels {
    if z < column.lowest or @container.height - z < @thinnest or column.has_level(z) { continue }
    column.levels.insert(column.levels.partition_point(level => level < z), z)
    column.is_stale = true
  }
}

// Where boxes may be moved toward the door, it's quicker to try this many corners in a column than
// to work out which of them a box needs.
const few_levels = 8

// Brings the open corners up to date with the columns.
fn Corners.relist(edit self) {
  var dropped = List<Point>(), added = List<(Size, Position)>()
  for at, edit column in @columns {
    if not column.is_stale { continue }
    from = if min(@container.length - column.x, @container.width - column.y) < @narrowest {
      @container.height
    } else {
      column.landing(@narrowest, @narrowest)
    }

    roomy = column.levels_from(from)
    listed = if @frontage is not none and roomy.size <= few_levels {
      copy roomy
    } else {
      column.distinct_levels(from)
    }

    for z in column.listed {
      if not listed.has(z) { dropped.push(Point { x: column.x, y: column.y, z }) }
    }

    for z in listed {
      if not column.listed.has(z) { added.push((at, z)) }
    }

    column.hides_some = listed.size < roomy.size
    column.listed = listed
    column.is_stale = false
  }

  for point in dropped { @drop(point) }
  for (at, z) in added { @list(at, z) }
  @columns.retain(column => not column.levels.is_empty())
}

// A box that's moved toward the door keeps its corner's height, so it may find support from a
// corner that has none. This lists each such corner for the box.
pub fn Corners.list_for_moving(edit self, box: Box) {
  claim if @filled.is_empty() { @open == old @open }

  if @filled.is_empty() { return }
  frontage = @frontage else return

  // Where a box is moved to is the same for each column with the same y.
  var moves = Map<(Position, Orientation), Space?>(), needed = List<(Size, Position)>()
  for at, column in @columns {
    if not column.hides_some { continue }
    highest = column.levels.last() else continue
    for orientation in box.orientations {
      extent = box.extent(orientation)
      from = Space.at(column.x, column.y, column.landing(extent.length, extent.width), extent)
      if from.z > highest or not from.is_inside(@container) { continue }
      if not frontage.could_move_to(from.x_end()) { continue }

      moved = moves.get_or_insert_by((column.y, orientation), () => {
        frontage.within_reach(Space { ..from, x: 0 })
          .map(it => Space { ..it, z: frontage.landing(it) })
      }) else continue

      if moved.x > from.x
          and moved.z >= from.z
          and column.has_level(moved.z)
          and not column.listed.has(moved.z) {
        needed.push_unique((at, moved.z))
      }
    }
  }

  for (at, z) in needed {
    @columns[at].listed.push(z)
    @list(at, z)
  }
}
