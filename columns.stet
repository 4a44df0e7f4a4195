// The open and dormant corners, each kept with those that are straight above and below it. Flat
// boxes leave a corner at nearly every height beside their stacks, which is far too many to try or
// to update one by one.
//
// So a corner is dormant if no box's base has room there. And of the corners in a column that have
// the same room around them, only the lowest can have anything under it, and it has the most room
// above. So the others are dormant too, unless a box would be moved toward the door from one.

part of corners

type Column {
  x: Position,
  y: Position,
  // The heights of its corners, from the lowest.
  levels: List<Position> = [],
  // The heights of those that are open.
  open_levels: List<Position> = [],
  // None of these hides another.
  obstacles: List<Obstacle> = [],
  // Below this height, its corners are closed.
  lowest: Position = 0,
  // Whether its levels or obstacles have changed since its open levels were chosen.
  is_stale: Bool = true,
  // Whether any of its dormant corners has room for a box.
  has_roomy_dormant: Bool = false,
}

// Corners in one column, which a new box moves out to its two far sides.
data Displaced { x: Position, y: Position, levels: List<Position> }

// Takes note of a box. This leaves the levels alone, so some may now be below the lowest.
inline fn Column.avoid(edit self, space: Space, thinnest: Length) {
  proved require space.top() <= longest

  if space.top() <= @lowest { return }
  it = Obstacle.seen_from(@x, @y, space) else return
  if not add_obstacle(edit @obstacles, it) { return }
  if min(it.length, it.width) == 0 and max(it.length, it.width) < thinnest { @lowest = it.top }
  @is_stale = true
}

// The height at which a box with this base would come to rest, if it were lowered here.
fn Column.landing(self, length: Length, width: Length) -> Position {
  var height = 0
  for it in @obstacles {
    if it.is_met_by(length, width) { height = max(height, it.top) }
  }

  height
}

fn Column.levels_from(self, z: Position) -> [Position] {
  @levels[@levels.partition_point(level => level < z)..]
}

fn Column.has_level(self, z: Position) -> Bool { @levels_from(z).first() == z }

// The levels that have room for a square base with this side.
fn Column.roomy_levels(self, side: Length, container: Container) -> [Position] {
  is_near_a_wall = container.length - @x < side or container.width - @y < side
  if is_near_a_wall { [] } else { @levels_from(@landing(side, side)) }
}

// The levels from this one up that are the lowest with their room.
fn Column.distinct_levels(self, first: Position) -> List<Position> {
  var found: List<Position> = [first]
  for it in @obstacles {
    if it.top > first and @levels_from(it.top).first() is some(z) { found.push_unique(z) }
  }

  found
}

// Where the column at this x and y is, or else where it would go.
fn place_among(columns: [Column], x: Position, y: Position) -> Size {
  columns.partition_point(column => (column.x, column.y) < (x, y))
}

fn Column.is_at(self, x: Position, y: Position) -> Bool { @x == x and @y == y }

// Closes the corners that a new box leaves too little room, and returns those that it covers.
fn close_levels(edit columns: List<Column>, space: Space, thinnest: Length) -> List<Displaced> {
  proved require space.top() <= longest

  var covered = List<Displaced>()
  for edit column in columns {
    if column.x >= space.x_end() { break }
    column.avoid(space, thinnest)
    if not column.is_stale { continue }
    closed = column.levels.partition_point(level => level < column.lowest)
    if closed > 0 and space.x <= column.x and space.y <= column.y {
      covered.push(Displaced { x: column.x, y: column.y, levels: column.levels[..closed] })
    }

    column.levels.remove_range(0, closed)
  }

  covered
}

// A box that isn't at a corner was moved toward the door, and may cover none. The corners in line
// behind it stand in for one, or nothing would be tried beside it or in front of it.
fn stand_ins(columns: [Column], space: Space) -> List<Displaced> {
  at = place_among(columns, space.x, space.y)
  if columns.get(at) is some(it) and it.is_at(space.x, space.y) and it.has_level(space.z) {
    return []
  }

  var behind = List<Displaced>()
  for column in columns[..at] {
    if column.y == space.y and column.has_level(space.z) {
      behind.push(Displaced { x: column.x, y: column.y, levels: [space.z] })
    }
  }

  behind
}

// Makes corners at these rising heights, unless they're there already or no box has room at them.
// They need no footing yet, since a later box may give them some. They start out dormant.
fn Corners.make_corners(edit self, x: Position, y: Position, levels: [Position]) {
  highest = levels.last() else return
  if not @is_clear_of_walls(Point { x, y, z: levels[0] }) { return }

  at = place_among(@columns, x, y)
  if not (@columns.get(at) is some(it) and it.is_at(x, y)) {
    // The latest boxes are the likeliest to be in the way.
    var new = Column { x, y }
    for space in reverse @spaces {
      new.avoid(space, @thinnest)
      if new.lowest > highest { return }
    }

    @columns.insert(at, new)
  }

  edit column = @columns[at]
  for z in levels {
    if z < column.lowest or @container.height - z < @thinnest or column.has_level(z) { continue }
    column.levels.insert(column.levels.partition_point(level => level < z), z)
    column.is_stale = true
  }
}

// Where boxes may be moved toward the door, it's quicker to try this many corners in a column than
// to work out which of them a box needs.
const few_levels = 8

// In each column that has changed, opens the corners that are worth trying, and no others.
fn Corners.choose_open_corners(edit self) {
  var to_remove = List<Point>(), to_open = List<(Size, Position)>()
  for at, edit column in @columns {
    if not column.is_stale { continue }
    roomy = column.roomy_levels(@narrowest, @container)
    opens_all = roomy.is_empty() or (@frontage is not none and roomy.size <= few_levels)
    chosen = if opens_all { copy roomy } else { column.distinct_levels(roomy[0]) }
    for z in column.open_levels {
      if not chosen.has(z) { to_remove.push(Point { x: column.x, y: column.y, z }) }
    }

    for z in chosen {
      if not column.open_levels.has(z) { to_open.push((at, z)) }
    }

    column.has_roomy_dormant = chosen.size < roomy.size
    column.open_levels = chosen
    column.is_stale = false
  }

  for point in to_remove { @remove_open(point) }
  for (at, z) in to_open { @open_at(at, z) }
  @columns.retain(column => not column.levels.is_empty())
}

// A box that's moved toward the door keeps its corner's height, so it may find support from a
// corner that has none. This opens each such corner for the box.
pub fn Corners.open_for_moving(edit self, box: Box) {
  claim if @spaces.is_empty() { @open == old @open }

  if @spaces.is_empty() { return }
  frontage = @frontage else return

  // Where a box is moved to is the same for each column with the same y.
  var moves = Map<(Position, Orientation), Space?>(), needed = List<(Size, Position)>()
  for at, column in @columns {
    if not column.has_roomy_dormant { continue }
    highest = column.levels.last() else continue
    for orientation in box.orientations {
      extent = box.extent(orientation)
      from = Space.at(column.x, column.y, column.landing(extent.length, extent.width), extent)
      if from.z > highest or not from.is_inside(@container) { continue }
      if not frontage.could_move_to(from.x_end()) { continue }

      moved = moves.get_or_insert_by((column.y, orientation), () => {
        frontage.within_reach(Space { ..from, x: 0 })
          .map(it => Space { ..it, z: frontage.landing(it) })
      }) else continue

      if moved.x > from.x
          and moved.z >= from.z
          and column.has_level(moved.z)
          and not column.open_levels.has(moved.z) {
        needed.push_unique((at, moved.z))
      }
    }
  }

  for (at, z) in needed {
    @columns[at].open_levels.push(z)
    @open_at(at, z)
  }
}
