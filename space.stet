// The geometry of upright blocks inside a container.

import ./cargo { Container, Door, Extent, Length, longest }

pub type Position = Int where 0 <= it <= longest
pub type Area = Int where 0 <= it <= longest * longest

// The space that a box takes up. x runs along the container's length from the back wall, y across
// its width, and z up from the floor. They give the corner that's nearest to (0, 0, 0).
pub data Space {
  x: Position,
  y: Position,
  z: Position,
  length: Length,
  width: Length,
  height: Length,
}

internal fn Space.at(x: Position, y: Position, z: Position, extent: Extent) -> Space {
  Space { x, y, z, length: extent.length, width: extent.width, height: extent.height }
}

pub fn Space.x_end(self) -> Int { @x + @length }
pub fn Space.y_end(self) -> Int { @y + @width }
pub fn Space.top(self) -> Int { @z + @height }

internal fn Space.extent(self) -> Extent {
  Extent { length: @length, width: @width, height: @height }
}

internal fn Space.base_area(self) -> Area { @length * @width }

internal fn Space.is_inside(self, container: Container) -> Bool {
  @x_end() <= container.length and @y_end() <= container.width and @top() <= container.height
}

// Whether the two overlap when they're seen from above. Sharing an edge doesn't count.
internal fn Space.shares_column(self, other: Space) -> Bool {
  @x < other.x_end() and other.x < @x_end() and @y < other.y_end() and other.y < @y_end()
}

// Whether the other lies wholly within this one, when they're seen from above.
internal fn Space.hides(self, other: Space) -> Bool {
  @x <= other.x and other.x_end() <= @x_end() and @y <= other.y and other.y_end() <= @y_end()
}

// Whether the two overlap across the container's width.
internal fn Space.shares_lane(self, other: Space) -> Bool {
  @y < other.y_end() and other.y < @y_end()
}

// Whether the two overlap in height.
internal fn Space.shares_level(self, other: Space) -> Bool { @z < other.top() and other.z < @top() }

// Whether a box here would keep the other from being carried in or out through the door.
internal fn Space.obstructs(self, other: Space, door: Door) -> Bool {
  if not @shares_lane(other) { return false }
  is_above = @shares_column(other) and @z > other.z
  is_in_front = @shares_level(other) and @x > other.x
  sticks_out = door.reach is some(reach) and @x_end() - other.x_end() > reach
  is_above or is_in_front or sticks_out
}

// The area of this space's base that touches the top of another.
internal fn Space.area_on(self, below: Space) -> Area {
  if below.top() != @z or not @shares_column(below) { return 0 }
  length = min(@x_end(), below.x_end()) - max(@x, below.x)
  width = min(@y_end(), below.y_end()) - max(@y, below.y)
  length * width
}
