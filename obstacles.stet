// The boxes around a point on the floor plan, as they're seen from there. A new box would extend
// from that point toward higher x and y.

import ./cargo { Length, longest }
import ./space { Position, Space }

// Below its top, this is in the way of a box that's both longer and wider than it says.
pub data Obstacle { length: Position, width: Position, top: Position }

// There's none if the space is wholly behind the point, or wholly to its other side.
pub fn Obstacle.seen_from(x: Position, y: Position, space: Space) -> Obstacle? {
  proved require space.top() <= longest

  if space.x_end() <= x or space.y_end() <= y { return none }
  Obstacle { length: max(space.x - x, 0), width: max(space.y - y, 0), top: space.top() }
}

pub fn Obstacle.is_met_by(self, length: Length, width: Length) -> Bool {
  length > @length and width > @width
}

// Whether this is in the way of every box that the other is.
pub fn Obstacle.hides(self, other: Obstacle) -> Bool {
  @length <= other.length and @width <= other.width and @top >= other.top
}

// Keeps a list in which no obstacle hides another. Returns false if the new one changes nothing.
pub inline fn add_obstacle(edit obstacles: List<Obstacle>, new: Obstacle) -> ignorable Bool {
  if obstacles.any(it => it.hides(new)) { return false }
  obstacles.retain(it => not new.hides(it))
  obstacles.push(new)
  true
}
