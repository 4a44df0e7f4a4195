// The boxes that are nearest the door, for moving a new one within the loader's reach. Those
// farther back can't stick out past it or take its room, so they aren't looked at.
//
// This only proposes positions, and Load.add decides.

import ./cargo { Reach, longest }
import ./space { Position, Space }

pub type Frontage {
  reach: Reach,
  // These are in the order of their faces toward the door, with the nearest to it last. A box
  // that's wholly under another is left out.
  spaces: List<Space> = [],
}
  claim every space in @spaces { space.x_end() <= longest and space.top() <= longest }

pub fn Frontage.new(reach: Reach) -> Frontage { Frontage { reach } }

pub fn Frontage.record(edit self, space: Space) {
  proved require space.x_end() <= longest and space.top() <= longest

  @spaces.retain(other => not space.hides(other))
  @spaces.insert(@spaces.partition_point(other => other.x_end() <= space.x_end()), space)
}

// If others stick out too far for a box in this space, returns the space that's just far enough
// nearer the door.
pub fn Frontage.within_reach(self, space: Space) -> Space? {
  nearest = try @spaces.last_where(other => other.shares_lane(space))
  if nearest.x_end() - space.x_end() <= @reach { return none }
  Space { ..space, x: nearest.x_end() - @reach - space.length }
}

// Whether any box could be moved so far that it ends here, or nearer the door.
pub fn Frontage.could_move_to(self, x_end: Int) -> Bool {
  @spaces.last() is some(nearest) and x_end <= nearest.x_end() - @reach
}

// The height at which a box would come to rest, if it were lowered through this space.
pub fn Frontage.landing(self, space: Space) -> Position {
  var height = 0
  for other in reverse @spaces {
    if other.x_end() <= space.x { break }
    if other.shares_column(space) { height = max(height, other.top()) }
  }

  height
}

// Whether no box is in this space or above it. It's much quicker than finding the landing, since it
// stops at the first.
pub fn Frontage.has_room(self, space: Space) -> Bool {
  for other in reverse @spaces {
    if other.x_end() <= space.x { break }
    if other.shares_column(space) and other.top() > space.z { return false }
  }

  true
}
