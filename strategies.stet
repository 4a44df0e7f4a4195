// The ways to pack a cargo. No one greedy way suits all cargo, so `pack` tries several.

import ./cargo { Box, Container }
import ./corners { Sweep }

// Offering the boxes for later stops first keeps each stop's boxes together, so the general
// strategies that do that come first, and win ties.
//
// The last two are for equal boxes. plain_rows keeps their tops level, so that each layer supports
// the next. plain_walls builds such rows from the back, and only it is sure to place equal boxes
// that fit in rows, whatever their stops, load limits and door. It's slow, and seldom the best for
// mixed cargo unless there's a door.
pub table Strategy | by_stop: Bool | priority: Priority | sweep: Sweep | turning: Turning
    | scope: Scope {
  walls_by_stop  | true  | :largest   | :back_first  | :for_corner    | :any_job
  layers_by_stop | true  | :sturdiest | :floor_first | :for_corner    | :any_job
  mixed_walls    | false | :sturdiest | :back_first  | :for_corner    | :any_job
  mixed_layers   | false | :largest   | :floor_first | :for_corner    | :any_job
  plain_rows     | false | :largest   | :floor_first | :for_container | :any_job
  plain_walls    | true  | :largest   | :back_first  | :as_rows_lie   | :door_or_one_size
}

// Which boxes are offered first.
pub type Priority = largest | sturdiest

// How a box's orientation is chosen.
pub type Turning =
  // Of those that a corner takes, it's the one that would fit the most such boxes in its room.
  | for_corner
  // It's the one that would fit the most in the whole container, so equal boxes tend to lie alike.
  | for_container
  // Every corner is tried with the orientation that's best for plain rows, and only then as for
  // :for_corner. A box that was turned to fill the top of a wall could overhang it, and keep the
  // next wall out.
  | as_rows_lie

// Which jobs a strategy is tried on.
pub type Scope = any_job | door_or_one_size

pub fn Strategy.suits(self, boxes: [Box], containers: [Container]) -> Bool {
  match @scope {
    :any_job => true
    :door_or_one_size => containers.any(it => it.door is not none) or are_mostly_one_size(boxes)
  }
}

fn are_mostly_one_size(boxes: [Box]) -> Bool {
  // A size that more than half of them have has to be the middle one.
  sizes = boxes.map(box => box.size()).sorted()
  middle = sizes.get(sizes.size / 2) else return false
  sizes.count(size => size == middle) > sizes.size / 2
}

// Boxes with lower ranks are offered first.
pub fn Strategy.rank(self, box: Box) -> (i128, Int, i128) {
  stop = if @by_stop { i128(box.stop) } else { 0 }

  // If boxes can make a single tower at all, they can with the highest of these at the bottom.
  strength = match @priority {
    :largest => 0
    :sturdiest => box.max_load + box.weight
  }

  (-stop, -strength, -box.volume())
}
