// Cargo for the tests that draw their inputs.

import random
import stacking { Box, Container, Orientation, any_side_up }

pub type Side = Int where 1 <= it <= 6
pub type Small = Int where 0 <= it <= 12

pub data Lot {
  count: Side,
  sides: (Side, Side, Side),
  weight: Small,
  max_load: u8,
  stop: Side,
  orientations: (Orientation, List<Orientation>),
}

pub fn Lot.boxes(self) -> List<Box> {
  List.filled(@count, Box {
    length: @sides.0,
    width: @sides.1,
    height: @sides.2,
    weight: @weight,
    max_load: @max_load,
    orientations: [@orientations.0] + @orientations.1,
    stop: @stop,
  })
}

// Generated inputs are mostly small, so these have enough boxes to make tall, interlocking stacks.
pub fn crowd(seed: Int) -> List<Box> {
  var rng = random.new(seed), boxes = List<Box>()
  while boxes.size < 120 {
    box = Box {
      length: 1 + rng.below(5),
      width: 1 + rng.below(5),
      height: 1 + rng.below(2),
      weight: rng.below(20),
      max_load: rng.below(120),
      orientations: any_side_up[..1 + rng.below(6)],
      stop: rng.below(3),
    }

    boxes.grow_by(1 + rng.below(4), box)
  }

  boxes
}

pub const crate = Container { length: 9, width: 7, height: 10 }
