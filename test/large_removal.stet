// Takes half of 10,000 interlocking cartons off a load, in units so fine that weighing the rest
// exactly needs very long numbers.

import random
import stacking { Box, Container, pack }

const unit = 1_000_000

fn main() -> u8 {
  var rng = random.new(1)
  boxes = List.filled_by(10_000, _ => Box {
    length: (10 + rng.below(30)) * unit,
    width: (10 + rng.below(30)) * unit,
    height: 10,
    weight: 1000 + rng.below(8000),
  })

  load = pack(boxes, [Container { length: 600 * unit, width: 240 * unit, height: 1000 }]).loads[0]
  rest = load.without(load.unloading_order()[..5000])
  if rest.placements != load.placements[..5000] { return 1 }

  // All the weight gets to the floor, though each box's load is rounded by up to half a unit.
  var borne = 0, on_floor = 0
  for step, placed in rest.placements {
    if placed.space.z > 0 { continue }
    borne += placed.box.weight + rest.weight_on(step)
    on_floor += 1
  }

  Console.print("{on_floor} boxes on the floor bear {borne} of {rest.weight}")
  if 2 * (borne - rest.weight).abs() > on_floor { 1 } else { 0 }
}
