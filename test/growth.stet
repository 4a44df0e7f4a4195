// README.md says that the time grows with the square of the number of boxes in a container. This
// packs some cargo and then four times as much, and compares the times, so it suits any machine.

import random
import stacking { Box, Container, pack }

// A square would be 16 times as slow, and a cube 64.
const most_times_slower = 25

const hold = Container { length: 600, width: 240, height: 1000 }

// Cartons of one height interlock, so each one's weight spreads through much of the stack.
fn cartons(count: Size) -> List<Box> {
  var rng = random.new(1)
  List.filled_by(count, _ => Box {
    length: 10 + rng.below(30),
    width: 10 + rng.below(30),
    height: 10,
    weight: 1000 + rng.below(8000),
  })
}

// The pallet is rated for half of the cartons.
fn cargo(count: Size) -> List<Box> {
  pallet = Box { length: 600, width: 240, height: 10, weight: 20, max_load: count * 2500, stop: 2 }
  [pallet] + cartons(count)
}

fn time_to_pack(boxes: [Box]) -> Duration {
  start = Clock.monotonic()
  plan = pack(boxes, [hold])
  time = Clock.monotonic() - start
  Console.print("{boxes.size} boxes, {plan.leftovers.size} left over: {time.ms()} ms")
  time
}

fn main() -> u8 {
  few = time_to_pack(cargo(1000))
  many = time_to_pack(cargo(4000))
  if many > few * most_times_slower { 1 } else { 0 }
}
