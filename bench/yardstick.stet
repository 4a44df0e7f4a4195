// Judges how long a cargo takes to pack by comparing it with as many mixed parcels, whose time is
// in README.md. So it suits any machine.

import stacking { Box, Container, Percent, Plan, pack }
import ./cartons { Cargo }

pub const twenty_foot = Container { length: 5898, width: 2352, height: 2393 }

pub type Yardstick { time: Duration }

// The parcels have load limits and stops, which makes them the slowest with no door.
pub fn Yardstick.new(count: Size) -> Yardstick {
  parcels = Cargo { name: "", count, kinds: count, longest_side: 220, has_rules: true }
  start = Clock.monotonic()
  placed = parcels.outcome().placed
  time = Clock.monotonic() - start
  Console.print("parcels: left {count - placed} of {count}, in {time.ms()} ms")
  Yardstick { time }
}

pub data TooSlow { name: Text }

// Packs the boxes, and fails if that takes more than this many times as long as the parcels did.
pub fn Yardstick.pack_within(
  self,
  times: Int,
  name: Str,
  boxes: [Box],
  container: Container,
  min_support: Percent = 75,
) -> ignorable Plan {
  start = Clock.monotonic()
  plan = pack(boxes, [container], min_support)
  time = Clock.monotonic() - start
  Console.print("{name}: left {plan.leftovers.size} of {boxes.size}, in {time.ms()} ms")
  if time > @time * times { fail TooSlow { name } }
  plan
}
