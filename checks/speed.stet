// How the checks time a cargo. Each compares it with another that's timed in the same run, so they
// suit any machine.

import stacking { Box, Container, Percent, Plan, pack }
import ../bench/cartons { Cargo, parcels }

pub data TooSlow { name: Text }

pub fn timed_pack(
  name: Str,
  boxes: [Box],
  container: Container,
  min_support: Percent = 75,
) -> (Plan, Duration) {
  start = Clock.monotonic()
  plan = pack(boxes, [container], min_support)
  time = Clock.monotonic() - start
  Console.print("{name}: left {plan.leftovers.size} of {boxes.size}, in {time.ms()} ms")
  (plan, time)
}

pub fn pack_within(
  allowed: Duration,
  name: Str,
  boxes: [Box],
  container: Container,
  min_support: Percent = 75,
) -> ignorable Plan {
  (plan, time) = timed_pack(name, boxes, container, min_support)
  if time > allowed { fail TooSlow { name } }
  plan
}

// These parcels have load limits and stops, which makes them the slowest with no door.
pub fn time_for_parcels(count: Size) -> Duration {
  start = Clock.monotonic()
  placed = Cargo { ..parcels, count, kinds: count, has_rules: true }.outcome().placed
  time = Clock.monotonic() - start
  Console.print("parcels: left {count - placed} of {count}, in {time.ms()} ms")
  time
}
