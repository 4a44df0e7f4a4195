// Fails if a large cargo of weak cartons of one size is placed in other numbers than it used to be,
// or if any is left over for another reason than crushing. This has no limit on time.

import stacking { Box, Container, any_side_up, this_side_up }
import ../bench/hard_cargo { carton_on_end, twenty_foot, twenty_foot_door, weighed_carton }
import ./speed { timed_pack }

pub data WrongLeftovers { name: Text }

pub fn check_weak_cartons() {
  weighed = List.filled_by(10_000, weighed_carton)
  equal = List.filled(15_000, Box { ..carton_on_end, orientations: any_side_up })
  larger = weighed[..5000].map(box => Box { ..box, length: 300, width: 200, height: 150 })
  upright = weighed.map(box => Box { ..box, orientations: this_side_up })
  with_door = Container { ..twenty_foot, door: twenty_foot_door }

  check_leftovers("weighed cartons", weighed, twenty_foot, would_crush: 4199)
  check_leftovers("equal cartons", equal, twenty_foot, would_crush: 0)
  check_leftovers("larger cartons", larger, twenty_foot, would_crush: 2749)
  check_leftovers("upright cartons", upright, twenty_foot, would_crush: 5969)
  check_leftovers("cartons through a door", weighed[..6000], with_door, would_crush: 433)
}

fn check_leftovers(name: Str, boxes: [Box], container: Container, would_crush: Size) {
  (plan, _) = timed_pack(name, boxes, container)
  if plan.leftovers.size != would_crush
      or plan.leftovers.any(it => it.reason is not :would_crush(_)) {
    fail WrongLeftovers { name }
  }
}
