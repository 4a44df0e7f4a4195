// Cargo of equal boxes that's known to fit in plain rows.

import stacking { Box, Container, any_side_up, pack }
import ./helpers { twenty_foot }

test "boxes that can bear nothing all stand on end in one crate" {
  box = Box { length: 30, width: 20, height: 10, weight: 1, max_load: 0, orientations: any_side_up }
  crate = Container { length: 60, width: 40, height: 30 }
  plan = pack(List.filled(12, box), [crate, crate, crate])
  expect plan.leftovers == [] and plan.loads.map(load => load.container_id) == [0]
  expect plan.loads[0].placements.all(it => it.space.z == 0 and it.space.height == 30)
}

test "a container with no door takes rows that are as high as their load limit allows" {
  (count, max_load) = each((435, 30), (308, 10))
  carton = Box { length: 600, width: 400, height: 200, weight: 10, orientations: any_side_up }
  expect pack(List.filled(count, Box { ..carton, max_load }), [twenty_foot]).leftovers.size == 0
}

test "cartons for two stops all go in one van, in whatever order they're listed" {
  carton = Box { length: 800, width: 400, height: 300, weight: 10, orientations: any_side_up }
  (run, first) = each((48, 0), (48, 1), (1, 0))
  boxes = List.filled_by(96, i => Box { ..carton, stop: 1 + (first + i / run) % 2 })
  van = Container { length: 3400, width: 1700, height: 1800 }
  plan = pack(boxes, [van, van])
  expect plan.leftovers == [] and plan.loads.map(load => load.container_id) == [0]
}

test "an odd box among the cartons doesn't spoil their rows" {
  carton = Box { length: 600, width: 400, height: 200, weight: 10, orientations: any_side_up }
  mast = Box { length: 9000, width: 100, height: 100, weight: 10 }
  plan = pack([mast] + List.filled(435, Box { ..carton, max_load: 30 }), [twenty_foot])
  expect plan.leftovers.map(leftover => leftover.id) == [0]
}
