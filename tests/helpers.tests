// Short ways to make cargo, and to read a plan.

import stacking { Box, Container, Load, Plan }

pub fn carton(length: Int, width: Int, height: Int, stop: Int = 1) -> Box {
  Box { length, width, height, weight: 1, stop }
}

pub const cube = carton(10, 10, 10)

// In millimeters.
pub const twenty_foot = Container { length: 5898, width: 2352, height: 2393 }

// Each load's container, and the ids of its boxes.
pub fn contents(plan: Plan) -> List<(Int, List<Int>)> {
  plan.loads.map(load => (Int(load.container_id), load.placements.map(it => Int(it.id))))
}

// The id, x and z of each box, in the order of loading.
pub fn spots(load: Load) -> List<(Int, Int, Int)> {
  load.placements.map(placed => (placed.id, placed.space.x, placed.space.z))
}
