// Boxes that only some of the containers could take.

import random
import stacking { Box, Container, Door, Leftover, Percent, pack }
import ./audit { audit }
import ./helpers { carton, contents, cube }

const crate = carton(1200, 1000, 1000)
const pole = carton(2400, 100, 100)
const long = Container { length: 2400, width: 1000, height: 1000 }
const short = Container { ..long, length: 1200 }

test "a pole gets the only container that holds it, if the crates can go in others" {
  plan = pack([crate, crate, pole], [long, short, short])
  expect plan.leftovers == [] and contents(plan) == [(0, [2]), (1, [0]), (2, [1])]
}

test "with no other container, the crates go in and the pole is left over" {
  plan = pack([crate, crate, pole], [long])
  expect plan.leftovers == [Leftover { id: 2, reason: :no_room }]
}

test "cartons leave room in the van for a pole, with doors or without" {
  van = Container { length: 3400, width: 1700, height: 1800 }
  var containers = [van] + List.filled(4, Container { length: 2400, width: 1500, height: 1300 })
  if each(false, true) {
    for edit it in containers { it.door = Door { width: it.width, height: it.height } }
  }

  plan = pack(List.filled(100, carton(600, 400, 450)) + [carton(3000, 200, 100)], containers)
  expect plan.leftovers == []
  expect plan.loads[0].container_id == 0 and plan.loads[0].placements.any(it => it.id == 100)
}

test "a pole gets no first claim if that would place less" {
  tiny = Container { length: 1, width: 1, height: 1 }
  expect contents(pack([crate, crate, pole], [long, short, tiny])) == [(0, [0, 1])]
}

test "a pole gets no first claim if every container is in use" {
  boxes = [carton(1200, 1000, 500), carton(1200, 1000, 500), pole]
  frail = Container { ..long, max_weight: 1 }
  expect contents(pack(boxes, [frail, short])) == [(0, [0]), (1, [1])]
  expect contents(pack(boxes, [frail, short, short])) == [(0, [2]), (1, [0, 1])]
}

test "a box has no claim on a container if a later one could take it, even one that gets full" {
  beam = carton(2400, 600, 600)
  plan = pack([crate, crate, beam, beam], [long, long, short, short])
  expect contents(plan) == [(0, [0, 1]), (1, [2])] and plan.leftovers.map(it => it.id) == [3]
}

test "a lamp gets the only container that lets it in" {
  open_top = Container { length: 10, width: 10, height: 20 }
  locker = Container { ..open_top, door: Door { width: 10, height: 10 } }
  plan = pack([cube, cube, carton(5, 5, 15)], [open_top, locker, locker])
  expect plan.leftovers == [] and contents(plan) == [(0, [2]), (1, [0, 1])]
}

test "an ingot gets the only container that allows its weight" {
  ingot = Box { ..carton(5, 5, 5), weight: 50, max_load: 0 }
  strong = Container { length: 20, width: 10, height: 10, max_weight: 50 }
  plan = pack([cube, cube, ingot], [strong, Container { ..strong, max_weight: 10 }])
  expect plan.leftovers == [] and contents(plan) == [(0, [2]), (1, [0, 1])]
}

test "a board with first claim goes in first, and only takes boxes on top that leave no later" {
  cubes = List.filled(6, Box { ..cube, stop: 2 })
  small = Container { length: 20, width: 10, height: 20 }
  containers = [Container { ..small, length: 30 }, small, small, small]
  expect contents(pack(cubes + [carton(30, 10, 1)], containers))
    == [(0, [6]), (1, [0, 1, 2, 3]), (2, [4, 5])]
  expect contents(pack(cubes + [carton(30, 10, 1, stop: 2)], containers))
    == [(0, [6, 0, 1, 2]), (1, [3, 4, 5])]
}

test "nothing is left over if each odd box has its own container, and others are plenty" (
  seed: u32,
  min_support: Percent,
) {
  var rng = random.new(seed)
  plain = Container {
    length: 6,
    width: 6,
    height: 6,
    max_weight: 99,
    door: Door { width: 4, height: 4 },
  }

  speck = Box { length: 1, width: 1, height: 1, weight: 1, max_load: 0, stop: rng.below(3) }
  odd_ones = [
    (Box { ..speck, length: 7 }, Container { ..plain, length: 8 }),
    (Box { ..speck, height: 6 }, Container { ..plain, door: none }),
    (Box { ..speck, weight: 100 }, Container { ..plain, max_weight: 100 }),
  ]

  var boxes = List.filled_by(rng.below(40), _ => Box {
    length: 2 + rng.below(3),
    width: 2 + rng.below(3),
    height: 2 + rng.below(3),
    weight: 1 + rng.below(9),
    max_load: rng.below(300),
    stop: rng.below(3),
  })

  var containers = List.filled(boxes.size + 1, plain)
  for (box, container) in odd_ones {
    if rng.below(3) == 0 { continue }
    boxes.insert(rng.below(boxes.size + 1), box)
    containers.insert(rng.below(min(containers.size, 5)), container)
  }

  expect audit(boxes, containers, min_support).leftovers == []
}
