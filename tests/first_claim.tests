// Boxes that only some of the containers could take.

import stacking { Box, Container, Door, Leftover, Plan, pack }

fn box(length: Int, width: Int, height: Int) -> Box { Box { length, width, height, weight: 1 } }

// Each load's container, and the ids of its boxes.
fn contents(plan: Plan) -> List<(Int, List<Int>)> {
  plan.loads.map(load => (Int(load.container_id), load.placements.map(it => Int(it.id))))
}

const crate = box(1200, 1000, 1000)
const pole = box(2400, 100, 100)
const long = Container { length: 2400, width: 1000, height: 1000 }
const short = Container { ..long, length: 1200 }

test "a pole gets the only container that holds it, if the crates can go in others" {
  plan = pack([crate, crate, pole], [long, short, short])
  expect plan.leftovers == [] and contents(plan) == [(0, [2]), (1, [0]), (2, [1])]
}

test "with no other container, the crates go in and the pole is left over" {
  plan = pack([crate, crate, pole], [long])
  expect plan.leftovers == [Leftover { id: 2, reason: :no_room }]
}

test "cartons leave room in the van for a pole, with doors or without" {
  van = Container { length: 3400, width: 1700, height: 1800 }
  var containers = [van] + List.filled(4, Container { length: 2400, width: 1500, height: 1300 })
  if each(false, true) {
    for edit it in containers { it.door = Door { width: it.width, height: it.height } }
  }

  plan = pack(List.filled(100, box(600, 400, 450)) + [box(3000, 200, 100)], containers)
  expect plan.leftovers == []
  expect plan.loads[0].container_id == 0 and plan.loads[0].placements.any(it => it.id == 100)
}

test "a pole gets no first claim if that would place less" {
  tiny = Container { length: 1, width: 1, height: 1 }
  expect contents(pack([crate, crate, pole], [long, short, tiny])) == [(0, [0, 1])]
}

test "a pole gets no first claim if every container is in use" {
  boxes = [box(1200, 1000, 500), box(1200, 1000, 500), pole]
  frail = Container { ..long, max_weight: 1 }
  expect contents(pack(boxes, [frail, short])) == [(0, [0]), (1, [1])]
  expect contents(pack(boxes, [frail, short, short])) == [(0, [2]), (1, [0, 1])]
}

test "a box has no claim on a container if a later one could take it, even one that gets full" {
  beam = box(2400, 600, 600)
  plan = pack([crate, crate, beam, beam], [long, long, short, short])
  expect contents(plan) == [(0, [0, 1]), (1, [2])] and plan.leftovers.map(it => it.id) == [3]
}
