// Cargo of equal boxes that's known to fit in plain rows.

import random
import stacking { Box, Container, Door, Reach, any_side_up, pack }
import ./helpers { twenty_foot }
import ./reasons { sides }

test "boxes that can bear nothing all stand on end in one crate" {
  box = Box { length: 30, width: 20, height: 10, weight: 1, max_load: 0, orientations: any_side_up }
  crate = Container { length: 60, width: 40, height: 30 }
  plan = pack(List.filled(12, box), [crate, crate, crate])
  expect plan.leftovers == [] and plan.loads.map(load => load.container_id) == [0]
  expect plan.loads[0].placements.all(it => it.space.z == 0 and it.space.height == 30)
}

test "a container with no door takes rows that are as high as their load limit allows" {
  (count, max_load) = each((435, 30), (308, 10))
  carton = Box { length: 600, width: 400, height: 200, weight: 10, orientations: any_side_up }
  expect pack(List.filled(count, Box { ..carton, max_load }), [twenty_foot]).leftovers.size == 0
}

test "cartons for two stops all go in one van, in whatever order they're listed" {
  carton = Box { length: 800, width: 400, height: 300, weight: 10, orientations: any_side_up }
  (run, first) = each((48, 0), (48, 1), (1, 0))
  boxes = List.filled_by(96, i => Box { ..carton, stop: 1 + (first + i / run) % 2 })
  van = Container { length: 3400, width: 1700, height: 1800 }
  plan = pack(boxes, [van, van])
  expect plan.leftovers == [] and plan.loads.map(load => load.container_id) == [0]
}

test "an odd box among the cartons doesn't spoil their rows" {
  carton = Box { length: 600, width: 400, height: 200, weight: 10, orientations: any_side_up }
  mast = Box { length: 9000, width: 100, height: 100, weight: 10 }
  plan = pack([mast] + List.filled(435, Box { ..carton, max_load: 30 }), [twenty_foot])
  expect plan.leftovers.map(leftover => leftover.id) == [0]
}

fn some_box(edit rng: random.Rng, has_limit: Bool) -> Box {
  var orientations = copy any_side_up[..]
  rng.shuffle(edit orientations)
  box = Box {
    length: 2 + rng.below(6),
    width: 2 + rng.below(6),
    height: 2 + rng.below(6),
    weight: 1 + rng.below(10),
    orientations: orientations[..1 + rng.below(6)],
  }

  if has_limit { Box { ..box, max_load: rng.below(8 * box.weight) } } else { box }
}

fn some_bin(edit rng: random.Rng, has_door: Bool) -> Container {
  bin = Container { length: 5 + rng.below(16), width: 5 + rng.below(16), height: 5 + rng.below(16) }
  if not has_door { return bin }
  reach = if rng.below(4) == 0 { none } else { Reach.of(rng.below(8)) }
  Container { ..bin, door: Door { width: 4 + rng.below(5), height: 4 + rng.below(5), reach } }
}

fn count_in_rows(box: Box, bin: Container) -> Int {
  var count = 0
  for orientation in box.orientations {
    (length, width, height) = sides(box, orientation)
    if bin.door is some(door) and (width > door.width or height > door.height) { continue }
    layers = min(bin.height / height, 1 + box.max_load / box.weight)
    count = max(count, (bin.length / length) * (bin.width / width) * layers)
  }

  count
}

test "boxes that differ only in their stops all go in a container that holds their rows" (
  seed: u32,
) {
  var rng = random.new(seed)
  for has_door in [false, true] {
    for has_limit in [false, true] {
      for _ in 0..20 {
        box = some_box(edit rng, has_limit)
        bin = some_bin(edit rng, has_door)

        // The rows may be full or a few short, and any stops may come in any order.
        missing = if rng.below(4) == 0 { 1 + rng.below(2) } else { 0 }
        count = max(count_in_rows(box, bin) - missing, 0)
        stops = if rng.below(2) == 0 { 1 } else { 2 + rng.below(3) }
        var boxes = List.filled_by(count, _ => Box { ..box, stop: rng.below(stops) })
        if rng.below(2) == 0 { boxes.sort_by(it => it.stop) }

        // It may be the only container, or have no weight to spare and another after it.
        exact = Container { ..bin, max_weight: count * box.weight }
        containers: List<Container> = if rng.below(2) == 0 { [bin] } else { [exact, bin] }
        plan = pack(boxes, containers, 1 + rng.below(100))
        expect plan.leftovers == [] and plan.loads.all(load => load.container_id == 0)
      }
    }
  }
}
