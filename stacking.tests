type Side = Int where 1 <= it <= 4
data Sample { sides: (Side, Side, Side), weight: Side, max_load: Side, stop: Side }

fn Sample.box(self) -> Box {
  (length, width, height) = @sides
  Box { length, width, height, weight: @weight, max_load: @max_load, stop: @stop }
}

fn volume_left(plan: Plan, boxes: [Box]) -> Int {
  plan.leftovers.sum(it => boxes[it.id].length * boxes[it.id].width * boxes[it.id].height)
}

test "the plan is the first that leaves the least volume, in the fewest containers" (
  samples: List<Sample>,
  count: Side,
  has_door: Bool,
) {
  boxes = samples.map(sample => sample.box())
  door: Door? = if has_door { Door { width: 4, height: 3, reach: 1 } } else { none }
  containers = List.filled(count, Container { length: 5, width: 4, height: 6, door })
  is_mostly_one_size =
    samples.any(one => 2 * samples.count(other => other.sides == one.sides) > samples.size)
  plans = Strategy.all
    .filter(strategy => has_door or is_mostly_one_size or strategy is not :plain_walls)
    .map(strategy => pack_by(strategy, boxes, containers, 75, LastContainers()))
  expect plans.min_by(plan => (volume_left(plan, boxes), plan.loads.size))
    == pack(boxes, containers)
}

test "first claims are only used if a box is left, a container is empty and the plan is better" (
  samples: List<Sample>,
  bins: List<(Side, Side, Side, Side, Side?)>,
) {
  boxes = samples.map(sample => sample.box())
  containers = bins.map(((length, width, height, half_weight, opening)) => Container {
    length,
    width,
    height,
    max_weight: 2 * half_weight,
    door: opening.map(side => Door { width: side, height: side }),
  })

  // A container could take a box if it does when that's all there is.
  var last_containers = LastContainers()
  for id, box in boxes {
    for container_id, container in containers {
      if pack([box], [container]).leftovers.is_empty() { last_containers[id] = container_id }
    }
  }

  var plans: List<Plan> = [best_plan(boxes, containers, 75, LastContainers())]
  if plans[0].leftovers.size > 0 and plans[0].loads.size < containers.size {
    plans.push(best_plan(boxes, containers, 75, last_containers))
  }

  expect plans.min_by(plan => (volume_left(plan, boxes), plan.loads.size))
    == pack(boxes, containers)
}

test "volumes are compared exactly, even in the largest containers" {
  side = cargo.longest
  hold = Container { length: side, width: side, height: side }
  full = Box { length: side, width: side, height: side, weight: 0, max_load: 0 }
  half = Box { ..full, height: side / 2 + 1 }
  speck = Box { ..full, length: 1, width: 1, height: 1 }
  rising: List<List<Box>> = [
    [half],
    [full],
    [full, speck],
    [half, half],
    [full, half],
    [half, half, half],
    [full, full],
  ]
  merits = rising.map(boxes => pack(boxes, [hold, hold, hold]).merit())
  for i in 1..merits.size { expect merits[i - 1] < merits[i] }
}
