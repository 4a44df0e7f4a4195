// Checks whole plans against the spec's words. It works one unit cell at a time, and shares no
// geometry or arithmetic with the package.

import random
import ./reasons { audit_reasons, sides }
import stacking {
  Box, Container, Door, Load, Orientation, Percent, Placement, Plan, Reason, Refusal, any_side_up,
  pack,
}

pub fn audit(boxes: [Box], containers: [Container], min_support: Percent) -> ignorable Plan {
  plan = pack(boxes, containers, min_support)
  var ids = plan.leftovers.map(leftover => Int(leftover.id))
  for index, load in plan.loads {
    expect index == 0 or plan.loads[index - 1].container_id < load.container_id
    expect load.placements.size > 0
    for placed in load.placements {
      ids.push(placed.id)
      expect placed.box == boxes[placed.id]
      audit_orientation(placed)
    }

    audit_load(load, containers[load.container_id], min_support)
    audit_unloading(load)
  }

  expect ids.sorted() == List.filled_by(boxes.size, id => id)
  expect plan.leftovers.map(leftover => leftover.id).is_sorted()
  audit_reasons(plan, boxes, containers, min_support)
  plan
}

fn audit_orientation(placed: Placement) {
  box = placed.box
  space = placed.space
  expect box.orientations.has(placed.orientation)
  expect (space.length, space.width, space.height) == sides(box, placed.orientation)
}

fn audit_load(load: Load, container: Container, min_support: Percent) {
  // Each box has a list of the boxes that it touches from above, with an entry for each cell.
  var owners = Map<(Int, Int, Int), Int>(), supporters = List<List<Int>>()
  for step, placed in load.placements {
    space = placed.space
    expect space.x + space.length <= container.length and space.y + space.width <= container.width
    expect space.z + space.height <= container.height

    var touched = List<Int>()
    for x in space.x..space.x + space.length {
      for y in space.y..space.y + space.width {
        // Nothing that was loaded earlier is in this box or anywhere above it.
        for z in space.z..container.height { expect not owners.has((x, y, z)) }
        for z in space.z..space.z + space.height { owners[(x, y, z)] = step }
        if owners.get((x, y, space.z - 1)) is some(below) { touched.push(below) }
      }
    }

    expect space.z == 0 or touched.size * 100 >= space.length * space.width * min_support
    expect touched.all(below => load.placements[below].box.stop >= placed.box.stop)
    expect placed.rests_on.sum(contact => contact.area) == touched.size
    expect placed.rests_on.all(contact => touched.count(it => it == contact.step) == contact.area)
    supporters.push(touched)
  }

  if container.door is some(door) { audit_door(load, door, owners) }
  audit_weights(load, supporters)
  expect load.weight == load.placements.sum(placed => placed.box.weight)
  expect load.weight <= container.max_weight
}

fn audit_unloading(load: Load) {
  var stops = load.placements.map(it => it.box.stop).sorted()
  stops.dedup()
  last_first = load.placements.reversed()
  expect load.unloading_order()
    == stops.flat_map(stop => last_first.filter(it => it.box.stop == stop).map(it => it.id))
}

// Whatever is in a box's way is loaded after it, and leaves no later.
fn audit_door(load: Load, door: Door, owners: Map<(Int, Int, Int), Int>) {
  for step, placed in load.placements {
    space = placed.space
    expect space.width <= door.width and space.height <= door.height
    face = space.x + space.length
    for (x, y, z), other in owners {
      if not (space.y <= y < space.y + space.width) { continue }
      is_above = space.x <= x < face and z >= space.z + space.height
      is_in_front = x >= face and space.z <= z < space.z + space.height
      if is_above or is_in_front or (door.reach is some(reach) and x - face >= reach) {
        expect other > step and load.placements[other].box.stop <= placed.box.stop
      }
    }
  }
}

// The margins are for the floats' own rounding here, and for weight_on's rounding to a whole unit.
fn audit_weights(load: Load, supporters: [List<Int>]) {
  carried = weights_on(load.placements, supporters)
  for step, placed in load.placements {
    expect carried[step] <= F64(placed.box.max_load) + 1e-9
    expect (carried[step] - F64(load.weight_on(step))).abs() < 0.501
  }
}

// Each cell of contact takes an equal part of the weight.
fn weights_on(placements: [Placement], supporters: [List<Int>]) -> List<F64> {
  var carried = List.filled(supporters.size, 0.0)
  for step, placed in reverse placements {
    total = carried[step] + F64(placed.box.weight)
    for below in supporters[step] { carried[below] += total / F64(supporters[step].size) }
  }

  carried
}

type Side = Int where 1 <= it <= 6
type Small = Int where 0 <= it <= 12

data Lot {
  count: Side,
  sides: (Side, Side, Side),
  weight: Small,
  max_load: u8,
  stop: Side,
  orientations: (Orientation, List<Orientation>),
}

fn Lot.boxes(self) -> List<Box> {
  List.filled(@count, Box {
    length: @sides.0,
    width: @sides.1,
    height: @sides.2,
    weight: @weight,
    max_load: @max_load,
    orientations: [@orientations.0] + @orientations.1,
    stop: @stop,
  })
}

test "small plans keep every rule" (
  lots: List<Lot>,
  bins: List<(Side, Side, Side, u8)>,
  min_support: Percent,
) {
  containers = bins.map(((length, width, height, max_weight)) => Container {
    length,
    width,
    height,
    max_weight,
  })

  audit(lots.flat_map(lot => lot.boxes()), containers, min_support)
}

test "small plans keep every rule, in a mix of containers with and without doors" (
  lots: List<Lot>,
  bins: List<(Side, Side, Side, u8, (Side, Side, Small?)?)>,
  min_support: Percent,
) {
  containers = bins.map(((length, width, height, max_weight, opening)) => Container {
    length,
    width,
    height,
    max_weight,
    door: opening.map(it => Door { width: it.0, height: it.1, reach: it.2 }),
  })

  audit(lots.flat_map(lot => lot.boxes()), containers, min_support)
}

// Generated inputs are mostly small, so these have enough boxes to make tall, interlocking stacks.
fn crowd(seed: Int) -> List<Box> {
  var rng = random.new(seed), boxes = List<Box>()
  while boxes.size < 120 {
    box = Box {
      length: 1 + rng.below(5),
      width: 1 + rng.below(5),
      height: 1 + rng.below(2),
      weight: rng.below(20),
      max_load: rng.below(120),
      orientations: any_side_up[..1 + rng.below(6)],
      stop: rng.below(3),
    }

    boxes.grow_by(1 + rng.below(4), box)
  }

  boxes
}

const crate = Container { length: 9, width: 7, height: 10 }

test "crowded plans keep every rule" (seed: u32, min_support: Percent) {
  audit(crowd(seed), [Container { ..crate, max_weight: 150 }, crate], min_support)
}

// A crowd nearly always has a side of 1, and then no corner is closed for being too thin.
test "crowded plans of thicker boxes keep every rule" (seed: u32, min_support: Percent) {
  boxes = crowd(seed)
    .map(box => Box { ..box, length: box.length + 1, width: box.width + 1, height: box.height + 1 })
  audit(boxes, [Container { length: 13, width: 11, height: 10 }], min_support)
}

// These leave a corner at nearly every height beside their stacks.
test "crowded plans of flat boxes keep every rule" (
  seed: u32,
  has_door: Bool,
  reach: Small?,
  min_support: Percent,
) {
  boxes = crowd(seed).map(box => Box {
    ..box,
    length: box.length + 1,
    width: box.width + 1,
    weight: 0,
    orientations: any_side_up[..2],
  })

  door: Door? = if has_door { Door { width: 7, height: 4, reach } } else { none }
  audit(boxes, [Container { length: 12, width: 7, height: 24, door }], min_support)
}

// The search only remembers its refusals once a load has 150 boxes.
test "large loads of weak cartons leave out none that a corner would take" {
  set_time_limit(120s)
  seed = each(0..8)
  var rng = random.new(seed)
  carton = Box { length: 3, width: 2, height: 1, weight: 1, max_load: 40 }
  boxes = List.filled_by(260, _ => Box { ..carton, weight: 1 + rng.below(20), stop: rng.below(2) })
  door: Door? = if seed % 2 == 0 { Door { width: 9, height: 9, reach: seed } } else { none }
  plan = audit(boxes, [Container { length: 19, width: 13, height: 12, door }], 30 + 10 * seed)
  expect plan.loads[0].placements.size > 160
  expect plan.leftovers.any(it => it.reason is :would_crush(_))
}

test "crowded plans are tall, and meet each rule about stacking" {
  var reasons = List<Reason>(), bridges = 0
  for seed in 0..20 {
    plan = audit(crowd(seed), [crate], 75)
    bridges += plan.loads[0].placements.count(it => it.rests_on.size > 1 and it.space.z > 3)
    for leftover in plan.leftovers { reasons.push(leftover.reason) }
  }

  expect bridges > 20
  expect reasons.has(:no_room) and reasons.has(:unsupported)
  expect reasons.any(it => it is :would_block(_)) and reasons.any(it => it is :would_crush(_))
  expect not reasons.has(:no_container)
    and not reasons.has(:too_large)
    and not reasons.has(:too_heavy)
}

test "crowded plans keep every rule behind a door" (
  seed: u32,
  reach: Small?,
  min_support: Percent,
) {
  van = Container { ..crate, length: 14, door: Door { width: 4, height: 4, reach } }
  audit(crowd(seed), [Container { ..van, max_weight: 150 }, van], min_support)
}

test "crowded plans behind a door meet each rule about it" {
  var reasons = List<Reason>()
  for seed in 0..20 {
    van = Container { ..crate, door: Door { width: 4, height: 3, reach: seed % 5 } }
    for leftover in audit(crowd(seed), [van], 75).leftovers { reasons.push(leftover.reason) }
  }

  expect reasons.has(:wont_pass_door) and reasons.any(it => it is :out_of_reach(_))
  expect reasons.any(it => it is :would_block(_)) and reasons.any(it => it is :would_crush(_))
}

test "a pallet that's rated for all of its cargo never keeps a box out" (seed: u32) {
  var rng = random.new(seed)
  cargo = List.filled_by(30, _ => Box {
    length: 3 + rng.below(12),
    width: 3 + rng.below(12),
    height: 1,
    weight: 1 + rng.below(20),
  })

  max_load = cargo.sum(box => box.weight)
  pallet = Box { length: 20, width: 30, height: 1, weight: 1, max_load, stop: 2 }

  // There's room for a single tower, and the least support will do.
  plan = audit([pallet] + cargo, [Container { length: 20, width: 30, height: 31 }], 1)
  expect plan.leftovers == []
}

// The audit can't visit every cell of a huge plan, so that is compared with a small one.
test "a plan is the same in units so fine that they reach the limits" (seed: u32) {
  scale = 100_000_000
  boxes = crowd(seed)
  coarse = audit(boxes, [crate], 75).loads[0]
  scaled = boxes.map(box => Box {
    ..box,
    length: box.length * scale,
    width: box.width * scale,
    height: box.height * scale,
  })

  fine = pack(scaled, [
    Container {
      length: crate.length * scale,
      width: crate.width * scale,
      height: crate.height * scale,
    },
  ]).loads[0]
  expect fine.placements.map(
    it => (it.id, it.orientation, it.space.x / scale, it.space.y / scale, it.space.z / scale)
  )
    == coarse.placements.map(
      it => (it.id, it.orientation, Int(it.space.x), Int(it.space.y), Int(it.space.z))
    )
}

test "any values that the types allow get a plan, with fitting reasons" (
  boxes: List<Box>,
  containers: List<Container>,
  min_support: Percent,
) {
  audit_reasons(pack(boxes, containers, min_support), boxes, containers, min_support)
}

// Why these boxes couldn't be left where they are, with no others.
fn refusal_for(staying: [Placement], min_support: Percent) -> Refusal? {
  var tops = Map<(Int, Int, Int), Int>(), supporters = List<List<Int>>()
  for step, placed in staying {
    space = placed.space
    var touched = List<Int>()
    for x in space.x..space.x + space.length {
      for y in space.y..space.y + space.width {
        tops[(x, y, space.z + space.height)] = step
        if tops.get((x, y, space.z)) is some(below) { touched.push(below) }
      }
    }

    if space.z > 0 and touched.size * 100 < space.length * space.width * min_support {
      return :unsupported(placed.id)
    }

    supporters.push(touched)
  }

  carried = weights_on(staying, supporters)
  for step, placed in reverse staying {
    if carried[step] > F64(placed.box.max_load) + 1e-9 { return :crushed(placed.id) }
  }

  none
}

// Tries to take a few random boxes off, again and again, and returns how each request ended.
fn audit_removals(take load: Load, seed: Int) -> List<Refusal?> {
  var rng = random.new(seed), outcomes = List<Refusal?>()
  while outcomes.size < 20 and not load.placements.is_empty() {
    ids = List.filled_by(1 + rng.below(3), _ => load.placements[rng.below(load.placements.size)].id)
    staying = load.placements.filter(placed => not ids.has(placed.id))
    expected = refusal_for(staying, load.min_support)
    outcomes.push(expected)
    rest = load.without(ids) catch refusal {
      expect expected == refusal
      continue
    }

    expect expected is none and load.without(ids.reversed() + ids) == rest
    expect rest.placements.map(it => Placement { ..it, rests_on: [] })
      == staying.map(it => Placement { ..it, rests_on: [] })
    expect rest.volume() == staying.sum(placed => placed.box.volume())
    audit_load(rest, load.container, load.min_support)
    audit_unloading(rest)
    load = rest
  }

  outcomes
}

test "boxes come off a crowded load unless one that stays would fall or be crushed" (
  seed: u32,
  has_door: Bool,
  reach: Small?,
  min_support: Percent,
) {
  door: Door? = if has_door { Door { width: 5, height: 5, reach } } else { none }
  _ = audit_removals(pack(crowd(seed), [Container { ..crate, door }], min_support).loads[0], seed)
}

test "requests for crowded loads are often met, and often refused for each reason" {
  var outcomes = List<Refusal?>()
  for seed in 0..200 {
    outcomes += audit_removals(pack(crowd(seed), [crate], 10).loads[0], seed)
  }

  expect outcomes.count(it => it is none) > 20
  expect outcomes.count(it => it is some(:unsupported(_))) > 20
  expect outcomes.count(it => it is some(:crushed(_))) > 20
}

test "any load can be taken off from the top, whatever its sizes and weights" (
  boxes: List<Box>,
  containers: List<Container>,
  min_support: Percent,
) {
  for load in pack(boxes, containers, min_support).loads {
    for step in 0..load.placements.size {
      rest = load.without(load.placements[step..].map(placed => placed.id))
      expect rest.placements == load.placements[..step]
    }
  }
}
