// Puts drawn cargo through the audit.

import random
import stacking { Box, Container, Door, Percent, Reason, any_side_up, pack }
import ./audit { audit }
import ./generators { Lot, Side, Small, crate, crowd }
import ./reasons { audit_reasons }

test "small plans keep every rule" (
  lots: List<Lot>,
  bins: List<(Side, Side, Side, u8)>,
  min_support: Percent,
) {
  containers = bins.map(((length, width, height, max_weight)) => Container {
    length,
    width,
    height,
    max_weight,
  })

  audit(lots.flat_map(lot => lot.boxes()), containers, min_support)
}

test "small plans keep every rule, in a mix of containers with and without doors" (
  lots: List<Lot>,
  bins: List<(Side, Side, Side, u8, (Side, Side, Small?)?)>,
  min_support: Percent,
) {
  containers = bins.map(((length, width, height, max_weight, opening)) => Container {
    length,
    width,
    height,
    max_weight,
    door: opening.map(it => Door { width: it.0, height: it.1, reach: it.2 }),
  })

  audit(lots.flat_map(lot => lot.boxes()), containers, min_support)
}

test "crowded plans keep every rule" (seed: u32, min_support: Percent) {
  audit(crowd(seed), [Container { ..crate, max_weight: 150 }, crate], min_support)
}

// A crowd nearly always has a side of 1, and then no corner is closed for being too thin.
test "crowded plans of thicker boxes keep every rule" (seed: u32, min_support: Percent) {
  boxes = crowd(seed)
    .map(box => Box { ..box, length: box.length + 1, width: box.width + 1, height: box.height + 1 })
  audit(boxes, [Container { length: 13, width: 11, height: 10 }], min_support)
}

// These leave a corner at nearly every height beside their stacks.
test "crowded plans of flat boxes keep every rule" (
  seed: u32,
  has_door: Bool,
  reach: Small?,
  min_support: Percent,
) {
  boxes = crowd(seed).map(box => Box {
    ..box,
    length: box.length + 1,
    width: box.width + 1,
    weight: 0,
    orientations: any_side_up[..2],
  })

  door: Door? = if has_door { Door { width: 7, height: 4, reach } } else { none }
  audit(boxes, [Container { length: 12, width: 7, height: 24, door }], min_support)
}

// The search only remembers its refusals once a load has 150 boxes.
test "large loads of weak cartons leave out none that a corner would take" {
  set_time_limit(120s)
  seed = each(0..8)
  var rng = random.new(seed)
  carton = Box { length: 3, width: 2, height: 1, weight: 1, max_load: 40 }
  boxes = List.filled_by(260, _ => Box { ..carton, weight: 1 + rng.below(20), stop: rng.below(2) })
  door: Door? = if seed % 2 == 0 { Door { width: 9, height: 9, reach: seed } } else { none }
  plan = audit(boxes, [Container { length: 19, width: 13, height: 12, door }], 30 + 10 * seed)
  expect plan.loads[0].placements.size > 160
  expect plan.leftovers.any(it => it.reason is :would_crush(_))
}

test "crowded plans are tall, and meet each rule about stacking" {
  var reasons = List<Reason>(), bridges = 0
  for seed in 0..20 {
    plan = audit(crowd(seed), [crate], 75)
    bridges += plan.loads[0].placements.count(it => it.rests_on.size > 1 and it.space.z > 3)
    for leftover in plan.leftovers { reasons.push(leftover.reason) }
  }

  expect bridges > 20
  expect reasons.has(:no_room) and reasons.has(:unsupported)
  expect reasons.any(it => it is :would_block(_)) and reasons.any(it => it is :would_crush(_))
  expect not reasons.has(:no_container)
    and not reasons.has(:too_large)
    and not reasons.has(:too_heavy)
}

test "crowded plans keep every rule behind a door" (
  seed: u32,
  reach: Small?,
  min_support: Percent,
) {
  van = Container { ..crate, length: 14, door: Door { width: 4, height: 4, reach } }
  audit(crowd(seed), [Container { ..van, max_weight: 150 }, van], min_support)
}

test "crowded plans behind a door meet each rule about it" {
  var reasons = List<Reason>()
  for seed in 0..20 {
    van = Container { ..crate, door: Door { width: 4, height: 3, reach: seed % 5 } }
    for leftover in audit(crowd(seed), [van], 75).leftovers { reasons.push(leftover.reason) }
  }

  expect reasons.has(:wont_pass_door) and reasons.any(it => it is :out_of_reach(_))
  expect reasons.any(it => it is :would_block(_)) and reasons.any(it => it is :would_crush(_))
}

test "a pallet that's rated for all of its cargo never keeps a box out" (seed: u32) {
  var rng = random.new(seed)
  cargo = List.filled_by(30, _ => Box {
    length: 3 + rng.below(12),
    width: 3 + rng.below(12),
    height: 1,
    weight: 1 + rng.below(20),
  })

  max_load = cargo.sum(box => box.weight)
  pallet = Box { length: 20, width: 30, height: 1, weight: 1, max_load, stop: 2 }

  // There's room for a single tower, and the least support will do.
  plan = audit([pallet] + cargo, [Container { length: 20, width: 30, height: 31 }], 1)
  expect plan.leftovers == []
}

// The audit can't visit every cell of a huge plan, so that is compared with a small one.
test "a plan is the same in units so fine that they reach the limits" (seed: u32) {
  scale = 100_000_000
  boxes = crowd(seed)
  coarse = audit(boxes, [crate], 75).loads[0]
  scaled = boxes.map(box => Box {
    ..box,
    length: box.length * scale,
    width: box.width * scale,
    height: box.height * scale,
  })

  fine = pack(scaled, [
    Container {
      length: crate.length * scale,
      width: crate.width * scale,
      height: crate.height * scale,
    },
  ]).loads[0]
  expect fine.placements.map(
    it => (it.id, it.orientation, it.space.x / scale, it.space.y / scale, it.space.z / scale)
  )
    == coarse.placements.map(
      it => (it.id, it.orientation, Int(it.space.x), Int(it.space.y), Int(it.space.z))
    )
}

test "any values that the types allow get a plan, with fitting reasons" (
  boxes: List<Box>,
  containers: List<Container>,
  min_support: Percent,
) {
  audit_reasons(pack(boxes, containers, min_support), boxes, containers, min_support)
}
