import random
import ./cargo { Container, Length, Weight, heaviest }

fn plank(length: Length, weight: Weight, max_load: Weight) -> Box {
  Box { length, width: 1, height: 1, weight, max_load }
}

// A space on the floor needs no support, so this judges only the weight on the contacts.
fn WeakSpots.rules_out(self, load: Load, rests_on: [Contact], weight: Weight) -> Bool {
  @cap(load, Space { x: 0, y: 0, z: 0, length: 1, width: 1, height: 1 }, rests_on).rules_out(weight)
}

// Some of the load's latest boxes, whether or not one box could touch them all.
fn some_contacts(load: Load, edit rng: random.Rng) -> List<Contact> {
  var rests_on = List<Contact>()
  for step in max(load.placements.size - 6, 0)..load.placements.size {
    if rng.below(3) == 0 { rests_on.push(Contact { step, area: 1 + rng.below(4) }) }
  }

  rests_on
}

test "as a stack grows, it refuses just what the load does, and remembers why" (seed: u32) {
  var rng = random.new(seed), weak_spots = WeakSpots.new()
  var load = Load.empty(0, Container { length: 12, width: 1, height: 99 }, 1)
  for id in reverse 0..40 {
    next = plank(1 + rng.below(5), rng.below(4), rng.below(40))
    _ = load.add(id, next, :upright, rng.below(8), 0) catch _ { continue }
    for _ in 0..10 {
      rests_on = some_contacts(load, edit rng)
      box = plank(1, rng.below(30), 0)
      if load.gains_from(box, rests_on) succeeds {
        expect weak_spots.check_weight(load, box, rests_on) succeeds
        expect not weak_spots.rules_out(load, rests_on, box.weight)
      } else {
        expect weak_spots.check_weight(load, box, rests_on) fails :would_crush(_)
        heavier = Box { ..box, weight: 2 * box.weight }
        expect weak_spots.find_crushed(load, heavier, rests_on) is not none
        expect weak_spots.rules_out(load, rests_on, heavier.weight)
      }
    }
  }
}

test "a box that was found too weak still takes all that it has the strength for" {
  limit = each(1, 1000, heaviest - 1)
  var weak_spots = WeakSpots.new(), rests_on = List<Contact>()
  var load = Load.empty(0, Container { length: 11, width: 1, height: 3 }, 100)
  _ = load.add(20, plank(11, 0, limit), :upright, 0, 0)
  for x in 0..11 {
    _ = load.add(x, plank(1, 0, heaviest), :upright, x, 0)
    rests_on.push(Contact { step: x + 1, area: 1 })
  }

  for _ in 0..2 {
    expect weak_spots.check_weight(load, plank(11, limit + 1, 0), rests_on) fails :would_crush(20)
    expect weak_spots.check_weight(load, plank(11, limit, 0), rests_on) succeeds
    expect not weak_spots.rules_out(load, rests_on, limit)
  }
}

test "a place with too little support rules out even a box that weighs nothing" {
  var load = Load.empty(0, Container { length: 4, width: 1, height: 2 }, 75)
  _ = load.add(0, plank(3, 1, 0), :upright, 0, 0)
  space = Space { x: 0, y: 0, z: 1, length: 4, width: 1, height: 1 }
  expect WeakSpots.new().cap(load, space, [Contact { step: 0, area: 3 }]) == :up_to(heaviest)
  expect WeakSpots.new().cap(load, space, [Contact { step: 0, area: 2 }]) == :unsupported
  expect Cap.unsupported.rules_out(0) and not Cap.up_to(0).rules_out(0)
}
