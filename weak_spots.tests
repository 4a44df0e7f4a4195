import random
import ./cargo { Container, Length, Weight, heaviest }

fn plank(length: Length, weight: Weight, max_load: Weight) -> Box {
  Box { length, width: 1, height: 1, weight, max_load }
}

// Some of the load's latest boxes, whether or not one box could touch them all.
fn some_contacts(load: Load, edit rng: random.Rng) -> List<Contact> {
  var rests_on = List<Contact>()
  for step in max(load.placements.size - 6, 0)..load.placements.size {
    if rng.below(3) == 0 { rests_on.push(Contact { step, area: 1 + rng.below(4) }) }
  }

  rests_on
}

test "as a stack grows, it refuses just what the load does, and remembers why" (seed: u32) {
  var rng = random.new(seed), weak_spots = WeakSpots.new()
  var load = Load.empty(0, Container { length: 12, width: 1, height: 99 }, 1)
  for id in reverse 0..40 {
    next = plank(1 + rng.below(5), rng.below(4), rng.below(40))
    _ = load.add(id, next, :upright, rng.below(8), 0) catch _ { continue }
    for _ in 0..10 {
      rests_on = some_contacts(load, edit rng)
      box = plank(1, rng.below(30), 0)
      if load.gains_from(box, rests_on) succeeds {
        expect weak_spots.check_weight(load, box, rests_on) succeeds
        expect box.weight <= weak_spots.most_weight(load, rests_on)
      } else {
        expect weak_spots.check_weight(load, box, rests_on) fails :would_crush(_)
        heavier = Box { ..box, weight: 2 * box.weight }
        expect weak_spots.find_crushed(load, heavier, rests_on) is not none
        expect weak_spots.most_weight(load, rests_on) < heavier.weight
      }
    }
  }
}

test "a box that was found too weak still takes all that it has the strength for" {
  limit = each(1, 1000, heaviest - 1)
  var weak_spots = WeakSpots.new(), rests_on = List<Contact>()
  var load = Load.empty(0, Container { length: 11, width: 1, height: 3 }, 100)
  _ = load.add(20, plank(11, 0, limit), :upright, 0, 0)
  for x in 0..11 {
    _ = load.add(x, plank(1, 0, heaviest), :upright, x, 0)
    rests_on.push(Contact { step: x + 1, area: 1 })
  }

  for _ in 0..2 {
    expect weak_spots.check_weight(load, plank(11, limit + 1, 0), rests_on) fails :would_crush(20)
    expect weak_spots.check_weight(load, plank(11, limit, 0), rests_on) succeeds
    expect weak_spots.most_weight(load, rests_on) >= limit
  }
}
