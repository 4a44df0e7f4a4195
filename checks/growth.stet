// README.md says that the time grows with the square of the number of boxes in a container. This
// packs some cargo and then four times as much, and compares the times, so it suits any machine.

import random
import stacking { Box, Container, Door }
import ./speed { pack_within, timed_pack }

// A square would be 16 times as slow, and a cube 64.
const most_times_slower = 32

// A shorter time than this is mostly noise.
const least_time = 100ms

const hold = Container { length: 600, width: 240, height: 1000 }

// Cartons of one height interlock, so each one's weight spreads through much of the stack.
fn cartons(count: Size) -> List<Box> {
  var rng = random.new(1)
  List.filled_by(count, _ => Box {
    length: 10 + rng.below(30),
    width: 10 + rng.below(30),
    height: 10,
    weight: 1000 + rng.below(8000),
  })
}

// The slow cases are those where many boxes are refused, so there's one for each way to refuse
// them.
type Shortage = weak_pallet | weak_cartons | low_roof | low_weight_limit | many_stops | behind_door

fn Shortage.cargo(self, count: Size) -> (List<Box>, Container) {
  boxes = cartons(count)
  half_weight = boxes.sum(box => box.weight) / 2
  pallet = Box { length: 600, width: 240, height: 10, weight: 20, max_load: half_weight, stop: 2 }

  // This gets longer and not higher, since a load of very few layers has almost no corners to try.
  low = Container { ..hold, length: count * 3 / 20, height: 80 }
  match self {
    :weak_pallet => ([pallet] + boxes, hold)
    :weak_cartons => (boxes.map(box => Box { ..box, max_load: count * 12 }), hold)
    :low_roof => (boxes, low)
    :low_weight_limit => (boxes, Container { ..hold, max_weight: half_weight })
    :many_stops => (boxes.map(box => Box { ..box, stop: box.weight }), low)
    :behind_door => (
      boxes.map(box => Box { ..box, stop: box.weight % 3 }),
      Container { ..low, door: Door { width: low.width, height: low.height, reach: 30 } },
    )
  }
}

pub fn check_growth() {
  for shortage in Shortage.all {
    (few, small) = shortage.cargo(1000)
    (many, large) = shortage.cargo(4000)
    (_, time) = timed_pack(shortage.name, few, small)
    pack_within(max(time, least_time) * most_times_slower, shortage.name, many, large)
  }
}
