// Random cartons in 20-foot containers, for the benchmark and for the tests of how full those get.
// Sizes are in millimeters and weights in grams.

import random
import stacking { Box, Container, Door, any_side_up, pack, this_side_up }

const twenty_foot = Container { length: 5870, width: 2330, height: 2200 }

pub const end_door = Door { width: 2320, height: 2100, reach: 1000 }

pub data Cargo {
  name: Str,
  count: Int,
  kinds: Int,
  // Each side is from a third of this up to the whole of it.
  longest_side: Int,
  // Whether boxes have load limits, stops and a side that has to be up.
  has_rules: Bool = false,
  containers: Size = 1,
  door: Door? = none,
  runs: Int = 1,
}

fn Cargo.boxes(self, seed: Int) -> List<Box> {
  var rng = random.new(seed), kinds = List<Box>()
  for _ in 0..@kinds {
    // Cartons tend to come in whole centimeters.
    sides = List.filled_by(3, _ => (@longest_side / 3 + rng.below(@longest_side * 2 / 3)) / 10 * 10)
    weight = sides[0] * sides[1] * sides[2] / (4000 + rng.below(4000))
    box = Box {
      length: sides[0],
      width: sides[1],
      height: sides[2],
      weight,
      orientations: any_side_up,
    }

    kinds.push(
      if @has_rules {
        Box {
          ..box,
          max_load: weight * rng.below(20),
          orientations: this_side_up,
          stop: rng.below(3),
        }
      } else {
        box
      }
    )
  }

  List.filled_by(@count, id => kinds[id % kinds.size])
}

// Both figures are means over the runs, and the second is over the containers that were used.
pub data Outcome { placed: Int, percent_full: F64 }

pub fn Cargo.outcome(self) -> Outcome {
  var filled = 0.0, placed = 0
  for seed in 0..@runs {
    plan = pack(@boxes(seed), List.filled(@containers, Container { ..twenty_foot, door: @door }))
    for load in plan.loads {
      placed += load.placements.size
      filled += F64(load.volume()) / F64(plan.loads.size)
    }
  }

  room = twenty_foot.length * twenty_foot.width * twenty_foot.height
  Outcome { placed: placed / @runs, percent_full: 100.0 * filled / F64(room * @runs) }
}
