// Random cartons, for the benchmark and for checks/. Sizes are in millimeters and weights in grams.

import random
import stacking { Box, Container, Door, any_side_up, pack, this_side_up }

// This is a little smaller than hard_cargo.stet's 20-foot container. The floors in checks/ depend
// on both sizes.
const carton_hold = Container { length: 5870, width: 2330, height: 2200 }

pub const end_door = Door { width: 2320, height: 2100, reach: 1000 }

pub data Cargo {
  count: Int,
  kinds: Int,
  // Each side is from a third of this up to the whole of it.
  longest_side: Int,
  // Whether boxes have load limits, stops and a side that has to be up.
  has_rules: Bool = false,
  containers: Size = 1,
  door: Door? = none,
  runs: Int = 1,
}

// Each box in these three is of a different kind. The cartons and the parcels get one container,
// and the fleet's boxes get as many as they need.
pub const cartons = Cargo { count: 150, kinds: 150, longest_side: 1000, runs: 30 }
pub const parcels = Cargo { count: 10_000, kinds: 10_000, longest_side: 220 }
pub const fleet = Cargo { ..parcels, longest_side: 1000, containers: 400 }

fn Cargo.boxes(self, seed: Int) -> List<Box> {
  var rng = random.new(seed), kinds = List<Box>()
  for _ in 0..@kinds {
    // Cartons tend to come in whole centimeters.
    sides = List.filled_by(3, _ => (@longest_side / 3 + rng.below(@longest_side * 2 / 3)) / 10 * 10)
    weight = sides[0] * sides[1] * sides[2] / (4000 + rng.below(4000))
    box = Box {
      length: sides[0],
      width: sides[1],
      height: sides[2],
      weight,
      orientations: any_side_up,
    }

    kinds.push(
      if @has_rules {
        Box {
          ..box,
          max_load: weight * rng.below(20),
          orientations: this_side_up,
          stop: rng.below(3),
        }
      } else {
        box
      }
    )
  }

  List.filled_by(@count, id => kinds[id % kinds.size])
}

// Both figures are means over the runs, and the second is over the containers that were used.
pub data Outcome { placed: Int, percent_full: F64 }

pub fn Cargo.outcome(self) -> Outcome {
  var filled = 0.0, placed = 0
  for seed in 0..@runs {
    plan = pack(@boxes(seed), List.filled(@containers, Container { ..carton_hold, door: @door }))
    for load in plan.loads {
      placed += load.placements.size
      filled += F64(load.volume()) / F64(plan.loads.size)
    }
  }

  room = carton_hold.length * carton_hold.width * carton_hold.height
  Outcome { placed: placed / @runs, percent_full: 100.0 * filled / F64(room * @runs) }
}
