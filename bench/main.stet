// Prints how full the containers get, and how long that takes, for several kinds of cargo. Sizes
// are in millimeters and weights in grams.

import random
import stacking { Box, Container, any_side_up, pack, this_side_up }

const twenty_foot = Container { length: 5870, width: 2330, height: 2200 }

data Cargo {
  name: Str,
  count: Int,
  kinds: Int,
  // Each side is from a third of this up to the whole of it.
  longest_side: Int,
  // Whether boxes have load limits, stops and a side that has to be up.
  has_rules: Bool = false,
  containers: Size = 1,
  runs: Int = 1,
}

fn Cargo.boxes(self, seed: Int) -> List<Box> {
  var rng = random.new(seed), kinds = List<Box>()
  for _ in 0..@kinds {
    // Cartons tend to come in whole centimeters.
    sides = List.filled_by(3, _ => (@longest_side / 3 + rng.below(@longest_side * 2 / 3)) / 10 * 10)
    weight = sides[0] * sides[1] * sides[2] / (4000 + rng.below(4000))
    box = Box {
      length: sides[0],
      width: sides[1],
      height: sides[2],
      weight,
      orientations: any_side_up,
    }

    kinds.push(
      if @has_rules {
        Box {
          ..box,
          max_load: weight * rng.below(20),
          orientations: this_side_up,
          stop: rng.below(3),
        }
      } else {
        box
      }
    )
  }

  List.filled_by(@count, id => kinds[id % kinds.size])
}

fn measure(cargo: Cargo) {
  var filled = 0.0, placed = 0
  start = Clock.monotonic()
  for seed in 0..cargo.runs {
    plan = pack(cargo.boxes(seed), List.filled(cargo.containers, twenty_foot))
    for load in plan.loads {
      placed += load.placements.size
      filled += F64(load.volume()) / F64(plan.loads.size)
    }
  }

  time = (Clock.monotonic() - start) / cargo.runs
  room = twenty_foot.length * twenty_foot.width * twenty_foot.height
  percent = 100.0 * filled / F64(room * cargo.runs)
  Console.print(
    "{cargo.name}: placed {placed / cargo.runs} of {cargo.count}, {percent.to_fixed(1)}% full, in {time.ms()} ms"
  )
}

fn main() {
  for has_rules in [false, true] {
    Console.print(
      if has_rules { "With load limits, stops and this side up" } else { "With support alone" }
    )
    small = Cargo { name: "", count: 150, kinds: 1, longest_side: 1000, has_rules, runs: 30 }
    measure(Cargo { ..small, name: "one kind", count: 400 })
    measure(Cargo { ..small, name: "five kinds", kinds: 5 })
    measure(Cargo { ..small, name: "twenty kinds", kinds: 20 })
    measure(Cargo { ..small, name: "all different", kinds: 150 })

    large = Cargo { name: "", count: 10_000, kinds: 10_000, longest_side: 220, has_rules }
    measure(Cargo { ..large, name: "parcels, twenty kinds", kinds: 20 })
    measure(Cargo { ..large, name: "parcels, all different" })
    measure(Cargo { ..large, name: "fleet, all different", longest_side: 1000, containers: 400 })
    measure(Cargo {
      ..large,
      name: "fleet, fifty kinds",
      count: 50_000,
      kinds: 50,
      longest_side: 600,
      containers: 400,
    })
  }
}
