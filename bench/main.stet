// Prints how full the containers get, and how long that takes, for several kinds of cargo.

import stacking { Door }
import ./cartons { Cargo, end_door }

fn measure(cargo: Cargo) {
  start = Clock.monotonic()
  outcome = cargo.outcome()
  time = (Clock.monotonic() - start) / cargo.runs
  Console.print(
    "{cargo.name}: placed {outcome.placed} of {cargo.count}, {outcome.percent_full.to_fixed(1)}% full, in {time.ms()} ms"
  )
}

fn measure_each_kind(has_rules: Bool, door: Door?) {
  small = Cargo { name: "", count: 150, kinds: 1, longest_side: 1000, has_rules, door, runs: 30 }
  measure(Cargo { ..small, name: "one kind", count: 400 })
  measure(Cargo { ..small, name: "five kinds", kinds: 5 })
  measure(Cargo { ..small, name: "twenty kinds", kinds: 20 })
  measure(Cargo { ..small, name: "all different", kinds: 150 })

  large = Cargo { name: "", count: 10_000, kinds: 10_000, longest_side: 220, has_rules, door }
  measure(Cargo { ..large, name: "parcels, twenty kinds", kinds: 20 })
  measure(Cargo { ..large, name: "parcels, all different" })
  measure(Cargo { ..large, name: "fleet, all different", longest_side: 1000, containers: 400 })
  measure(Cargo {
    ..large,
    name: "fleet, fifty kinds",
    count: 50_000,
    kinds: 50,
    longest_side: 600,
    containers: 400,
  })
}

fn main() {
  ways_in: List<(Str, Door?)> = [
    ("From above", none),
    ("Through a door", end_door),
    ("Through a door with a reach of 0", Door { ..end_door, reach: 0 }),
  ]

  for (way_in, door) in ways_in {
    for has_rules in [false, true] {
      rules = if has_rules { "load limits, stops and this side up" } else { "support alone" }
      Console.print("{way_in}, with {rules}")
      measure_each_kind(has_rules, door)
    }
  }
}
