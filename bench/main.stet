// Prints how full the containers get, and how long that takes, for several kinds of cargo.

import stacking { Door, pack }
import ./cartons { Cargo, cartons, end_door, fleet, parcels }
import ./hard_cargo { HardCargo }

fn measure(name: Str, cargo: Cargo) {
  start = Clock.monotonic()
  outcome = cargo.outcome()
  time = (Clock.monotonic() - start) / cargo.runs
  Console.print(
    "{name}: placed {outcome.placed} of {cargo.count}, {outcome.percent_full.to_fixed(1)}% full, in {time.ms()} ms"
  )
}

fn measure_each_kind(has_rules: Bool, door: Door?) {
  small = Cargo { ..cartons, has_rules, door }
  measure("one kind", Cargo { ..small, count: 400, kinds: 1 })
  measure("five kinds", Cargo { ..small, kinds: 5 })
  measure("twenty kinds", Cargo { ..small, kinds: 20 })
  measure("all different", small)

  measure("parcels, twenty kinds", Cargo { ..parcels, kinds: 20, has_rules, door })
  measure("parcels, all different", Cargo { ..parcels, has_rules, door })

  large = Cargo { ..fleet, has_rules, door }
  measure("fleet, all different", large)
  measure("fleet, fifty kinds", Cargo { ..large, count: 50_000, kinds: 50, longest_side: 600 })
}

fn measure_hard(cargo: HardCargo) {
  (boxes, container) = cargo.job()
  start = Clock.monotonic()
  placed = boxes.size - pack(boxes, [container]).leftovers.size
  time = Clock.monotonic() - start
  Console.print("{cargo}: placed {placed} of {boxes.size}, in {time.ms()} ms")
}

fn main() {
  ways_in: List<(Str, Door?)> = [
    ("From above", none),
    ("Through a door", end_door),
    ("Through a door with a reach of 0", Door { ..end_door, reach: 0 }),
  ]

  for (way_in, door) in ways_in {
    for has_rules in [false, true] {
      rules = if has_rules { "load limits, stops and this side up" } else { "support alone" }
      Console.print("{way_in}, with {rules}")
      measure_each_kind(has_rules, door)
    }
  }

  Console.print("Hard cargo, in a 20-foot container")
  for cargo in HardCargo.all { measure_hard(cargo) }
}
