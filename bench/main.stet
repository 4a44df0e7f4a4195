// Prints how full the containers get, and how long that takes, for several kinds of cargo.

import ./cartons { Cargo }

fn measure(cargo: Cargo) {
  start = Clock.monotonic()
  outcome = cargo.outcome()
  time = (Clock.monotonic() - start) / cargo.runs
  Console.print(
    "{cargo.name}: placed {outcome.placed} of {cargo.count}, {outcome.percent_full.to_fixed(1)}% full, in {time.ms()} ms"
  )
}

fn main() {
  for has_rules in [false, true] {
    Console.print(
      if has_rules { "With load limits, stops and this side up" } else { "With support alone" }
    )
    small = Cargo { name: "", count: 150, kinds: 1, longest_side: 1000, has_rules, runs: 30 }
    measure(Cargo { ..small, name: "one kind", count: 400 })
    measure(Cargo { ..small, name: "five kinds", kinds: 5 })
    measure(Cargo { ..small, name: "twenty kinds", kinds: 20 })
    measure(Cargo { ..small, name: "all different", kinds: 150 })

    large = Cargo { name: "", count: 10_000, kinds: 10_000, longest_side: 220, has_rules }
    measure(Cargo { ..large, name: "parcels, twenty kinds", kinds: 20 })
    measure(Cargo { ..large, name: "parcels, all different" })
    measure(Cargo { ..large, name: "fleet, all different", longest_side: 1000, containers: 400 })
    measure(Cargo {
      ..large,
      name: "fleet, fifty kinds",
      count: 50_000,
      kinds: 50,
      longest_side: 600,
      containers: 400,
    })
  }
}
