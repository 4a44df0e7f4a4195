// Packs the large cargo in README.md's table, and fails if it gets less full than it used to.

import ../bench/cartons { Cargo }

fn main() -> u8 {
  parcels = Cargo { name: "parcels", count: 10_000, kinds: 10_000, longest_side: 220 }
  fleet = Cargo { ..parcels, name: "fleet", longest_side: 1000, containers: 400 }
  least_percents = [
    (parcels, 75.4),
    (Cargo { ..parcels, name: "parcels with rules", has_rules: true }, 53.3),
    (fleet, 77.8),
    (Cargo { ..fleet, name: "fleet with rules", has_rules: true }, 71.0),
  ]

  for (cargo, least) in least_percents {
    outcome = cargo.outcome()
    Console.print("{cargo.name}: placed {outcome.placed}, {outcome.percent_full.to_fixed(2)}% full")
    if outcome.percent_full < least { return 1 }
    if cargo.containers > 1 and outcome.placed < cargo.count { return 1 }
  }

  0
}
