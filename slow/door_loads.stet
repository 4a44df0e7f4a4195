// Packs the large cargo in README.md's table through a door, and fails if it gets less full than it
// used to. It's too slow for the gate, so build it with `stet build` and run it by hand.

import stacking { Door }
import ../bench/cartons { Cargo, end_door }

const least_percents: List<(Bool, Int, F64, F64)> = [
  // has_rules, reach, percent for the parcels, percent for the fleet
  (false, 1000, 73.6, 65.1),
  (true, 1000, 42.9, 55.3),
  (false, 0, 62.2, 63.0),
  (true, 0, 30.3, 52.0),
]

fn main() -> u8 {
  for (has_rules, reach, least_parcels, least_fleet) in least_percents {
    door = Door { ..end_door, reach }
    parcels = Cargo {
      name: "parcels",
      count: 10_000,
      kinds: 10_000,
      longest_side: 220,
      has_rules,
      door,
    }

    fleet = Cargo { ..parcels, name: "fleet", longest_side: 1000, containers: 400 }
    for (cargo, least) in [(parcels, least_parcels), (fleet, least_fleet)] {
      outcome = cargo.outcome()
      Console.print(
        "{cargo.name}: placed {outcome.placed}, {outcome.percent_full.to_fixed(2)}% full"
      )
      if outcome.percent_full < least { return 1 }
      if cargo.containers > 1 and outcome.placed < cargo.count { return 1 }
    }
  }

  0
}
