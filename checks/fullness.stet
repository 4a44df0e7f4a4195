// Fails if the benchmark's cargo fills its containers less than it used to. The seeds are fixed, so
// each floor, here and in fullness.tests, is just what the search achieves today, rounded down.
// Raise it when the search gets better.

import stacking { Door }
import ../bench/cartons { Cargo, end_door, fleet, parcels }

pub data TooEmpty { name: Text }

const least_large_percents: List<(Door?, Bool, F64, F64)> = [
  // door, has_rules, percent for the parcels, percent for the fleet
  (none, false, 75.4, 77.8),
  (none, true, 53.3, 71.0),
  (end_door, false, 73.6, 65.1),
  (end_door, true, 42.9, 55.3),
  (Door { ..end_door, reach: 0 }, false, 62.2, 63.0),
  (Door { ..end_door, reach: 0 }, true, 30.3, 52.0),
]

pub fn check_large_loads(has_door: Bool) {
  for (door, has_rules, least_parcels, least_fleet) in least_large_percents {
    if (door is not none) != has_door { continue }
    check_load("parcels", Cargo { ..parcels, has_rules, door }, least_parcels)
    check_load("fleet", Cargo { ..fleet, has_rules, door }, least_fleet)
  }
}

fn check_load(name: Str, cargo: Cargo, least_percent: F64) {
  outcome = cargo.outcome()
  Console.print("{name}: placed {outcome.placed}, {outcome.percent_full.to_fixed(2)}% full")
  if outcome.percent_full < least_percent { fail TooEmpty { name } }
  if cargo.containers > 1 and outcome.placed < cargo.count { fail TooEmpty { name } }
}
