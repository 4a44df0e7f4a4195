// The floors for small loads, which are quick enough to be ordinary tests.

import ../bench/cartons { cartons }

const least_percents: List<(Int, Int, Bool, F64)> = [
  // boxes, kinds, has_rules, percent
  (400, 1, false, 86.7),
  (150, 5, false, 83.9),
  (150, 20, false, 82.9),
  (150, 150, false, 80.4),
  (400, 1, true, 71.8),
  (150, 5, true, 80.3),
  (150, 20, true, 77.8),
  (150, 150, true, 74.9),
]

test "a container of cartons gets as full as it used to" {
  for (count, kinds, has_rules, least) in least_percents {
    cargo = Cargo { ..cartons, count, kinds, has_rules }
    expect cargo.outcome().percent_full >= least
  }
}

const least_percents_with_door: List<(Int, Bool, Int, F64)> = [
  // kinds, has_rules, reach, percent
  (20, false, 1000, 74.3),
  (150, false, 1000, 66.2),
  (20, true, 1000, 67.1),
  (150, true, 1000, 57.5),
  (20, false, 0, 73.9),
  (150, false, 0, 64.9),
  (20, true, 0, 65.5),
  (150, true, 0, 52.8),
]

test "a container with a door gets as full as it used to" {
  for (kinds, has_rules, reach, least) in least_percents_with_door {
    door = Door { ..end_door, reach }
    cargo = Cargo { ..cartons, kinds, has_rules, door }
    expect cargo.outcome().percent_full >= least
  }
}
