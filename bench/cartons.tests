// The seeds are fixed, so each least figure is just what the search achieves today, rounded down.
// Raise it when the search gets better. test/large_loads.stet does the same for larger cargo.
const least_percents: List<(Int, Int, Bool, F64)> = [
  // boxes, kinds, has_rules, percent
  (400, 1, false, 86.7),
  (150, 5, false, 83.9),
  (150, 20, false, 82.9),
  (150, 150, false, 80.4),
  (400, 1, true, 71.8),
  (150, 5, true, 80.3),
  (150, 20, true, 77.8),
  (150, 150, true, 74.9),
]

test "a container of cartons gets as full as it used to" {
  for (count, kinds, has_rules, least) in least_percents {
    cargo = Cargo { name: "", count, kinds, longest_side: 1000, has_rules, runs: 30 }
    expect cargo.outcome().percent_full >= least
  }
}
