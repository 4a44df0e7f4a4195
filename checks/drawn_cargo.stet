// Draws cargo of each kind that's hard to search, and fails if any takes much longer than parcels.

import random
import stacking { Box, Container, Door, any_side_up }
import ../bench/hard_cargo { twenty_foot, twenty_foot_door }
import ./speed { pack_within, time_for_parcels }

const count = 5000

// Anything from books to panels, from one thickness to many.
fn flat_boxes(edit rng: random.Rng) -> List<Box> {
  least = 100 + rng.below(200)
  thinnest = 3 + rng.below(5)
  thicknesses = 1 + rng.below(30)
  List.filled_by(count, _ => Box {
    length: least + 10 * rng.below(least / 10),
    width: least + 10 * rng.below(least / 10),
    height: thinnest + rng.below(thicknesses),
    weight: 100 + rng.below(900),
  })
}

// Cartons of one size that can't be stacked to the roof, of one weight or of many.
fn weak_cartons(edit rng: random.Rng) -> List<Box> {
  carton = Box {
    length: 100 + 10 * rng.below(10),
    width: 60 + 10 * rng.below(10),
    height: 40 + 10 * rng.below(10),
    weight: 100,
    max_load: 100 + rng.below(900),
    orientations: any_side_up[..1 + rng.below(6)],
  }

  weights = if rng.below(2) == 0 { 1 } else { 200 }
  List.filled_by(count, _ => Box { ..carton, weight: 100 + rng.below(weights) })
}

const doors: List<Door?> = [none, Door { ..twenty_foot_door, reach: none }, twenty_foot_door]

pub fn check_drawn_cargo() {
  allowed = time_for_parcels(count) * 2
  var rng = random.new(1)
  for draw in 0..9 {
    container = Container { ..twenty_foot, door: doors[draw % 3] }
    min_support = 50 + rng.below(51)
    pack_within(allowed, "flat boxes {draw}", flat_boxes(edit rng), container, min_support)
    pack_within(allowed, "weak cartons {draw}", weak_cartons(edit rng), container, min_support)
  }
}
