// Flat boxes and weak cartons, which are the hardest to search, for the benchmark and for checks/.
// Sizes are in millimeters and weights in grams.

import stacking { Box, Container, Door, any_side_up }

pub const twenty_foot = Container { length: 5898, width: 2352, height: 2393 }
pub const twenty_foot_door = Door { width: 2340, height: 2280, reach: 600 }

pub type HardCargo = books | more_books | panels | cartons_on_end | cartons_of_many_weights

pub fn HardCargo.job(self) -> (List<Box>, Container) {
  with_door = Container { ..twenty_foot, door: twenty_foot_door }
  match self {
    :books => (List.filled_by(10_000, book), twenty_foot)
    :more_books => (List.filled_by(20_000, book), twenty_foot)
    :panels => (List.filled_by(10_000, panel), twenty_foot)
    :cartons_on_end => (List.filled(15_000, carton_on_end), with_door)
    :cartons_of_many_weights => (List.filled_by(10_000, weighed_carton), twenty_foot)
  }
}

fn book(i: Int) -> Box {
  Box { length: 180 + 10 * (i % 13), width: 110 + 10 * (i % 11), height: 5 + i % 36, weight: 500 }
}

fn panel(i: Int) -> Box {
  Box { length: 400 + 10 * (37 * i % 81), width: 300 + 10 * (53 * i % 61), height: 3, weight: 500 }
}

pub const carton_on_end = Box {
  length: 130,
  width: 70,
  height: 50,
  weight: 100,
  max_load: 1000,
  orientations: [:on_end],
}

pub fn weighed_carton(i: Int) -> Box {
  Box {
    length: 200,
    width: 150,
    height: 100,
    weight: 200 + 37 * i % 5000,
    max_load: 20_000,
    orientations: any_side_up,
  }
}
