// Packs the kinds of cargo that README.md gives times for, beyond those in main.stet. It fails if
// one is much slower than parcels, or leaves more boxes over than it used to.

import stacking { Box, Container, Door, any_side_up }
import ./yardstick { Yardstick, twenty_foot }

fn book(i: Int) -> Box {
  Box { length: 180 + 10 * (i % 13), width: 110 + 10 * (i % 11), height: 5 + i % 36, weight: 500 }
}

fn panel(i: Int) -> Box {
  Box { length: 400 + 10 * (37 * i % 81), width: 300 + 10 * (53 * i % 61), height: 3, weight: 500 }
}

const carton_on_end = Box {
  length: 130,
  width: 70,
  height: 50,
  weight: 100,
  max_load: 1000,
  orientations: [:on_end],
}

fn weighed_carton(i: Int) -> Box {
  Box {
    length: 200,
    width: 150,
    height: 100,
    weight: 200 + 37 * i % 5000,
    max_load: 20_000,
    orientations: any_side_up,
  }
}

const with_door = Container { ..twenty_foot, door: Door { width: 2340, height: 2280, reach: 600 } }

fn main() -> u8 {
  yardstick = Yardstick.new(10_000)
  jobs = [
    // name, boxes, container, most that may be left
    ("books", List.filled_by(10_000, book), twenty_foot, 0),
    ("more books", List.filled_by(20_000, book), twenty_foot, 0),
    ("panels", List.filled_by(10_000, panel), twenty_foot, 355),
    ("cartons on end", List.filled(15_000, carton_on_end), with_door, 0),
    ("cartons of many weights", List.filled_by(10_000, weighed_carton), twenty_foot, 4199),
  ]

  for (name, boxes, container, most_left) in jobs {
    if yardstick.pack_within(4, name, boxes, container).leftovers.size > most_left { return 1 }
  }

  0
}
