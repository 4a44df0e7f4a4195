import ./cargo { Length, longest }

fn empty_van(min_support: Percent = 75) -> Load {
  Load.empty(Container { length: 20, width: 1, height: 4, max_weight: 100 }, min_support)
}

// These tests are flat: every box is one unit wide and one high, and its id is 10 plus its step.
fn plank(length: Length, weight: Weight = 1) -> Box { Box { length, width: 1, height: 1, weight } }

fn Load.lower(edit self, box: Box, x: Position) -> ignorable Int {
  @add(10 + @placements.size, box, :upright, x, 0).z
}

test "a box lands on the highest thing under it, and never goes through the roof or a wall" {
  var load = empty_van()
  for level in 0..4 { expect load.lower(plank(4), 0) == level }
  expect load.lower(plank(4), 0) fails :no_room
  expect load.lower(plank(4), 17) fails :no_room
  expect load.lower(plank(4), 16) == 0
  expect load.lower(plank(4), 4) == 0
}

test "exactly the required share of support is enough" {
  var load = empty_van()
  load.lower(plank(4), 0)
  expect load.lower(plank(4), 2) fails :unsupported
  expect load.lower(plank(4), 1) == 1
}

test "a bridge is supported by both ends, and nothing goes under it afterward" {
  var load = empty_van()
  load.lower(plank(3), 0)
  load.lower(plank(3), 5)
  load.lower(plank(8), 0)
  expect load.placements[2].rests_on == [Contact { step: 0, area: 3 }, Contact { step: 1, area: 3 }]
  expect load.lower(plank(2), 3) == 2
}

test "a box may sit on one that leaves with it or later, but not earlier" {
  var load = empty_van()
  load.lower(Box { ..plank(2), stop: 3 }, 0)
  load.lower(Box { ..plank(2), stop: 2 }, 2)
  expect load.lower(Box { ..plank(4), stop: 3 }, 0) fails :would_block(11)
  expect load.lower(Box { ..plank(4), stop: 2 }, 0) == 1
}

test "the container takes its weight limit and no more, and a refusal changes nothing" {
  var load = empty_van()
  load.lower(plank(1, weight: 60), 0)
  before = load
  expect load.lower(plank(1, weight: 41), 1) fails :too_heavy
  expect load == before
  load.lower(plank(1, weight: 40), 1)
  expect load.weight == 100
}

test "support is exact at the largest sizes" {
  var load = Load.empty(Container { length: longest, width: longest, height: 2 }, 100)
  slab = Box { length: longest, width: longest, height: 1, weight: 1 }
  load.lower(Box { ..slab, length: longest - 1 }, 0)
  expect load.lower(slab, 0) fails :unsupported
}
