import ./cargo { Door, Length, Reach, any_side_up, heaviest, longest }

fn empty_van(min_support: Percent = 75) -> Load {
  Load.empty(0, Container { length: 20, width: 1, height: 4, max_weight: 100 }, min_support)
}

// These tests are flat: every box is one unit wide and one high, and its id is 10 plus its step.
fn plank(length: Length, weight: Weight = 1) -> Box { Box { length, width: 1, height: 1, weight } }

fn Load.lower(edit self, box: Box, x: Position) -> ignorable Int {
  @add(10 + @placements.size, box, :upright, x, 0).z
}

test "a box lands on the highest thing under it, and never goes through the roof or a wall" {
  var load = empty_van()
  for level in 0..4 { expect load.lower(plank(4), 0) == level }
  expect load.lower(plank(4), 0) fails :no_room
  expect load.lower(plank(4), 17) fails :no_room
  expect load.lower(plank(4), 16) == 0
  expect load.lower(plank(4), 4) == 0
}

test "exactly the required share of support is enough" {
  var load = empty_van()
  load.lower(plank(4), 0)
  expect load.lower(plank(4), 2) fails :unsupported
  expect load.lower(plank(4), 1) == 1
}

test "a bridge is supported by both ends, and nothing goes under it afterward" {
  var load = empty_van()
  load.lower(plank(3), 0)
  load.lower(plank(3), 5)
  load.lower(plank(8), 0)
  expect load.placements[2].rests_on == [Contact { step: 0, area: 3 }, Contact { step: 1, area: 3 }]
  expect load.lower(plank(2), 3) == 2
}

test "a box may sit on one that leaves with it or later, but not earlier" {
  var load = empty_van()
  load.lower(Box { ..plank(2), stop: 3 }, 0)
  load.lower(Box { ..plank(2), stop: 2 }, 2)
  expect load.lower(Box { ..plank(4), stop: 3 }, 0) fails :would_block(11)
  expect load.lower(Box { ..plank(4), stop: 2 }, 0) == 1
}

test "the container takes its weight limit and no more, and a refusal changes nothing" {
  var load = empty_van()
  load.lower(plank(1, weight: 60), 0)
  before = load
  expect load.lower(plank(1, weight: 41), 1) fails :too_heavy
  expect load == before
  load.lower(plank(1, weight: 40), 1)
  expect load.weight == 100
}

test "support is exact at the largest sizes" {
  var load = Load.empty(0, Container { length: longest, width: longest, height: 2 }, 100)
  slab = Box { length: longest, width: longest, height: 1, weight: 1 }
  load.lower(Box { ..slab, length: longest - 1 }, 0)
  expect load.lower(slab, 0) fails :unsupported
}

fn Load.weights_on(self) -> List<Int> { List.filled_by(@placements.size, step => @weight_on(step)) }

test "weight passes through a strong box to a weak one" {
  var load = empty_van()
  load.lower(Box { ..plank(2), max_load: 10 }, 0)
  load.lower(plank(2, weight: 4), 0)
  before = load
  expect load.lower(plank(2, weight: 7), 0) fails :would_crush(10)
  expect load == before
  load.lower(plank(2, weight: 6), 0)
  expect load.weights_on() == [10, 6, 0]
}

test "weight is divided by the area of contact, and an overhang's weight isn't lost" {
  var load = empty_van(min_support: 50)
  load.lower(plank(1), 0)
  load.lower(plank(3), 1)
  load.lower(plank(8, weight: 40), 0)
  expect load.weights_on() == [10, 30, 0]
}

test "thirds that meet again lower down add up exactly" {
  var load = empty_van()
  load.lower(Box { ..plank(3), max_load: 1 }, 0)
  for x in 0..3 { load.lower(plank(1, weight: 0), x) }
  load.lower(plank(3, weight: 1), 0)
  expect load.weight_on(0) == 1
  expect load.lower(plank(3, weight: 1), 0) fails :would_crush(10)
}

test "a box that can carry nothing refuses even a sliver of a unit" {
  var load = Load.empty(0, Container { length: longest, width: 1, height: 2 }, 100)
  load.lower(Box { ..plank(1), max_load: 0 }, 0)
  load.lower(plank(longest - 1), 1)
  expect load.lower(plank(longest, weight: 1), 0) fails :would_crush(10)
  expect load.lower(plank(longest, weight: 0), 0) == 1
}

test "loads are exact at the largest weights and areas" {
  var load = Load.empty(0, Container { length: longest, width: longest, height: 3 }, 100)
  slab = Box { length: longest, width: longest, height: 1, weight: 0 }
  load.lower(slab, 0)
  load.lower(Box { ..slab, max_load: heaviest - 1 }, 0)
  expect load.lower(Box { ..slab, weight: heaviest }, 0) fails :would_crush(11)
  load.lower(Box { ..slab, weight: heaviest - 1 }, 0)
  expect load.weights_on() == [heaviest - 1, heaviest - 1, 0]
}

// This is the table in README.md, from the first check to the last.
const reasons_in_order: List<(Reason, Text)> = [
  (:no_container, "there are no containers"),
  (:too_large, "it's too large for any container"),
  (:wont_pass_door, "it won't pass the door"),
  (:too_heavy, "it would put the container over its weight limit"),
  (:no_room, "no corner has room for it"),
  (:unsupported, "too little of its base would be supported"),
  (:out_of_reach(5), "box 5 would be in its way"),
  (:would_block(7), "it would be in the way of box 7, which leaves earlier"),
  (:would_crush(3), "it would crush box 3"),
]

test "of any two reasons, the one from the later check is kept" {
  for i, (first, _) in reasons_in_order {
    for j, (second, _) in reasons_in_order {
      expect closer(first, second) == reasons_in_order[max(i, j)].0
    }
  }
}

test "of two reasons from the same check, the first is kept" {
  expect closer(:would_block(2), :would_block(1)) == :would_block(2)
  expect closer(:would_crush(1), :would_crush(2)) == :would_crush(1)
}

test "each reason has its own words" {
  for (reason, words) in reasons_in_order { expect "{reason}" == words }
}

test "a box that breaks several rules is refused for the first" {
  var load = empty_van()
  load.lower(Box { ..plank(2), max_load: 0 }, 0)
  late = Box { ..plank(20, weight: 100), stop: 2 }
  expect load.lower(late, 1) fails :too_heavy
  expect load.lower(Box { ..late, weight: 1 }, 1) fails :no_room
  expect load.lower(Box { ..late, weight: 1 }, 0) fails :unsupported
  expect load.lower(Box { ..plank(2), stop: 2 }, 0) fails :would_block(10)
  expect load.lower(plank(2), 0) fails :would_crush(10)
}

test "a weight that's split in any number of ways adds up exactly where it meets again" {
  posts = each(1..=20)
  var load = empty_van()
  load.lower(Box { ..plank(posts), max_load: 1 }, 0)
  for x in 0..posts { load.lower(plank(1, weight: 0), x) }
  expect load.lower(plank(posts), 0) == 2
  expect load.lower(plank(posts), 0) fails :would_crush(10)
}

test "elevenths of part of a weight are rounded up, so they can't bring a box just to its limit" {
  for (posts, is_taken) in [(10, true), (11, false)] {
    var load = Load.empty(0, Container { length: 22, width: 1, height: 3 }, 100)
    load.lower(Box { ..plank(posts), max_load: 1 }, 0)
    load.lower(Box { ..plank(posts), height: 2 }, posts)
    for x in 0..posts { load.lower(plank(1, weight: 0), x) }
    if is_taken {
      expect load.lower(plank(2 * posts, weight: 2), 0) == 2
    } else {
      expect load.lower(plank(2 * posts, weight: 2), 0) fails :would_crush(10)
    }
  }
}

test "a box's limit is the same on any side, and leaves out its own weight" {
  var load = empty_van()
  cube = Box { ..plank(1, weight: 50), max_load: 3, orientations: any_side_up }
  _ = load.add(10, cube, each(Orientation.all), 0, 0)
  expect load.lower(plank(1, weight: 4), 0) fails :would_crush(10)
  expect load.lower(plank(1, weight: 3), 0) == 1
}

test "a box may hang over one that leaves earlier, if there's a gap" {
  var load = empty_van()
  load.lower(Box { ..plank(3), height: 2, stop: 2 }, 0)
  load.lower(plank(1), 3)
  expect load.lower(Box { ..plank(4), stop: 2 }, 0) == 2
}

fn van_with_door(reach: Reach? = none) -> Load {
  door = Door { width: 1, height: 4, reach }
  Load.empty(0, Container { length: 20, width: 1, height: 4, door }, 75)
}

test "with a door, a box can't go behind one that's already in" {
  var load = van_with_door()
  load.lower(plank(2), 10)
  expect load.lower(plank(2), 0) fails :out_of_reach(10)
  expect load.lower(plank(2), 12) == 0
}

test "with a door, a box can't go in front of one that leaves earlier, or hang over it" {
  var load = van_with_door()
  load.lower(Box { ..plank(3), height: 2, stop: 2 }, 0)
  load.lower(plank(1), 3)
  expect load.lower(Box { ..plank(1), stop: 2 }, 9) fails :would_block(11)
  expect load.lower(Box { ..plank(4), stop: 2 }, 0) fails :would_block(11)
  expect load.lower(Box { ..plank(3), stop: 2 }, 0) == 2
}

test "a box is passed in over others as far as the reach, and no farther" {
  var load = van_with_door(reach: 5)
  load.lower(plank(10), 0)
  expect load.lower(plank(2), 2) fails :out_of_reach(10)
  expect load.lower(plank(2), 3) == 1
}

test "a box can't stick out so far that one which leaves earlier is out of reach" {
  var load = van_with_door(reach: 5)
  load.lower(Box { ..plank(2), stop: 2 }, 0)
  load.lower(plank(2), 0)
  expect load.lower(Box { ..plank(6), stop: 2 }, 2) fails :would_block(11)
  expect load.lower(Box { ..plank(5), stop: 2 }, 2) == 0
}

test "with a door, out of reach comes between unsupported and would block" {
  var load = van_with_door()
  load.lower(plank(2), 0)
  load.lower(Box { ..plank(2), height: 2 }, 10)
  expect load.lower(Box { ..plank(4), stop: 2 }, 0) fails :unsupported
  expect load.lower(Box { ..plank(2), stop: 2 }, 0) fails :out_of_reach(11)
}

test "a box may stay exactly at its limit when taking one off splits its load into elevenths" {
  var load = Load.empty(0, Container { length: 24, width: 1, height: 4 }, 75)
  load.lower(Box { ..plank(12), max_load: 1 }, 0)
  for x in 0..12 { load.lower(plank(1, weight: 0), x) }
  load.lower(plank(12, weight: 0), 0)
  load.lower(Box { ..plank(12), height: 3 }, 12)
  load.lower(plank(24, weight: 2), 0)
  expect load.without([11]).weight_on(0) == 1
}

test "taking a box off is refused if it puts even a sliver of a unit too much on another" {
  var load = Load.empty(0, Container { length: longest, width: 1, height: 2 }, 75)
  load.lower(Box { ..plank(longest / 2), max_load: 1 }, 0)
  load.lower(plank(1), longest / 2)
  load.lower(plank(longest / 2 - 1), longest / 2 + 1)
  load.lower(plank(longest, weight: 2), 0)
  expect load.without([11]) fails :crushed(10)
}
