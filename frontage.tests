fn block(x: Int, y: Int, length: Int) -> Space { Space { x, y, z: 0, length, width: 2, height: 2 } }

fn frontage_of(reach: Reach) -> Frontage {
  var frontage = Frontage.new(reach)
  for space in [block(0, 0, 10), block(0, 2, 20), block(0, 4, 4)] { frontage.record(space) }
  frontage
}

fn moved_x(y: Int, reach: Reach) -> Int? {
  frontage_of(reach).within_reach(Space { ..block(0, y, 3), z: 2 })?.x
}

test moved_x {
  0, 0 => 7
  0, 6 => 1
  0, 7 => none
  1, 6 => 11  // It's in two lanes, and the longer box counts.
  4, 0 => 1
  6, 0 => none  // Its lane is empty.
}

test "a box has room on top of the others or in front of them" {
  frontage = frontage_of(0)
  expect frontage.has_room(block(10, 0, 3)) and not frontage.has_room(block(9, 0, 3))
  expect frontage.has_room(Space { ..block(9, 0, 3), z: 2 })
}

test "a box that's wholly under another is forgotten, and one that shows isn't" {
  var frontage = frontage_of(0)
  frontage.record(Space { ..block(0, 0, 10), z: 2, width: 4 })
  expect frontage.spaces.map(space => (space.y, space.z)) == [(4, 0), (0, 2), (2, 0)]
  expect frontage.landing(block(9, 2, 3)) == 4 and frontage.landing(block(10, 2, 3)) == 2
}
