test "a box with first claim is tried again before those with none are offered" {
  // The lid is offered between the two posts, and has to rest on both.
  post = Box { length: 1, width: 1, height: 2, weight: 1 }
  lid = Box { ..post, length: 2, height: 1 }
  cube = Box { ..post, height: 1 }
  empty = Load.empty(0, Container { length: 2, width: 1, height: 3 }, 75)
  filled = fill(empty, :floor_first, [cube, post, lid, post], [0, 1, 2, 3], id => id > 0)
  expect filled.load.placements.map(placed => placed.id) == [1, 3, 2]
}
