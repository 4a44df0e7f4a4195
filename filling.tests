import ./cargo { Container, Door }

test "a box with first claim is tried again before those with none are offered" {
  // The lid is offered between the two posts, and has to rest on both.
  post = Box { length: 1, width: 1, height: 2, weight: 1 }
  lid = Box { ..post, length: 2, height: 1 }
  cube = Box { ..post, height: 1 }
  empty = Load.empty(0, Container { length: 2, width: 1, height: 3 }, 75)
  filled = fill(empty, :mixed_layers, [cube, post, lid, post], [0, 1, 2, 3], id => id > 0)
  expect filled.load.placements.map(placed => placed.id) == [1, 3, 2]
}

test "a box is moved toward the door from a corner that's one of many in the air" {
  van = Container { length: 9, width: 8, height: 12, door: Door { width: 8, height: 8, reach: 0 } }
  var load = Load.empty(0, van, 75), corners = Corners.new(van, :back_first, 1, 4)
  sheet = Box { length: 4, width: 4, height: 1, weight: 1 }
  for id in 0..12 { corners.record(load.add(id, sheet, :upright, 0, 0)) }
  corners.record(load.add(12, Box { ..sheet, length: 1, height: 9 }, :upright, 4, 4))
  corners.record(load.add(13, Box { ..sheet, width: 6, height: 5 }, :upright, 5, 2))

  // The corner at (0, 4, 5) is behind box 12, and comes before the one on top of box 13.
  var search = Search { load, turning: :for_corner, corners }
  space = search.find_spot(Box { ..sheet, height: 7 }).space
  expect (space.x, space.y, space.z) == (5, 4, 5)
}
