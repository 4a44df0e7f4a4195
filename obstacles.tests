test "a box is an obstacle from behind it or beside it, and not from beyond it" {
  space = Space { x: 4, y: 2, z: 1, length: 3, width: 3, height: 5 }
  expect Obstacle.seen_from(1, 0, space) == Obstacle { length: 3, width: 2, top: 6 }
  expect Obstacle.seen_from(6, 0, space) == Obstacle { length: 0, width: 2, top: 6 }
  expect Obstacle.seen_from(7, 0, space) is none and Obstacle.seen_from(0, 5, space) is none
}

type Side = Int where 1 <= it <= 5

test "leaving out the hidden obstacles doesn't change where a box would land" (
  sizes: List<(Side, Side, Side)>,
  length: Side,
  width: Side,
) {
  all = sizes.map(it => Obstacle { length: it.0 - 1, width: it.1 - 1, top: it.2 })
  var kept = List<Obstacle>()
  for it in all { add_obstacle(edit kept, it) }
  expect kept.all(it => kept.count(other => other.hides(it)) == 1)
  expect kept.filter(it => it.is_met_by(length, width)).map(it => it.top).max()
    == all.filter(it => it.is_met_by(length, width)).map(it => it.top).max()
}
