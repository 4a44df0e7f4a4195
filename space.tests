fn cube(x: Position, y: Position, z: Position) -> Space {
  Space { x, y, z, length: 4, width: 4, height: 4 }
}

fn area_on_cube(x: Position, y: Position, z: Position) -> Int {
  cube(x, y, z).area_on(cube(4, 4, 0))
}

test area_on_cube {
  4, 4, 4 => 16
  1, 6, 4 => 2
  8, 4, 4 => 0  // They only share an edge.
  9, 9, 4 => 0
  4, 4, 5 => 0  // There's a gap.
}

fn obstructs_cube(x: Position, y: Position, z: Position, reach: Int?) -> Bool {
  cube(x, y, z).obstructs(cube(4, 4, 4), Door { width: 4, height: 4, reach })
}

test obstructs_cube {
  1, 7, 9, none  => true   // It's above, with a gap.
  8, 4, 8, none  => false  // They only share an edge.
  20, 1, 1, none => true   // It's in front.
  20, 8, 4, 0    => false  // It's in the next lane.
  0, 4, 4, 0     => false  // It's behind.
  8, 4, 0, none  => false
  8, 4, 0, 4     => false
  8, 4, 0, 3     => true  // It sticks out, below.
  8, 4, 9, 3     => true  // It sticks out, above.
}
