fn cube(x: Position, y: Position, z: Position) -> Space {
  Space { x, y, z, length: 4, width: 4, height: 4 }
}

fn area_on_cube(x: Position, y: Position, z: Position) -> Int {
  cube(x, y, z).area_on(cube(4, 4, 0))
}

test area_on_cube {
  4, 4, 4 => 16
  1, 6, 4 => 2
  8, 4, 4 => 0  // They only share an edge.
  9, 9, 4 => 0
  4, 4, 5 => 0  // There's a gap.
}
