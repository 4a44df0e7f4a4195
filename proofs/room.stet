// Why spaces that don't intersect can't add up to more than the room that they share. That keeps
// each total of volumes or areas in range.

part of load

internal spec fn are_apart(spaces: [Space]) -> Bool {
  every i in 0..spaces.size {
    every j in 0..i { not intersect(spaces[i], spaces[j]) }
  }
}

spec data Region { x: Int, y: Int, z: Int, length: Int, width: Int, height: Int }

spec fn volume_in(region: Region, space: Space) -> Int {
  overlap(region.x, region.length, space.x, space.length)
    * overlap(region.y, region.width, space.y, space.width)
    * overlap(region.z, region.height, space.z, space.height)
}

// A region can be cut in two until it's a single cell, and at most one of the spaces has that.
proof fn region_is_filled_once(spaces: [Space], region: Region) {
  require are_apart(spaces), region.length >= 1, region.width >= 1, region.height >= 1
  claim spaces.sum(space => volume_in(region, space))
    <= region.length * region.width * region.height
  decreases region.length + region.width + region.height

  if region.length == 1 and region.width == 1 and region.height == 1 {
    cell_is_filled_once(spaces, region)
    return
  }

  (slice, rest) = if region.length > 1 {
    (
      Region { ..region, length: 1 },
      Region { ..region, x: region.x + 1, length: region.length - 1 },
    )
  } else if region.width > 1 {
    (Region { ..region, width: 1 }, Region { ..region, y: region.y + 1, width: region.width - 1 })
  } else {
    (
      Region { ..region, height: 1 },
      Region { ..region, z: region.z + 1, height: region.height - 1 },
    )
  }

  region_is_filled_once(spaces, slice)
  region_is_filled_once(spaces, rest)
  prove every space in spaces {
    volume_in(region, space) == volume_in(slice, space) + volume_in(rest, space)
  }
}

proof fn cell_is_filled_once(spaces: [Space], cell: Region) {
  require are_apart(spaces), cell.length == 1, cell.width == 1, cell.height == 1
  claim spaces.sum(space => volume_in(cell, space)) <= 1

  last = spaces.last() else return
  rest = spaces[..spaces.size - 1]
  cell_is_filled_once(rest, cell)
  prove volume_in(cell, last) <= 1
  if volume_in(cell, last) > 0 {
    prove every space in rest { volume_in(cell, space) == 0 }
  }
}

internal proof fn base_is_touched_once(upper: Space, spaces: [Space]) {
  require are_apart(spaces)
  claim spaces.sum(lower => touching_area(upper, lower)) <= upper.length * upper.width

  layer = Region {
    x: upper.x,
    y: upper.y,
    z: upper.z - 1,
    length: upper.length,
    width: upper.width,
    height: 1,
  }

  region_is_filled_once(spaces, layer)

  // Wherever a space touches the base, it fills the layer just under it.
  prove every lower in spaces { touching_area(upper, lower) <= volume_in(layer, lower) }
}

proof fn container_is_filled_once(container: Container, spaces: [Space]) {
  require are_apart(spaces), every space in spaces { is_within(space, container) }
  claim spaces.sum(space => space.length * space.width * space.height)
    <= container.length * container.width * container.height

  inside = Region {
    x: 0,
    y: 0,
    z: 0,
    length: container.length,
    width: container.width,
    height: container.height,
  }

  region_is_filled_once(spaces, inside)
}
