import stacking { Box, Container, Door, Leftover, Plan, any_side_up, pack }

fn carton(length: Int, width: Int, height: Int, stop: Int = 1) -> Box {
  Box { length, width, height, weight: 1, stop }
}

const locker = Container {
  length: 100,
  width: 100,
  height: 100,
  door: Door { width: 80, height: 90 },
}

// The sizes of the first box, as it's placed.
fn placed_sides(plan: Plan) -> (Int, Int, Int) {
  space = plan.loads[0].placements[0].space
  (space.length, space.width, space.height)
}

test "a box is turned or laid down to pass the door, if it allows that" {
  expect placed_sides(pack([carton(80, 90, 90)], [locker])) == (90, 80, 90)
  lamp = Box { ..carton(50, 50, 91), orientations: any_side_up }
  expect placed_sides(pack([lamp], [locker])) == (91, 50, 50)
}

test "a box that's wider or taller than the door won't pass it, unless it's too large anyway" {
  wont_pass = [Leftover { id: 0, reason: :wont_pass_door }]
  expect pack([carton(90, 81, 50)], [locker]).leftovers == wont_pass
  expect pack([carton(50, 50, 91)], [locker]).leftovers == wont_pass
  expect pack([carton(101, 50, 50)], [locker]).leftovers == [Leftover { id: 0, reason: :too_large }]
}

test "one orientation has to both fit the container and pass its door" {
  expect pack([carton(50, 90, 10)], [Container { ..locker, length: 60 }]).leftovers
    == [Leftover { id: 0, reason: :wont_pass_door }]
}

test "a door that's larger than its wall makes the container no larger" {
  gate = Container { ..locker, door: Door { width: 200, height: 200 } }
  expect pack([carton(100, 100, 100)], [gate]).leftovers == []
  expect pack([carton(100, 100, 101)], [gate]).leftovers == [Leftover { id: 0, reason: :too_large }]
}

test "a container that won't let a box in doesn't count as one that could take it" {
  lamp = carton(50, 50, 91)
  open_top = Container { ..locker, door: none }
  plan = pack([lamp], [locker, open_top])
  expect plan.leftovers == [] and plan.loads.map(load => load.container_id) == [1]
  expect pack([lamp], [locker, Container { ..open_top, max_weight: 0 }]).leftovers
    == [Leftover { id: 0, reason: :too_heavy }]
  expect pack([lamp], [Container { ..locker, max_weight: 0 }]).leftovers
    == [Leftover { id: 0, reason: :wont_pass_door }]
}
