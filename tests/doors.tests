import stacking { Box, Container, Door, Leftover, Plan, Reach, Space, any_side_up, pack }
import ./helpers { carton, cube, spots, twenty_foot }

const locker = Container {
  length: 100,
  width: 100,
  height: 100,
  door: Door { width: 80, height: 90 },
}

// The sizes of the first box, as it's placed.
fn placed_sides(plan: Plan) -> (Int, Int, Int) {
  space = plan.loads[0].placements[0].space
  (space.length, space.width, space.height)
}

test "a box is turned or laid down to pass the door, if it allows that" {
  expect placed_sides(pack([carton(80, 90, 90)], [locker])) == (90, 80, 90)
  lamp = Box { ..carton(50, 50, 91), orientations: any_side_up }
  expect placed_sides(pack([lamp], [locker])) == (91, 50, 50)
}

test "a box that's wider or taller than the door won't pass it, unless it's too large anyway" {
  wont_pass = [Leftover { id: 0, reason: :wont_pass_door }]
  expect pack([carton(90, 81, 50)], [locker]).leftovers == wont_pass
  expect pack([carton(50, 50, 91)], [locker]).leftovers == wont_pass
  expect pack([carton(101, 50, 50)], [locker]).leftovers == [Leftover { id: 0, reason: :too_large }]
}

test "one orientation has to both fit the container and pass its door" {
  expect pack([carton(50, 90, 10)], [Container { ..locker, length: 60 }]).leftovers
    == [Leftover { id: 0, reason: :wont_pass_door }]
}

test "a door that's larger than its wall makes the container no larger" {
  gate = Container { ..locker, door: Door { width: 200, height: 200 } }
  expect pack([carton(100, 100, 100)], [gate]).leftovers == []
  expect pack([carton(100, 100, 101)], [gate]).leftovers == [Leftover { id: 0, reason: :too_large }]
}

test "a container that won't let a box in doesn't count as one that could take it" {
  lamp = carton(50, 50, 91)
  open_top = Container { ..locker, door: none }
  plan = pack([lamp], [locker, open_top])
  expect plan.leftovers == [] and plan.loads.map(load => load.container_id) == [1]
  expect pack([lamp], [locker, Container { ..open_top, max_weight: 0 }]).leftovers
    == [Leftover { id: 0, reason: :too_heavy }]
  expect pack([lamp], [Container { ..locker, max_weight: 0 }]).leftovers
    == [Leftover { id: 0, reason: :wont_pass_door }]
}

// Its door is as large as its wall.
fn van(length: Int, width: Int, height: Int, reach: Reach? = none) -> Container {
  Container { length, width, height, door: Door { width, height, reach } }
}

test "the boxes for the last stop are loaded first, at the back" {
  plan = pack([2, 1, 3].map(stop => carton(10, 10, 10, stop)), [van(30, 10, 10)])
  expect spots(plan.loads[0]) == [(2, 0, 0), (0, 10, 0), (1, 20, 0)]
  expect plan.loads[0].unloading_order() == [1, 0, 2]
}

test "a place behind a taller box is out of reach" {
  boxes = [carton(10, 10, 10, stop: 3), carton(10, 10, 20, stop: 2), cube]
  expect pack(boxes, [Container { ..van(20, 10, 20), door: none }]).leftovers == []
  plan = pack(boxes, [van(20, 10, 20)])
  expect spots(plan.loads[0]) == [(0, 0, 0), (1, 10, 0)]
  expect plan.leftovers == [Leftover { id: 2, reason: :out_of_reach(1) }]
}

test "a box only hangs over one that leaves earlier if there's no door" {
  lid = Box { ..carton(20, 10, 10, stop: 2), max_load: 0 }
  boxes = [carton(15, 10, 20, stop: 2), carton(5, 10, 15), lid]
  open_top = spots(pack(boxes, [Container { ..van(20, 10, 30), door: none }]).loads[0])
  expect open_top.sorted() == [(0, 0, 0), (1, 15, 0), (2, 0, 20)]
  expect pack(boxes, [van(20, 10, 30)]).leftovers.size == 1
}

test "a reach is zero or more" { expect Reach.of(-1) is none and Reach.of(0) == 0 }

const beam = carton(100, 10, 10, stop: 2)

fn spot_on_beam(reach: Int?) -> (Int, Int, Int) {
  spots(pack([beam, cube], [van(100, 10, 20, reach)]).loads[0])[1]
}

test spot_on_beam {
  none                      => (1, 0, 10)
  9_223_372_036_854_775_807 => (1, 0, 10)
  90                        => (1, 0, 10)
  89                        => (1, 1, 10)
  30                        => (1, 60, 10)
  0                         => (1, 90, 10)
}

test "all the space over a long box is used, as far back as the loader can reach" {
  reach = each(0, 10, 30, 80)
  count = (reach / 10 + 1) * 3 * 2
  boxes = [Box { ..beam, width: 30 }] + List.filled(count, cube)
  expect pack(boxes, [van(100, 30, 30, reach)]).leftovers == []
}

test "the reason is from the attempt that got further, at the corner or nearer the door" {
  expect pack(
    [Box { ..beam, max_load: 0 }, Box { ..cube, max_load: 0 }],
    [van(100, 10, 20, reach: 0)],
  ).leftovers == [Leftover { id: 1, reason: :would_crush(0) }]

  // The tall box only has room on the low one, and nearer the door it would be inside the beam.
  tall = Box { ..carton(5, 10, 11), max_load: 0 }
  boxes = [Box { ..cube, height: 9, stop: 3 }, beam, tall]
  expect pack(boxes, [van(110, 10, 20, reach: 0)]).leftovers
    == [Leftover { id: 2, reason: :out_of_reach(1) }]
}

test "a 20-foot container takes 225 equal cartons, with no reach at all" {
  door = Door { width: 2340, height: 2280, reach: 0 }
  container = Container { ..twenty_foot, door }
  plan = pack(List.filled(225, carton(600, 400, 400)), [container])
  expect plan.leftovers == []
  load = plan.loads[0]
  expect load.unloading_order() == load.placements.map(placed => placed.id).reversed()
}

fn is_in_the_way(b: Space, a: Space, reach: Int) -> Bool {
  is_above = a.x < b.x_end() and b.x < a.x_end() and b.z >= a.top()
  is_in_front = a.z < b.top() and b.z < a.top() and b.x >= a.x_end()
  a.y < b.y_end() and b.y < a.y_end() and (is_above or is_in_front or b.x_end() - a.x_end() > reach)
}

test "a van round of eight stops is unloaded without moving any other carton" {
  var boxes = List<Box>()
  for stop in 1..=8 {
    boxes.grow_by(5, carton(600, 400, 400, stop))
    boxes.grow_by(6, carton(400, 300, 300, stop))
  }

  door = Door { width: 1500, height: 1700, reach: 600 }
  plan = pack(boxes, [Container { length: 3400, width: 1700, height: 1800, door }])
  expect plan.leftovers == []
  order = plan.loads[0].unloading_order()
  expect order.map(id => boxes[id].stop) == boxes.map(box => box.stop)

  var inside = Map.of(plan.loads[0].placements, placed => (placed.id, placed.space))
  for id in order {
    space = inside.swap_remove(id) else panic("each box is unloaded once")
    expect not inside.any((_, other) => is_in_the_way(other, space, 600))
  }
}
