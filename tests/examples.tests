import stacking { Box, Container, Leftover, Orientations, Plan, any_side_up, pack }
import ./helpers { contents, spots }

const cube = Box { length: 2, width: 2, height: 2, weight: 10 }

// There's only room in this for one cube on top of another.
const shaft = Container { length: 2, width: 2, height: 4 }

test "no boxes need no containers, and no containers take no boxes" {
  expect pack([], [shaft]) == Plan { loads: [], leftovers: [] }
  expect pack([cube], []).leftovers == [Leftover { id: 0, reason: :no_container }]
}

test "equal cubes fill a container exactly, and the next one has no room" {
  plan = pack(List.filled(61, cube), [Container { length: 10, width: 8, height: 6 }])
  expect plan.loads[0].placements.size == 60 and plan.loads[0].weight == 600
  expect plan.leftovers == [Leftover { id: 60, reason: :no_room }]
}

test "containers are used in order, and one that gets nothing isn't listed" {
  plan = pack([cube, cube, cube], [Container { ..shaft, width: 1 }, shaft, shaft, shaft])
  expect contents(plan) == [(1, [0, 1]), (2, [2])]
}

test "a box is only laid down if it allows that" {
  rod = Box { length: 4, width: 1, height: 1, weight: 1 }
  expect pack([rod], [shaft]).leftovers == [Leftover { id: 0, reason: :too_large }]
  plan = pack([Box { ..rod, orientations: any_side_up }], [shaft])
  expect plan.loads[0].placements[0].orientation == :on_end
}

test "an orientation that's listed twice allows no other" {
  box = Box { ..helpers.carton(20, 10, 10), orientations: [:upright_turned, :upright_turned] }
  plan = pack([box], [Container { length: 10, width: 20, height: 10 }])
  expect plan.loads[0].placements.map(it => it.orientation) == [:upright_turned]
  expect pack([box], [Container { length: 20, width: 10, height: 10 }]).leftovers
    == [Leftover { id: 0, reason: :too_large }]
}

test "a container's weight limit is a reason" {
  plan = pack([cube, cube], [Container { ..shaft, max_weight: 19 }])
  expect plan.leftovers == [Leftover { id: 1, reason: :too_heavy }]
}

test "boxes that weigh nothing make a tower, though neither they nor the container can bear any" {
  hollow = Box { ..helpers.cube, weight: 0, max_load: 0 }
  tube = Container { length: 10, width: 10, height: 40, max_weight: 0 }
  plan = pack([hollow, hollow, hollow, helpers.cube], [tube])
  expect spots(plan.loads[0]) == [(0, 0, 0), (1, 0, 10), (2, 0, 20)]
  for step in 0..3 { expect plan.loads[0].weight_on(step) == 0 }
  expect plan.leftovers == [Leftover { id: 3, reason: :too_heavy }]
}

test "the box that would be crushed is named" {
  fragile = Box { ..cube, max_load: 9 }
  expect pack([fragile, fragile], [shaft]).leftovers
    == [Leftover { id: 1, reason: :would_crush(0) }]
}

test "a pallet that's rated for 100 takes cargo that weighs 100, and no more" {
  pallet = Box { length: 110, width: 80, height: 15, weight: 20, max_load: 100, stop: 3 }
  carton = Box { length: 70, width: 80, height: 15, weight: 30, orientations: [:upright], stop: 2 }
  board = Box { length: 110, width: 80, height: 2, weight: 40 }
  under_board = [pallet, carton, Box { ..carton, length: 40 }]
  cage = Container { length: 110, width: 80, height: 32 }

  plan = pack(under_board[..] + [board], [cage])
  expect plan.leftovers == []
  expect plan.loads[0].weight_on(0) == 100
  expect pack(under_board[..] + [Box { ..board, weight: 41 }], [cage]).leftovers
    == [Leftover { id: 3, reason: :would_crush(0) }]
}

test "the box for the later stop goes underneath, whatever the stops' numbers" {
  first = Box { ..cube, stop: Int.min_value() }
  last = Box { ..cube, stop: Int.max_value() }
  expect contents(pack([first, last], [shaft])) == [(0, [1, 0])]
}

test "a load with no door is also unloaded by stop, and then from the last one in" {
  boxes = [Int.max_value(), Int.min_value(), 1, 1].map(stop => Box { ..cube, stop })
  plan = pack(boxes, [Container { ..shaft, length: 4 }])
  expect contents(plan) == [(0, [0, 2, 3, 1])] and plan.loads[0].unloading_order() == [1, 3, 2, 0]
}

test "the caller chooses how much support is enough" {
  post = Box { length: 1, width: 2, height: 2, weight: 1, stop: 2 }
  lid = Box { length: 2, width: 2, height: 1, weight: 1, max_load: 0 }
  expect pack([post, lid], [shaft], min_support: 50).leftovers.is_empty()
  expect pack([post, lid], [shaft], min_support: 51).leftovers
    == [Leftover { id: 1, reason: :unsupported }]
}

test "three quarters is enough support, unless the caller says otherwise" {
  lid = Box { length: 100, width: 1, height: 1, weight: 1, max_load: 0 }
  post = Box { length: 75, width: 1, height: 2, weight: 1 }
  slot = Container { length: 100, width: 1, height: 3 }
  expect pack([post, lid], [slot]).leftovers.is_empty()
  expect pack([Box { ..post, length: 74 }, lid], [slot]).leftovers
    == [Leftover { id: 1, reason: :unsupported }]
}

test "the defaults are those in README.md" {
  expect cube.stop == 1 and cube.orientations == [:upright, :upright_turned]
  expect cube.max_load == 1_000_000_000_000 and shaft.max_weight == 1_000_000_000_000
}

test "a box has to allow some orientation" { expect Orientations.of([]) is none }

test "a refused box is tried again, and doesn't sit on one that leaves earlier" {
  post = Box { length: 1, width: 2, height: 3, weight: 1, stop: 3 }
  lid = Box { length: 2, width: 2, height: 1, weight: 1, max_load: 0, stop: 2 }
  early_post = Box { ..post, stop: 1 }
  expect pack([post, lid, early_post], [shaft]).leftovers
    == [Leftover { id: 1, reason: :would_block(2) }]
}

test "a corner over a gap is used once a later box gives it support" {
  // The last one goes against the second, over the third and on top of the fourth.
  sizes: List<(Int, Int)> = [(3, 2), (3, 2), (1, 1), (4, 2), (5, 2)]
  boxes = List.filled_by(sizes.size, id => Box {
    length: sizes[id].0,
    width: 1,
    height: sizes[id].1,
    weight: 1,
    stop: sizes.size - id,
  })

  plan = pack(boxes, [Container { length: 8, width: 1, height: 4 }])
  expect plan.leftovers == []
  last = plan.loads[0].placements[4]
  expect (last.id, last.space.x, last.space.z) == (4, 3, 2)
}

test "the reason comes from the container where the box came closest" {
  fragile = Box { ..cube, max_load: 0 }
  tiny = Container { length: 1, width: 1, height: 1 }
  expect pack([fragile, fragile], [tiny, shaft, tiny]).leftovers
    == [Leftover { id: 1, reason: :would_crush(0) }]
}

test "a box that would be crushed is the reason, ahead of one that would be blocked" {
  // The lid can carry neither of the others, and is too small to be worth their place.
  early = Box { length: 2, width: 2, height: 3, weight: 1, max_load: 99 }
  fragile = Box { ..early, max_load: 0, stop: 2 }
  lid = Box { length: 2, width: 2, height: 1, weight: 100, max_load: 0, stop: 2 }
  crushes = [Leftover { id: 2, reason: :would_crush(1) }]
  expect pack([early, fragile, lid], [Container { ..shaft, length: 4 }]).leftovers == crushes
  expect pack([early, fragile, lid], [shaft, shaft]).leftovers == crushes
}

test "a box that would both block and crush another is stopped by the earlier check" {
  early = Box { length: 2, width: 2, height: 3, weight: 1, max_load: 0 }
  lid = Box { length: 2, width: 2, height: 1, weight: 1, max_load: 0, stop: 2 }
  expect pack([early, lid], [shaft]).leftovers == [Leftover { id: 1, reason: :would_block(0) }]
}

test "a box that's too large and too heavy is too large" {
  expect pack([cube], [Container { ..shaft, width: 1, max_weight: 0 }]).leftovers
    == [Leftover { id: 0, reason: :too_large }]
}

test "a box that's refused doesn't rule out a lighter one of the same size" {
  base = Box { ..cube, max_load: 9, stop: 2 }
  plan = pack([base, cube, cube, Box { ..cube, weight: 9 }], [shaft])
  expect contents(plan) == [(0, [0, 3])]
}

test "a small, sturdy box goes under a large, fragile one" {
  eggs = Box { length: 2, width: 2, height: 3, weight: 1, max_load: 0 }
  tiles = Box { length: 2, width: 2, height: 1, weight: 50 }
  expect contents(pack([eggs, tiles], [shaft])) == [(0, [1, 0])]
}

test "later stops go at the back, unless mixing them fits more" {
  tunnel = Container { length: 6, width: 2, height: 2 }
  boxes = [2, 1, 3].map(stop => Box { ..cube, stop })
  expect pack(boxes, [tunnel]).loads[0].placements.map(it => (it.box.stop, Int(it.space.x)))
    == [(3, 0), (2, 2), (1, 4)]

  pebble = Box { length: 1, width: 1, height: 1, weight: 1, stop: 2 }
  plan = pack([pebble, Box { ..cube, height: 4 }], [shaft])
  expect contents(plan) == [(0, [1])]
}

test "of two plans that place everything, the one with fewer containers wins" {
  eggs = Box { length: 2, width: 2, height: 3, weight: 1, max_load: 0 }
  tiles = Box { length: 2, width: 2, height: 1, weight: 50 }
  expect contents(pack([eggs, tiles], [shaft, shaft])) == [(0, [1, 0])]
}

test "turning some boxes fits more than one orientation would" {
  carton = Box { length: 40, width: 30, height: 25, weight: 8 }
  pallet = Container { length: 120, width: 100, height: 25 }
  expect pack(List.filled(10, carton), [pallet]).leftovers.is_empty()
}

test "cartons that fit in plain rows still fit when they may be laid down" {
  carton = Box { length: 30, width: 50, height: 30, weight: 8, orientations: [:upright] }
  cage = Container { length: 120, width: 70, height: 190 }
  expect pack(List.filled(24, carton), [cage]).leftovers == []
  expect pack(List.filled(24, Box { ..carton, orientations: any_side_up }), [cage]).leftovers == []
}

test "thousands of boxes fill several containers with no gaps" {
  plan =
    pack(List.filled(3000, cube), List.filled(4, Container { length: 20, width: 20, height: 20 }))
  expect plan.loads.map(load => load.placements.size) == [1000, 1000, 1000]
}
