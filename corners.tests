import random
import ./cargo { Door, Reach }

const crate = Container { length: 8, width: 8, height: 8 }

fn Corners.points(self) -> List<(Int, Int, Int)> {
  points = @columns.flat_map(it => it.levels.map(z => Point { x: it.x, y: it.y, z }))
  points.sorted_by(point => @sweep.rank(point)).map(point => (point.x, point.y, point.z))
}

fn after_one_box(sweep: Sweep, extent: Extent) -> Corners {
  var corners = Corners.new(crate, sweep, 1, 1)
  corners.record(Space.at(0, 0, 0, extent))
  corners
}

test "a box makes three corners, which come in the order of the sweep" {
  extent = Extent { length: 2, width: 3, height: 4 }
  expect after_one_box(:back_first, extent).points() == [(0, 3, 0), (0, 0, 4), (2, 0, 0)]
  expect after_one_box(:floor_first, extent).points() == [(0, 3, 0), (2, 0, 0), (0, 0, 4)]
}

test "a box that fills the container leaves no corners" {
  expect after_one_box(:back_first, Extent { length: 8, width: 8, height: 8 }).open.is_empty()
}

test "an overhang moves the corner under it out into the open" {
  var corners = after_one_box(:back_first, Extent { length: 3, width: 8, height: 1 })
  corners.record(Space { x: 0, y: 0, z: 1, length: 4, width: 8, height: 1 })
  expect corners.points() == [(0, 0, 2), (4, 0, 0), (4, 0, 1)]
}

type Side = Int where 1 <= it <= 5
data Move { pick: u8, length: Side, width: Side, height: Side }

test "a corner's room and support agree with a look at every box" (
  moves: List<Move>,
  sweep: Sweep,
) {
  var corners = Corners.new(crate, sweep, 1, 1)
  for move in moves {
    extent = Extent { length: move.length, width: move.width, height: move.height }
    for corner in corners.open {
      space = corner.space_for(extent)
      is_blocked = corners.spaces.any(other => other.shares_column(space) and other.top() > space.z)
      expect corner.has_room(extent) == (space.is_inside(crate) and not is_blocked)

      support = corners.spaces.sum(other => space.area_on(other))
      expect contact_area(corners.contacts(space)) == support
      expect not corner.has_room(extent) or support <= corner.footing
    }

    roomy = corners.open.filter(corner => corner.has_room(extent))
    if roomy.size > 0 {
      corners.record(roomy[Int(move.pick) % roomy.size].space_for(extent))
    }
  }
}

test "a gap that's too thin for any box isn't a corner" {
  var corners = Corners.new(crate, :back_first, 2, 2)
  corners.record(Space { x: 0, y: 0, z: 0, length: 6, width: 7, height: 7 })
  expect corners.points() == [(6, 0, 0)]
}

test "a box that was moved toward the door moves the corner behind it out to its far sides" {
  var corners = after_one_box(:back_first, Extent { length: 8, width: 8, height: 1 })
  corners.record(Space { x: 4, y: 0, z: 1, length: 2, width: 3, height: 2 })
  expect corners.points() == [(0, 0, 1), (0, 3, 1), (4, 0, 3), (6, 0, 1)]
}

test "a corner is shut in by a box in front of it, unless another could be moved past that" {
  cases: List<(Reach?, Bool)> = [(none, true), (4, true), (3, false)]
  for (reach, is_shut_in) in cases {
    door = Door { width: 8, height: 8, reach }
    var corners = Corners.new(Container { ..crate, door }, :back_first, 1, 1)
    corners.record(Space { x: 0, y: 0, z: 0, length: 2, width: 8, height: 1 })
    corners.record(Space { x: 2, y: 0, z: 0, length: 2, width: 8, height: 2 })
    corners.record(Space { x: 4, y: 0, z: 0, length: 4, width: 8, height: 1 })
    expect corners.open.filter(it => corners.is_shut_in(it)).map(it => it.point)
      == if is_shut_in { [Point { x: 0, y: 0, z: 1 }] } else { [] }
  }
}

// Where a box would come to rest, going by every box in the load.
fn Corners.landing(self, space: Space) -> Int {
  @spaces.filter(other => other.shares_column(space)).map(other => other.top()).max() else 0
}

test "the open corners have room if any corner does, and include each that gives support" (
  seed: u32,
  sweep: Sweep,
  reach: Side?,
) {
  var rng = random.new(seed)
  tall = Container { length: 14, width: 9, height: 40, door: Door { width: 9, height: 40, reach } }
  var corners = Corners.new(tall, sweep, 1, 2)
  for _ in 0..80 {
    box = Box {
      length: 2 + rng.below(4),
      width: 2 + rng.below(4),
      height: 1 + rng.below(2),
      weight: 1,
    }

    corners.open_for_moving(box)
    extent = box.extent(:upright)
    roomy = corners.points()
      .map(((x, y, z)) => Space.at(x, y, z, extent))
      .filter(space => space.is_inside(tall) and corners.landing(space) <= space.z)
    open = corners.open.filter(it => it.has_room(extent)).map(it => it.space_for(extent))
    expect open == roomy.filter(space => open.has(space))
    expect open.is_empty() == roomy.is_empty()

    var spots = List<Space>()
    for space in roomy {
      moved = corners.frontage?.within_reach(space) else space
      for spot in [space, moved] {
        if corners.landing(spot) != spot.z { continue }
        expect open.has(space)
        spots.push(spot)
      }
    }

    // The first few spots make stacks with overhangs.
    corners.record(rng.choice(spots.first_items(3)) else continue)
  }
}

test "the corners beside a stack of flat boxes aren't all kept open" {
  var corners = Corners.new(Container { ..crate, height: 99 }, :back_first, 1, 1)
  for z in 0..50 {
    corners.record(Space { x: 0, y: 0, z, length: 4, width: 8, height: 1 })
  }

  expect corners.points().size == 51
  expect corners.open.map(it => it.point)
    == [Point { x: 0, y: 0, z: 50 }, Point { x: 4, y: 0, z: 0 }]
}

test "a corner's cap holds until a box comes under that extent" {
  var corners = after_one_box(:back_first, Extent { length: 2, width: 8, height: 1 })
  short = Extent { length: 2, width: 2, height: 2 }
  long = Extent { ..short, length: 3 }
  for extent in [short, long] { corners.remember(0, extent, :up_to(5)) }
  expect corners.open[0].rules_out(long, 6) and not corners.open[0].rules_out(long, 5)

  corners.record(Space { x: 2, y: 0, z: 0, length: 2, width: 8, height: 1 })
  expect corners.open[0].rules_out(short, 6) and not corners.open[0].rules_out(long, 6)
}
