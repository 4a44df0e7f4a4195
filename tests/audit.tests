// Checks whole plans against the spec's words. It works one unit cell at a time, and shares no
// geometry or arithmetic with the package.

import stacking { Box, Container, Door, Load, Percent, Placement, Plan, pack }
import ./reasons { audit_reasons, sides }

pub fn audit(boxes: [Box], containers: [Container], min_support: Percent) -> ignorable Plan {
  plan = pack(boxes, containers, min_support)
  var ids = plan.leftovers.map(leftover => Int(leftover.id))
  for index, load in plan.loads {
    expect index == 0 or plan.loads[index - 1].container_id < load.container_id
    expect load.placements.size > 0
    for placed in load.placements {
      ids.push(placed.id)
      expect placed.box == boxes[placed.id]
      audit_orientation(placed)
    }

    audit_load(load, containers[load.container_id], min_support)
    audit_unloading(load)
  }

  expect ids.sorted() == List.filled_by(boxes.size, id => id)
  expect plan.leftovers.map(leftover => leftover.id).is_sorted()
  audit_reasons(plan, boxes, containers, min_support)
  plan
}

fn audit_orientation(placed: Placement) {
  box = placed.box
  space = placed.space
  expect box.orientations.has(placed.orientation)
  expect (space.length, space.width, space.height) == sides(box, placed.orientation)
}

pub fn audit_load(load: Load, container: Container, min_support: Percent) {
  // Each box has a list of the boxes that it touches from above, with an entry for each cell.
  var owners = Map<(Int, Int, Int), Int>(), supporters = List<List<Int>>()
  for step, placed in load.placements {
    space = placed.space
    expect space.x + space.length <= container.length and space.y + space.width <= container.width
    expect space.z + space.height <= container.height

    var touched = List<Int>()
    for x in space.x..space.x + space.length {
      for y in space.y..space.y + space.width {
        // Nothing that was loaded earlier is in this box or anywhere above it.
        for z in space.z..container.height { expect not owners.has((x, y, z)) }
        for z in space.z..space.z + space.height { owners[(x, y, z)] = step }
        if owners.get((x, y, space.z - 1)) is some(below) { touched.push(below) }
      }
    }

    expect space.z == 0 or touched.size * 100 >= space.length * space.width * min_support
    expect touched.all(below => load.placements[below].box.stop >= placed.box.stop)
    expect placed.rests_on.sum(contact => contact.area) == touched.size
    expect placed.rests_on.all(contact => touched.count(it => it == contact.step) == contact.area)
    supporters.push(touched)
  }

  if container.door is some(door) { audit_door(load, door, owners) }
  audit_weights(load, supporters)
  expect load.weight == load.placements.sum(placed => placed.box.weight)
  expect load.weight <= container.max_weight
}

pub fn audit_unloading(load: Load) {
  var stops = load.placements.map(it => it.box.stop).sorted()
  stops.dedup()
  last_first = load.placements.reversed()
  expect load.unloading_order()
    == stops.flat_map(stop => last_first.filter(it => it.box.stop == stop).map(it => it.id))
}

// Whatever is in a box's way is loaded after it, and leaves no later.
fn audit_door(load: Load, door: Door, owners: Map<(Int, Int, Int), Int>) {
  for step, placed in load.placements {
    space = placed.space
    expect space.width <= door.width and space.height <= door.height
    face = space.x + space.length
    for (x, y, z), other in owners {
      if not (space.y <= y < space.y + space.width) { continue }
      is_above = space.x <= x < face and z >= space.z + space.height
      is_in_front = x >= face and space.z <= z < space.z + space.height
      if is_above or is_in_front or (door.reach is some(reach) and x - face >= reach) {
        expect other > step and load.placements[other].box.stop <= placed.box.stop
      }
    }
  }
}

// The margins are for the floats' own rounding here, and for weight_on's rounding to a whole unit.
fn audit_weights(load: Load, supporters: [List<Int>]) {
  carried = weights_on(load.placements, supporters)
  for step, placed in load.placements {
    expect carried[step] <= F64(placed.box.max_load) + 1e-9
    expect (carried[step] - F64(load.weight_on(step))).abs() < 0.501
  }
}

// Each cell of contact takes an equal part of the weight.
pub fn weights_on(placements: [Placement], supporters: [List<Int>]) -> List<F64> {
  var carried = List.filled(supporters.size, 0.0)
  for step, placed in reverse placements {
    total = carried[step] + F64(placed.box.weight)
    for below in supporters[step] { carried[below] += total / F64(supporters[step].size) }
  }

  carried
}
