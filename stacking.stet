// Places boxes in containers, with rules for support, crushing and which side is up, and gives an
// order for loading them.

pub module

// A panic or a hang here would be the caller's too, so a release has to rule both out.
must not panic
must terminate

part proofs/reasons

import ./cargo
import ./filling { times_left }
import ./load as loads { can_enter, checks_passed, is_small_enough }
import ./space
import ./strategies { Strategy }

pub type Length = cargo.Length
pub type Reach = cargo.Reach
pub type Weight = cargo.Weight
pub type Percent = cargo.Percent
pub type Orientation = cargo.Orientation
pub type Orientations = cargo.Orientations
pub type Box = cargo.Box
pub type Door = cargo.Door
pub type Container = cargo.Container
pub type Position = space.Position
pub type Area = space.Area
pub type Space = space.Space
pub type Contact = loads.Contact
pub type Placement = loads.Placement
pub type Load = loads.Load
pub type Reason = loads.Reason
pub type Leftover = filling.Leftover
pub type Refusal = loads.Refusal

pub const this_side_up: Orientations = cargo.this_side_up
pub const any_side_up: Orientations = cargo.any_side_up

pub data Plan {
  // There's one for each container that was used, in the order that they were given.
  loads: List<Load>,
  // These are in the order that the boxes were given.
  leftovers: List<Leftover>,
}

// Each box is either placed once or left over once, and the plan names no others.
pub spec fn Plan.accounts_for(self, boxes: [Box]) -> Bool {
  every id: Size {
    @loads.sum(load => load.times_placed(id)) + times_left(@leftovers, id)
      == if id < boxes.size { 1 } else { 0 }
  }
}

// The rules that each Load keeps are about the caller's own boxes, containers and share of support,
// and no container is used twice.
pub spec fn are_as_given(
  used: [Load],
  boxes: [Box],
  containers: [Container],
  min_support: Percent,
) -> Bool {
  every index, load in used {
    load.draws_from(boxes)
      and load.container_id < containers.size
      and load.container == containers[load.container_id]
      and load.min_support == min_support
      and every earlier in 0..index { used[earlier].container_id < load.container_id }
  }
}

// Whether this container, with what it has been given, is large enough, lets the box in and has the
// weight to spare.
pub spec fn could_take(box: Box, used: [Load], containers: [Container], id: Int) -> Bool {
  0 <= id < containers.size
    and can_enter(box, containers[id])
    and box.weight <= containers[id].max_weight
    and every load in used {
      if load.container_id == id { load.weight + box.weight <= containers[id].max_weight }
    }
}

// A box isn't left over while a container that could take it stays empty, and its reason is true of
// the finished loads. The cases exclude each other, so each also says when its reasons are given.
pub spec fn is_left_fairly(
  box: Box,
  reason: Reason,
  used: [Load],
  containers: [Container],
) -> Bool {
  fits_one = any container in containers { is_small_enough(box, container) }
  enters_one = any container in containers { can_enter(box, container) }
  (every id in 0..containers.size {
    if could_take(box, used, containers, id) {
      any load in used { load.container_id == id }
    }
  })
    and match reason {
      :no_container => containers.is_empty()
      :too_large => not containers.is_empty() and not fits_one
      :wont_pass_door => fits_one and not enters_one
      :too_heavy => enters_one
        and every id in 0..containers.size { not could_take(box, used, containers, id) }
      :no_room
        | :unsupported
        | :out_of_reach(_)
        | :would_block(_)
        | :would_crush(_) => any load in used {
          could_take(box, used, containers, load.container_id) and load.is_to_blame(box, reason)
        }
    }
}

// Listing an empty load doesn't count as using its container.
pub spec fn Plan.leaves_fairly(self, boxes: [Box], containers: [Container]) -> Bool {
  (every load in @loads { not load.placements.is_empty() }) and every it in @leftovers {
    it.id < boxes.size and is_left_fairly(boxes[it.id], it.reason, @loads, containers)
  }
}

// Fills each container in turn with the boxes that are still waiting. A box that isn't on the floor
// gets at least min_support percent of its base supported. The plan names each box and container by
// its position in these lists.
pub fn pack(boxes: [Box], containers: [Container], min_support: Percent = 75) -> Plan {
  claim result.accounts_for(boxes)
  claim are_as_given(result.loads, boxes, containers, min_support)
  claim result.leaves_fairly(boxes, containers)

  plan = best_plan(boxes, containers, min_support, LastContainers())
  if plan.leftovers.is_empty() or plan.loads.size == containers.size { return plan }

  // Some boxes may have taken the only room for others, though they had somewhere else to go. That
  // can't be so if they all have the same last container.
  last_containers = find_last_containers(boxes, containers)
  if Set.of(last_containers.values()).size <= 1 { return plan }
  other = best_plan(boxes, containers, min_support, last_containers)
  if other.merit() > plan.merit() { other } else { plan }
}

// By a box's id, the id of the last container that could take it, if any could. A box has first
// claim on that container, so with an empty map no box has first claim on any.
type LastContainers = Map<Size, Size>

fn find_last_containers(boxes: [Box], containers: [Container]) -> LastContainers {
  var found = LastContainers()
  for id, box in boxes {
    last = containers.find_last_where(it => box.weight <= it.max_weight and box.gets_inside(it))
    if last is some(container_id) { found[id] = container_id }
  }

  found
}

fn best_plan(
  boxes: [Box],
  containers: [Container],
  min_support: Percent,
  last_containers: LastContainers,
) -> Plan {
  claim result.accounts_for(boxes)
  claim are_as_given(result.loads, boxes, containers, min_support)
  claim result.leaves_fairly(boxes, containers)

  var best = pack_by(Strategy.all[0], boxes, containers, min_support, last_containers)
  for strategy in Strategy.all[1..] {
    if best.leftovers.is_empty() and best.loads.size <= 1 { break }
    if not strategy.suits(boxes, containers) { continue }
    other = pack_by(strategy, boxes, containers, min_support, last_containers)
    if other.merit() > best.merit() { best = other }
  }

  best
}

const largest_volume: i128 = i128(cargo.longest) * cargo.longest * cargo.longest

// A plan is better if it places more volume, or the same volume in fewer containers.
// Enough containers would overflow even an i128, so the volume is in whole units of the largest
// possible container, and a remainder.
fn Plan.merit(self) -> (Int, i128, Int) {
  claim result.0 * largest_volume + result.1 == @loads.sum(
    load => load.placements.sum(
      placed => placed.space.length * placed.space.width * placed.space.height
    )
  )
  claim 0 <= result.1 < largest_volume

  var wholes = 0, remainder: i128 = 0
  for load in @loads {
    remainder += load.volume()
    if remainder >= largest_volume {
      remainder -= largest_volume
      wholes += 1
    }
  }

  (wholes, remainder, -@loads.size)
}

fn pack_by(
  strategy: Strategy,
  boxes: [Box],
  containers: [Container],
  min_support: Percent,
  last_containers: LastContainers,
) -> Plan {
  claim result.accounts_for(boxes)
  claim are_as_given(result.loads, boxes, containers, min_support)
  claim result.leaves_fairly(boxes, containers)

  var used = List<Load>()
  var waiting: List<Size> = List.filled_by(boxes.size, id => id)
  waiting.sort_by(id => strategy.rank(boxes[id]))
  var reasons = List.filled(boxes.size, Reason.no_container)
  for container_id, container in containers {
    invariant reasons.size == boxes.size and every id in waiting {
      id < boxes.size and is_left_fairly(boxes[id], reasons[id], used, containers[..container_id])
    }

    invariant every load in used { load.container_id < container_id }
    invariant every id: Size {
      used.sum(load => load.times_placed(id)) + waiting.count(it => it == id)
        == if id < boxes.size { 1 } else { 0 }
    }

    empty = Load.empty(container_id, container, min_support)
    filled =
      filling.fill(empty, strategy, boxes, waiting, id => last_containers.get(id) == container_id)
    spec before = reasons
    keep_closer(edit reasons, filled.leftovers)
    prove every it in filled.leftovers {
      is_left_fairly(
        boxes[it.id],
        reasons[it.id],
        with_load(used, filled.load),
        containers[..container_id + 1],
      )
    } by {
      prove waiting.count(id => id == it.id) > 0
      one_more_refusal(
        boxes[it.id],
        used,
        containers[..container_id],
        filled.load,
        before[it.id],
        reasons[it.id],
        it.reason,
      )
    }

    waiting = filled.leftovers.map(leftover => leftover.id)
    if not filled.load.placements.is_empty() { used.push(filled.load) }
  }

  waiting.sort()
  Plan { loads: used, leftovers: waiting.map(id => Leftover { id, reason: reasons[id] }) }
}

// Each leftover keeps the reason from whichever container it has come closest in.
fn keep_closer(edit reasons: List<Reason>, leftovers: [Leftover]) {
  proved require every it in leftovers { it.id < reasons.size }
  claim reasons.size == old reasons.size
  claim every it in leftovers { checks_passed(reasons[it.id]) >= checks_passed(it.reason) }
  claim every id, reason in reasons {
    checks_passed(reason) >= checks_passed((old reasons)[id])
      and (reason == (old reasons)[id]
        or any it in leftovers { it.id == id and it.reason == reason })
  }

  for it in leftovers { reasons[it.id] = loads.closer(reasons[it.id], it.reason) }
}
