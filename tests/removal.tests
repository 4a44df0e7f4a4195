import stacking { Box, Contact, Container, Door, Load, Percent, Refusal, pack }
import ./generators { Small, crate, crowd }
import ./helpers { carton, cube, spots, twenty_foot }
import ./removal_model { audit_removals }

// These containers are one cube wide.
fn bay(length: Int, height: Int) -> Container { Container { length, width: 10, height } }

fn load_of(boxes: [Box], container: Container, min_support: Percent = 75) -> Load {
  plan = pack(boxes, [container], min_support)
  expect plan.leftovers == []
  plan.loads[0]
}

fn weights_on(load: Load) -> List<Int> {
  List.filled_by(load.placements.size, step => load.weight_on(step))
}

fn row() -> Load {
  load_of([1, 2, 3].map(weight => Box { ..cube, weight }), bay(30, 10))
}

fn tower() -> Load {
  load_of([5, 7, 9].map(weight => Box { ..cube, weight }), bay(10, 30))
}

test "the other boxes stay where they are, and the original load is as it was" {
  load = row()
  rest = load.without([1])
  expect spots(rest) == [(0, 0, 0), (2, 20, 0)]
  expect rest.weight == 4 and rest.volume() == 2000 and rest.unloading_order() == [2, 0]
  expect spots(load) == [(0, 0, 0), (1, 10, 0), (2, 20, 0)] and load.weight == 6
}

test "an empty list changes nothing" { expect row().without([]) == row() }

test "ids may be in any order, repeated or given in turn" {
  rest = row().without([0, 2])
  expect spots(rest) == [(1, 10, 0)]
  expect row().without([2, 0, 2]) == rest
  expect row().without([0]).without([2]) == rest
}

test "taking off every box leaves an empty load" {
  rest = row().without([0, 1, 2])
  expect rest.placements == [] and rest.unloading_order() == []
  expect rest.weight == 0 and rest.volume() == 0 and rest.container == bay(30, 10)
  expect rest.without([]) == rest
  expect rest.without([0]) fails :not_in_load(0)
}

test "the boxes under one that's taken off carry less" {
  expect weights_on(tower()) == [16, 9, 0]
  rest = tower().without([2])
  expect weights_on(rest) == [7, 0] and rest.weight == 12
}

test "steps count from 0 again, in contacts too" {
  load = load_of([Box { ..cube, height: 20 }, cube, cube], bay(20, 20))
  rest = load.without([0])
  expect spots(rest) == [(1, 10, 0), (2, 10, 10)] and weights_on(rest) == [1, 0]
  expect rest.placements[1].rests_on == [Contact { step: 0, area: 100 }]
}

test "behind a door, the others keep their turns" {
  van = Container { ..bay(30, 10), door: Door { width: 10, height: 10 } }
  rest = load_of([2, 1, 3].map(stop => Box { ..cube, stop }), van).without([0])
  expect spots(rest) == [(2, 0, 0), (1, 20, 0)] and rest.unloading_order() == [1, 2]
}

test "a box that was moved toward the door stays there when the one behind it comes off" {
  van = Container { ..bay(100, 20), door: Door { width: 10, height: 20, reach: 30 } }
  load = load_of([carton(100, 10, 10, stop: 2), cube, cube], van)
  expect spots(load) == [(0, 0, 0), (1, 60, 10), (2, 70, 10)]

  rest = load.without([1])
  expect spots(rest) == [(0, 0, 0), (2, 70, 10)]
  expect rest.placements[1].rests_on == [Contact { step: 0, area: 100 }]
  expect rest.weight_on(0) == 1 and rest.unloading_order() == [2, 0]
}

test "the first id that isn't in this load is named" {
  plan = pack(List.filled(4, cube), [bay(20, 10), bay(10, 10)])
  expect plan.loads[0].without([1, 3, 2]) fails :not_in_load(3)
  expect plan.loads[0].without([2]) fails :not_in_load(2)
  expect plan.loads[0].without([99]) fails :not_in_load(99)
  expect plan.loads[0].without([-1]) fails :not_in_load(-1)
  rest = plan.loads[1].without([2])
  expect rest.placements == [] and rest.container_id == 1
}

test "the first 25 of 225 cartons to be unloaded come off a 20-foot container" {
  door = Door { width: 2340, height: 2280, reach: 0 }
  container = Container { ..twenty_foot, door }
  load = load_of(List.filled(225, carton(600, 400, 400)), container)
  rest = load.without(load.unloading_order()[..25])
  expect rest.placements == load.placements[..200] and rest.weight == 200
}

test "a box only comes out of a tower along with those above it" {
  expect tower().without([0]) fails :unsupported(1)
  expect tower().without([1]) fails :unsupported(2)
  expect tower().without([0, 2]) fails :unsupported(1)
  expect tower().without([0, 99]) fails :not_in_load(99)
  expect spots(tower().without([1, 2])) == [(0, 0, 0)]
}

// Four cubes with this load limit, and a beam of weight 12 across them all.
fn bridge(max_load: Int, min_support: Percent) -> Load {
  piers = List.filled(4, Box { ..cube, max_load, stop: 2 })
  load_of(piers + [Box { ..cube, length: 40, weight: 12 }], bay(40, 20), min_support)
}

test "a box may lose support down to the share that its plan required" {
  expect bridge(12, 76).without([1]) fails :unsupported(4)
  expect bridge(12, 75).without([1, 2]) fails :unsupported(4)
  expect bridge(12, 75).without([1]).without([2]) fails :unsupported(4)
  expect weights_on(bridge(12, 50).without([1, 2])) == [6, 6, 0]
}

test "the weight that a box bore goes to the others, up to their limits" {
  expect weights_on(bridge(4, 50).without([1])) == [4, 4, 4, 0]
  expect bridge(4, 50).without([1, 2]) fails :crushed(3)
  expect bridge(4, 75).without([1, 2]) fails :unsupported(4)
  expect weights_on(bridge(4, 50).without([1, 2, 4])) == [0, 0]
}

test "each refusal has its own words" {
  expect "{Refusal.not_in_load(99)}" == "box 99 isn't in this load"
  expect "{Refusal.unsupported(4)}" == "box 4 would have too little of its base supported"
  expect "{Refusal.crushed(3)}" == "box 3 would be crushed"
}

test "boxes come off a crowded load unless one that stays would fall or be crushed" (
  seed: u32,
  has_door: Bool,
  reach: Small?,
  min_support: Percent,
) {
  door: Door? = if has_door { Door { width: 5, height: 5, reach } } else { none }
  _ = audit_removals(pack(crowd(seed), [Container { ..crate, door }], min_support).loads[0], seed)
}

test "requests for crowded loads are often met, and often refused for each reason" {
  var outcomes = List<Refusal?>()
  for seed in 0..200 {
    outcomes += audit_removals(pack(crowd(seed), [crate], 10).loads[0], seed)
  }

  expect outcomes.count(it => it is none) > 20
  expect outcomes.count(it => it is some(:unsupported(_))) > 20
  expect outcomes.count(it => it is some(:crushed(_))) > 20
}

test "any load can be taken off from the top, whatever its sizes and weights" (
  boxes: List<Box>,
  containers: List<Container>,
  min_support: Percent,
) {
  for load in pack(boxes, containers, min_support).loads {
    for step in 0..load.placements.size {
      rest = load.without(load.placements[step..].map(placed => placed.id))
      expect rest.placements == load.placements[..step]
    }
  }
}
