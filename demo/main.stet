// Loads a small van through its door, for a round with two stops. Sizes are in centimeters and
// weights in kilograms.

import stacking { Box, Container, Door, any_side_up, pack }

const goods: List<(Text, Box)> = [
  ("fridge", Box { length: 60, width: 60, height: 130, weight: 55, max_load: 0, stop: 2 }),
  ("washer", Box { length: 60, width: 60, height: 85, weight: 70, max_load: 40, stop: 2 }),
  ("dryer", Box { length: 60, width: 60, height: 85, weight: 35, max_load: 25 }),
  ("books", Box { length: 60, width: 40, height: 30, weight: 25, orientations: any_side_up }),
  ("tiles", Box { length: 60, width: 50, height: 30, weight: 60 }),
  ("anvil", Box { length: 50, width: 30, height: 30, weight: 150, max_load: 0 }),
  ("glasses", Box { length: 40, width: 40, height: 20, weight: 4, max_load: 0 }),
  ("ladder", Box { length: 240, width: 40, height: 10, weight: 8, orientations: any_side_up }),
]

fn main() {
  door = Door { width: 110, height: 135, reach: 60 }
  van = Container { length: 120, width: 120, height: 140, max_weight: 500, door }
  plan = pack(goods.map(((_, box)) => box), [van], min_support: 80)

  for load in plan.loads {
    Console.print("Van {load.container_id} takes {load.weight} kg, in this order:")
    for step, placed in load.placements {
      at = placed.space
      position = "at ({at.x}, {at.y}, {at.z}), {placed.orientation}"
      Console.print("  {label(placed.id)} {position}, carrying {load.weight_on(step)} kg")
    }

    Console.print("It's unloaded in this order:")
    for id in load.unloading_order() { Console.print("  {label(id)} at stop {goods[id].1.stop}") }
  }

  for leftover in plan.leftovers {
    Console.print("Left behind: {label(leftover.id)}, since {leftover.reason}")
  }
}

fn label(id: Size) -> Text { "{goods[id].0} (box {id})" }
