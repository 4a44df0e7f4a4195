// Runs the check of speed or fullness that its argument names. test/checks.sh builds and runs this.

import ./drawn_cargo { check_drawn_cargo }
import ./fullness { check_large_loads }
import ./growth { check_growth }
import ./hard_cargo { check_hard_cargo }
import ./weak_cartons { check_weak_cartons }

type Check = growth | hard_cargo | drawn_cargo | large_loads | door_loads

data NoSuchCheck {}

fn main() {
  [name] = Env.args() else fail NoSuchCheck {}
  check = Check.from_name("{name}") else fail NoSuchCheck {}
  match check {
    :growth => check_growth()
    :hard_cargo => check_hard_cargo()
    :drawn_cargo => check_drawn_cargo()
    :large_loads => {
      check_large_loads(has_door: false)
      check_weak_cartons()
    }
    :door_loads => check_large_loads(has_door: true)
  }
}
