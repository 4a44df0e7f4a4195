// Works out, one unit cell at a time, how a request to take boxes off a load should end.

import random
import stacking { Load, Percent, Placement, Refusal }
import ./audit { audit_load, audit_unloading, weights_on }

// Why these boxes couldn't be left where they are, with no others.
fn refusal_for(staying: [Placement], min_support: Percent) -> Refusal? {
  var tops = Map<(Int, Int, Int), Int>(), supporters = List<List<Int>>()
  for step, placed in staying {
    space = placed.space
    var touched = List<Int>()
    for x in space.x..space.x + space.length {
      for y in space.y..space.y + space.width {
        tops[(x, y, space.z + space.height)] = step
        if tops.get((x, y, space.z)) is some(below) { touched.push(below) }
      }
    }

    if space.z > 0 and touched.size * 100 < space.length * space.width * min_support {
      return :unsupported(placed.id)
    }

    supporters.push(touched)
  }

  carried = weights_on(staying, supporters)
  for step, placed in reverse staying {
    if carried[step] > F64(placed.box.max_load) + 1e-9 { return :crushed(placed.id) }
  }

  none
}

// Tries to take a few random boxes off, again and again, and returns how each request ended.
pub fn audit_removals(take load: Load, seed: Int) -> List<Refusal?> {
  var rng = random.new(seed), outcomes = List<Refusal?>()
  while outcomes.size < 20 and not load.placements.is_empty() {
    ids = List.filled_by(1 + rng.below(3), _ => load.placements[rng.below(load.placements.size)].id)
    staying = load.placements.filter(placed => not ids.has(placed.id))
    expected = refusal_for(staying, load.min_support)
    outcomes.push(expected)
    rest = load.without(ids) catch refusal {
      expect expected == refusal
      continue
    }

    expect expected is none and load.without(ids.reversed() + ids) == rest
    expect rest.placements.map(it => Placement { ..it, rests_on: [] })
      == staying.map(it => Placement { ..it, rests_on: [] })
    expect rest.volume() == staying.sum(placed => placed.box.volume())
    audit_load(rest, load.container, load.min_support)
    audit_unloading(rest)
    load = rest
  }

  outcomes
}
