// How a box's weight passes down the stack. Each box hands its own weight, and all that it carries,
// to the boxes that it rests on, in proportion to the area that touches each.

part of load

// Loads are counted in grains, so that a share can be a fraction of the caller's unit. This is 10
// factorial, so the common fractions are exact. Others are rounded up, which errs toward safety.
const grains_per_unit = 3_628_800

const most_grains = heaviest * grains_per_unit

// Extra weight for the box at this step of the loading order. Until it has been compared with that
// box's limit, it's a sum of any number of parts that were rounded up, so it's an i128.
pub data Share { step: Size, grains: i128 }

// Returns what each box would gain if this weight were put on these contacts, from the last loaded
// to the first. It only visits the boxes that the weight reaches.
fn pass_down(
  placements: [Placement],
  carried: [Int],
  rests_on: [Contact],
  weight: Weight,
) -> List<Share> fails Reason {
  proved require carried.size == placements.size and rests_downward(placements)
  proved require are_on(rests_on, placements.size) and every step, placed in placements {
    0 <= carried[step] <= placed.box.max_load * grains_per_unit
  }

  claim if succeeds {
    every step in 0..placements.size {
      gained(result, step)
        == handed(rests_on, weight * grains_per_unit, step) + handed_on(placements, result, step)
    }
  }

  claim if succeeds {
    every step, placed in placements {
      gained(result, step) == 0
        or 0 <= gained(result, step) <= placed.box.max_load * grains_per_unit - carried[step]
    }
  }

  claim if succeeds {
    every gain in result { gain.step < placements.size and gain.grains >= 0 }
  }

  claim if fails reason {
    reason is :would_crush(id) and weight > 0 and any placed in placements { placed.id == id }
  }

  var gains = List<Share>(), pending = List<Share>()
  divide(edit pending, rests_on, weight * grains_per_unit)

  // Weight only moves to earlier steps, so the latest pending box has had all that it will get.
  // That also means that there's at most one visit to each box.
  for visits in 0..placements.size {
    invariant is_rising(pending) and every waiting in pending { waiting.grains >= 0 }
    invariant all_before(pending, placements.size - visits) and all_before(gains, placements.size)
    invariant every gain in gains { gain.grains >= 0 }
    invariant if weight == 0 {
      every waiting in pending { waiting.grains == 0 }
    }

    invariant every step: Size { gained(pending, step) <= (gains.size + 1) * most_grains }
    invariant every gain in gains {
      every waiting in pending { waiting.step < gain.step }
    }

    invariant every step in 0..placements.size {
      gained(gains, step) + gained(pending, step)
        == handed(rests_on, weight * grains_per_unit, step) + handed_on(placements, gains, step)
    }

    invariant every step, box in placements {
      gained(gains, step) == 0
        or 0 <= gained(gains, step) <= box.box.max_load * grains_per_unit - carried[step]
    }

    share = pending.pop() else break
    placed = placements[share.step]
    if share.grains > placed.box.max_load * grains_per_unit - carried[share.step] {
      fail :would_crush(placed.id)
    }

    divide(edit pending, placed.rests_on, Int(share.grains))
    gains.push(share)
  }

  gains
}

fn divide(edit pending: List<Share>, rests_on: [Contact], grains: Int) {
  proved require is_rising(pending) and grains >= 0 and every share in pending { share.grains >= 0 }
  proved require are_on(rests_on, Int.max_value()) and grains <= most_grains
  proved require every step: Size { gained(pending, step) <= 1 << 120 }
  claim every step: Size { gained(pending, step) <= gained(old pending, step) + grains }
  claim is_rising(pending) and every share in pending { share.grains >= 0 }
  claim every step: Size {
    gained(pending, step) == gained(old pending, step) + handed(rests_on, grains, step)
  }

  claim every bound: Size {
    if all_before(old pending, bound) and (every contact in rests_on { contact.step < bound }) {
      all_before(pending, bound)
    }
  }

  whole = contact_area(rests_on)
  for at, contact in rests_on {
    invariant every step: Size {
      gained(pending, step)
        == gained(old pending, step) + rests_on[..at].sum(done => if done.step == step {
          portion(grains, done.area, whole)
        } else {
          0
        })
    }

    // The contacts are in order, so no box gets more than one part.
    invariant every step: Size {
      gained(pending, step)
        <= gained(old pending, step)
          + if at > 0 and step <= rests_on[at - 1].step { grains } else { 0 }
    }

    part = grains.mul_div(contact.area, whole, :ceiling) else never
    merge(edit pending, Share { step: contact.step, grains: part })
  }
}

// Keeps the pending shares in order of their steps, with one for each.
fn merge(edit pending: List<Share>, share: Share) {
  proved require is_rising(pending) and every waiting in pending { waiting.grains >= 0 }
  proved require share.grains >= 0 and gained(pending, share.step) + share.grains <= 1 << 121
  claim is_rising(pending)
  claim every bound: Size {
    if all_before(old pending, bound) and share.step < bound { all_before(pending, bound) }
  }

  claim every step: Size {
    gained(pending, step)
      == gained(old pending, step) + if step == share.step { share.grains } else { 0 }
  }

  var at = pending.size
  while at > 0 and pending[at - 1].step > share.step { at -= 1 }
  if at > 0 and pending[at - 1].step == share.step {
    proof share_is_gained(pending, at - 1)
    pending[at - 1].grains += share.grains
  } else {
    pending.insert(at, share)
  }
}

fn take_on(edit carried: List<Int>, gains: [Share]) {
  proved require every gain in gains { gain.step < carried.size and gain.grains >= 0 }
  proved require every step, grains in carried {
    grains >= 0 and grains + gained(gains, step) <= most_grains
  }

  claim carried.size == old carried.size
  claim every step in 0..carried.size { carried[step] == (old carried)[step] + gained(gains, step) }

  for at, gain in gains {
    proof share_is_gained(gains, at)
    carried[gain.step] += Int(gain.grains)
  }
}

// The weight on top of the box at this step of the loading order, to the nearest unit.
pub fn Load.weight_on(self, step: Size) -> Weight {
  require step < @placements.size
  claim result <= @placements[step].box.max_load and result <= weight_after(@placements, step)

  // It's never more than half a unit below the weight that comes down onto the box.
  claim received(@placements, @carried, step) <= result * grains_per_unit + grains_per_unit / 2

  (@carried[step] + grains_per_unit / 2) / grains_per_unit
}
