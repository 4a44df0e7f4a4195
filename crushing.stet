// How a box's weight passes down the stack. Each box hands its own weight, and all that it carries,
// to the boxes that it rests on, in proportion to the area that touches each.

part of load

// Loads are counted in grains, so that a share can be a fraction of the caller's unit. This is 10
// factorial, so the common fractions are exact. Others are rounded up, which errs toward safety.
const grains_per_unit = 3_628_800

// Extra weight for the box at this step of the loading order.
pub data Share { step: Size, grains: Int }

// Returns what each box would gain if this weight were put on these contacts, from the last loaded
// to the first. It only visits the boxes that the weight reaches.
fn pass_down(
  placements: [Placement],
  carried: [Int],
  rests_on: [Contact],
  weight: Weight,
) -> List<Share> fails Reason {
  proved require carried.size == placements.size and rests_downward(placements)
  claim if succeeds {
    every step in 0..placements.size {
      gained(result, step)
        == handed(rests_on, weight * grains_per_unit, step) + handed_on(placements, result, step)
    }
  }

  claim if succeeds {
    every step, placed in placements {
      gained(result, step) == 0
        or 0 <= gained(result, step) <= placed.box.max_load * grains_per_unit - carried[step]
    }
  }

  var gains = List<Share>(), pending = List<Share>()
  divide(edit pending, rests_on, weight * grains_per_unit)

  // Weight only moves to earlier steps, so the latest pending box has had all that it will get.
  while pending.pop() is some(share) {
    invariant is_rising(pending) and every waiting in pending { waiting.grains >= 0 }
    invariant every gain in gains {
      every waiting in pending { waiting.step < gain.step }
    }

    invariant every step in 0..placements.size {
      gained(gains, step) + gained(pending, step)
        == handed(rests_on, weight * grains_per_unit, step) + handed_on(placements, gains, step)
    }

    invariant every step, box in placements {
      gained(gains, step) == 0
        or 0 <= gained(gains, step) <= box.box.max_load * grains_per_unit - carried[step]
    }

    decreases if pending.last() is some(latest) { latest.step + 1 } else { 0 }

    placed = placements[share.step]
    if share.grains > placed.box.max_load * grains_per_unit - carried[share.step] {
      fail :would_crush(placed.id)
    }

    divide(edit pending, placed.rests_on, share.grains)
    gains.push(share)
  }

  gains
}

fn divide(edit pending: List<Share>, rests_on: [Contact], grains: Int) {
  proved require is_rising(pending) and grains >= 0 and every share in pending { share.grains >= 0 }
  claim is_rising(pending) and every share in pending { share.grains >= 0 }
  claim every step: Size {
    gained(pending, step) == gained(old pending, step) + handed(rests_on, grains, step)
  }

  claim every bound: Size {
    if all_before(old pending, bound) and (every contact in rests_on { contact.step < bound }) {
      all_before(pending, bound)
    }
  }

  whole = contact_area(rests_on)
  for at, contact in rests_on {
    invariant every step: Size {
      gained(pending, step)
        == gained(old pending, step) + rests_on[..at].sum(done => if done.step == step {
          portion(grains, done.area, whole)
        } else {
          0
        })
    }

    part = grains.mul_div(contact.area, whole, :ceiling) else panic("a part is at most the whole")
    merge(edit pending, Share { step: contact.step, grains: part })
  }
}

// Keeps the pending shares in order of their steps, with one for each.
fn merge(edit pending: List<Share>, share: Share) {
  proved require is_rising(pending)
  claim is_rising(pending)
  claim every bound: Size {
    if all_before(old pending, bound) and share.step < bound { all_before(pending, bound) }
  }

  claim every step: Size {
    gained(pending, step)
      == gained(old pending, step) + if step == share.step { share.grains } else { 0 }
  }

  var at = pending.size
  while at > 0 and pending[at - 1].step > share.step { at -= 1 }
  if at > 0 and pending[at - 1].step == share.step {
    pending[at - 1].grains += share.grains
  } else {
    pending.insert(at, share)
  }
}

fn take_on(edit carried: List<Int>, gains: [Share]) {
  claim carried.size == old carried.size
  claim every step in 0..carried.size { carried[step] == (old carried)[step] + gained(gains, step) }

  for gain in gains { carried[gain.step] += gain.grains }
}

// The weight on top of the box at this step of the loading order, to the nearest unit.
pub fn Load.weight_on(self, step: Size) -> Weight {
  require step < @placements.size
  claim result <= @placements[step].box.max_load

  (@carried[step] + grains_per_unit / 2) / grains_per_unit
}
