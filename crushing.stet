// How a box's weight passes down the stack. Each box hands its own weight, and all that it carries,
// to the boxes that it rests on, in proportion to the area that touches each.

part of load

// Loads are counted in grains, so that a share can be a fraction of the caller's unit. This is 10
// factorial, so the common fractions are exact. Others are rounded up, which errs toward safety,
// but no box gains more than the new one weighs. So a box that bears all of it gains just that.
const grains_per_unit = 3_628_800

const most_grains = heaviest * grains_per_unit

pub type Grains = Int where 0 <= it <= most_grains

// Extra weight for the box at this step of the loading order.
pub data Share { step: Size, grains: Grains }

// The weight that each box in the stack would gain, with a new one on these contacts.
internal fn Load.gains_from(self, box: Box, rests_on: [Contact]) -> List<Share> fails Reason {
  proved require are_on(rests_on, @placements.size)
  claim if fails reason { @is_to_blame(box, reason) }

  pass_down(@placements, @carried, rests_on, box.weight)
}

// Whether the box at this step could take the whole of a new one's weight.
internal fn Load.could_bear_all(self, step: Size, box: Box) -> Bool {
  proved require step < @placements.size
  claim result or @is_to_blame(box, :would_crush(@placements[step].id))

  box.weight * grains_per_unit <= @spare_grains(step)
}

// How much more the box at this step can carry, in the caller's units.
internal fn Load.spare_strength(self, step: Size) -> F64 {
  proved require step < @placements.size

  F64(@spare_grains(step)) / F64(grains_per_unit)
}

fn Load.spare_grains(self, step: Size) -> Int {
  proved require step < @placements.size

  @placements[step].box.max_load * grains_per_unit - @carried[step]
}

// Returns what each box would gain if this weight were put on these contacts, from the last loaded
// to the first. It only visits the boxes that the weight reaches.
fn pass_down(
  placements: [Placement],
  carried: [Int],
  rests_on: [Contact],
  weight: Weight,
) -> List<Share> fails Reason {
  proved require carried.size == placements.size and rests_downward(placements)
  proved require are_on(rests_on, placements.size) and every step, placed in placements {
    0 <= carried[step] <= placed.box.max_load * grains_per_unit
  }

  claim if succeeds {
    are_passed_down(placements, rests_on, weight * grains_per_unit, result)
  }

  claim if succeeds {
    every step, placed in placements {
      gained(result, step) <= placed.box.max_load * grains_per_unit - carried[step]
    }
  }

  claim if succeeds { all_before(result, placements.size) }
  claim if fails reason {
    reason is :would_crush(id) and any step, placed in placements {
      placed.id == id
        and carried[step] + weight * grains_per_unit > placed.box.max_load * grains_per_unit
    }
  }

  added = weight * grains_per_unit
  var gains = List<Share>(), pending = List<Share>()
  divide(edit pending, rests_on, added, added)

  // Weight only moves to earlier steps, so the latest pending box has had all that it will get.
  // That also means that there's at most one visit to each box.
  for visits in 0..placements.size {
    invariant is_rising(pending)
    invariant all_before(pending, placements.size - visits) and all_before(gains, placements.size)
    invariant every gain in gains {
      every waiting in pending { waiting.step < gain.step }
    }

    invariant every step: Size {
      gained(gains, step) + gained(pending, step)
        == min(charged(rests_on, added, step) + handed_on(placements, gains, step), added)
    }

    invariant every step, box in placements {
      gained(gains, step) <= box.box.max_load * grains_per_unit - carried[step]
    }

    share = pending.pop() else break
    placed = placements[share.step]
    if share.grains > placed.box.max_load * grains_per_unit - carried[share.step] {
      fail :would_crush(placed.id)
    }

    divide(edit pending, placed.rests_on, share.grains, added)
    gains.push(share)
  }

  gains
}

// Hands these grains to the boxes at the contacts. No pending share goes above the most.
fn divide(edit pending: List<Share>, rests_on: [Contact], grains: Grains, most: Grains) {
  proved require is_rising(pending) and are_on(rests_on, Int.max_value())
  proved require grains <= most and every step: Size { gained(pending, step) <= most }
  claim is_rising(pending)
  claim every step: Size {
    gained(pending, step) == min(gained(old pending, step) + charged(rests_on, grains, step), most)
  }

  claim every bound: Size {
    if all_before(old pending, bound) and (every contact in rests_on { contact.step < bound }) {
      all_before(pending, bound)
    }
  }

  whole = contact_area(rests_on)
  for at, contact in rests_on {
    invariant every step: Size {
      parts = rests_on[..at].sum(done => if done.step == step {
        rounded_up(grains, done.area, whole)
      } else {
        0
      })

      gained(pending, step) == min(gained(old pending, step) + parts, most)
    }

    part = grains.mul_div(contact.area, whole, :ceiling) else never
    merge(edit pending, Share { step: contact.step, grains: part }, most)
  }
}

// Keeps the pending shares in order of their steps, with one for each.
fn merge(edit pending: List<Share>, share: Share, most: Grains) {
  proved require is_rising(pending) and share.grains <= most
  claim is_rising(pending)
  claim every bound: Size {
    if all_before(old pending, bound) and share.step < bound { all_before(pending, bound) }
  }

  claim every step: Size {
    before = gained(old pending, step)
    gained(pending, step)
      == if step == share.step { min(before + share.grains, most) } else { before }
  }

  var at = pending.size
  while at > 0 and pending[at - 1].step > share.step { at -= 1 }
  if at > 0 and pending[at - 1].step == share.step {
    pending[at - 1].grains = min(pending[at - 1].grains + share.grains, most)
  } else {
    pending.insert(at, share)
  }
}

fn take_on(edit carried: List<Int>, gains: [Share]) {
  proved require every gain in gains { gain.step < carried.size }
  proved require every step, grains in carried {
    grains >= 0 and grains + gained(gains, step) <= most_grains
  }

  claim carried.size == old carried.size
  claim every step in 0..carried.size { carried[step] == (old carried)[step] + gained(gains, step) }

  for gain in gains { carried[gain.step] += gain.grains }
}

// The weight on top of the box at this step of the loading order, to the nearest unit.
pub fn Load.weight_on(self, step: Size) -> Weight {
  require step < @placements.size
  claim result <= @placements[step].box.max_load and result <= weight_after(@placements, step)

  // It's never more than half a unit below the weight that comes down onto the box.
  claim carries_at_most(@placements, step, result * grains_per_unit + grains_per_unit / 2)

  (@carried[step] + grains_per_unit / 2) / grains_per_unit
}
