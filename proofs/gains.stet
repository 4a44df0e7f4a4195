// Why adding up the gains from pass_down keeps each box's recorded load at or above its true one.

part of load

spec fn gained(shares: [Share], step: Int) -> Int {
  shares.sum(share => if share.step == step { share.grains } else { 0 })
}

// What the box at this step gets when the boxes that gained these shares hand them down.
spec fn handed_on(placements: [Placement], shares: [Share], step: Int) -> Int {
  shares.sum(share => {
    if share.step < placements.size {
      handed(placements[share.step].rests_on, share.grains, step)
    } else {
      0
    }
  })
}

spec fn is_rising(shares: [Share]) -> Bool {
  every i in 0..shares.size {
    every j in 0..i { shares[j].step < shares[i].step }
  }
}

spec fn all_before(shares: [Share], step: Int) -> Bool {
  every share in shares { share.step < step }
}

// These could be the contacts of a box that's loaded at this step.
internal spec fn are_on(rests_on: [Contact], step: Int) -> Bool {
  (every contact in rests_on { contact.step < step and contact.area > 0 })
    and are_in_order(rests_on)
    and rests_on.sum(contact => contact.area) <= longest * longest
}

internal spec fn are_in_order(rests_on: [Contact]) -> Bool {
  every i in 0..rests_on.size {
    every j in 0..i { rests_on[j].step < rests_on[i].step }
  }
}

spec fn rests_downward(placements: [Placement]) -> Bool {
  every step, placed in placements { are_on(placed.rests_on, step) }
}

proof fn share_is_gained(shares: [Share], at: Int) {
  require 0 <= at < shares.size, every share in shares { share.grains >= 0 }
  claim shares[at].grains <= gained(shares, shares[at].step)
}

// Rounding up twice never hands down less than rounding up once.
proof fn handed_in_two(rests_on: [Contact], a: Int, b: Int, step: Int) {
  claim handed(rests_on, a + b, step) <= handed(rests_on, a, step) + handed(rests_on, b, step)

  whole = rests_on.sum(contact => contact.area)
  prove every contact in rests_on {
    portion(a + b, contact.area, whole)
      <= portion(a, contact.area, whole) + portion(b, contact.area, whole)
  }
}

proof fn one_gain(placements: [Placement], carried: [Int], at: Int, grains: Int, step: Int) {
  require carried.size == placements.size, 0 <= at < carried.size
  claim received(placements, carried.with_item_at(at, carried[at] + grains), step)
    <= received(placements, carried, step) + handed(placements[at].rests_on, grains, step)

  handed_in_two(
    placements[at].rests_on,
    placements[at].box.weight * grains_per_unit + carried[at],
    grains,
    step,
  )
}

proof fn all_gains(
  placements: [Placement],
  before: [Int],
  after: [Int],
  gains: [Share],
  step: Int,
) {
  require before.size == placements.size, after.size == placements.size
  require every at in 0..after.size { after[at] == before[at] + gained(gains, at) }
  claim received(placements, after, step)
    <= received(placements, before, step) + handed_on(placements, gains, step)

  last = gains.last() else {
    prove after == before
    return
  }

  rest = gains[..gains.size - 1]
  if last.step < placements.size {
    between = after.with_item_at(last.step, after[last.step] - last.grains)
    all_gains(placements, before, between, rest, step)
    one_gain(placements, between, last.step, last.grains, step)
  } else {
    all_gains(placements, before, after, rest, step)
  }
}

proof fn new_box_is_borne(
  placements: [Placement],
  before: [Int],
  after: [Int],
  gains: [Share],
  placed: Placement,
) {
  require before.size == placements.size, after.size == placements.size, rests_downward(placements)
  require every contact in placed.rests_on { contact.step < placements.size }
  require every step in 0..placements.size {
    received(placements, before, step) <= before[step]
      and after[step] == before[step] + gained(gains, step)
      and gained(gains, step)
        == handed(placed.rests_on, placed.box.weight * grains_per_unit, step)
          + handed_on(placements, gains, step)
  }

  claim every step in 0..=placements.size {
    received(placements + [placed], after + [0], step) <= (after + [0])[step]
  }

  prove every step in 0..placements.size {
    received(placements + [placed], after + [0], step) <= after[step]
  } by {
    all_gains(placements, before, after, gains, step)
  }
}
