// Why adding up the gains from pass_down keeps each box's recorded load at or above its true one.

part of load

spec fn gained(shares: [Share], step: Int) -> Int {
  shares.sum(share => if share.step == step { share.grains } else { 0 })
}

spec fn rounded_up(grains: Int, area: Int, whole: Int) -> Int {
  if whole > 0 { (grains * area).ceil_div(whole) } else { 0 }
}

// What the code counts as handed straight to the box at this step.
spec fn charged(rests_on: [Contact], grains: Int, step: Int) -> Int {
  whole = rests_on.sum(contact => contact.area)
  rests_on.sum(contact => if contact.step == step {
    rounded_up(grains, contact.area, whole)
  } else {
    0
  })
}

// What the box at this step gets when the boxes that gained these shares hand them down.
spec fn handed_on(placements: [Placement], shares: [Share], step: Int) -> Int {
  shares.sum(share => {
    if share.step < placements.size {
      charged(placements[share.step].rests_on, share.grains, step)
    } else {
      0
    }
  })
}

spec fn are_passed_down(
  placements: [Placement],
  rests_on: [Contact],
  added: Int,
  gains: [Share],
) -> Bool {
  every step in 0..placements.size {
    gained(gains, step)
      == min(charged(rests_on, added, step) + handed_on(placements, gains, step), added)
  }
}

spec fn is_rising(shares: [Share]) -> Bool {
  every i in 0..shares.size {
    every j in 0..i { shares[j].step < shares[i].step }
  }
}

spec fn all_before(shares: [Share], step: Int) -> Bool {
  every share in shares { share.step < step }
}

// These could be the contacts of a box that's loaded at this step.
internal spec fn are_on(rests_on: [Contact], step: Int) -> Bool {
  (every contact in rests_on { contact.step < step and contact.area > 0 })
    and are_in_order(rests_on)
    and rests_on.sum(contact => contact.area) <= longest * longest
}

internal spec fn are_in_order(rests_on: [Contact]) -> Bool {
  every i in 0..rests_on.size {
    every j in 0..i { rests_on[j].step < rests_on[i].step }
  }
}

spec fn rests_downward(placements: [Placement]) -> Bool {
  every step, placed in placements { are_on(placed.rests_on, step) }
}

// Rounding up twice never hands down less than rounding up once.
proof fn charged_in_two(rests_on: [Contact], a: Int, b: Int, step: Int) {
  claim charged(rests_on, a + b, step) <= charged(rests_on, a, step) + charged(rests_on, b, step)

  whole = rests_on.sum(contact => contact.area)
  prove every contact in rests_on {
    rounded_up(a + b, contact.area, whole)
      <= rounded_up(a, contact.area, whole) + rounded_up(b, contact.area, whole)
  }
}

proof fn each_gain_is_handed_on(placements: [Placement], gains: [Share], step: Int) {
  require 0 <= step < placements.size
  claim range_list(step + 1, placements.size)
      .sum(above => charged(placements[above].rests_on, gained(gains, above), step))
    <= handed_on(placements, gains, step)

  last = gains.last() else return
  rest = gains[..gains.size - 1]
  each_gain_is_handed_on(placements, rest, step)
  if last.step >= placements.size { return }
  under = placements[last.step].rests_on
  charged_in_two(under, gained(rest, last.step), last.grains, step)
  prove charged(under, last.grains, step) >= 0
  if last.step > step {
    sum_differs_at(
      range_list(step + 1, placements.size),
      last.step - step - 1,
      above => charged(placements[above].rests_on, gained(gains, above), step),
      above => charged(placements[above].rests_on, gained(rest, above), step),
    )
  }
}

proof fn portion_is_covered(amount: Int, grains: Int, scale: Int, area: Int, whole: Int) {
  require scale >= 1, amount <= grains * scale, area >= 0
  claim portion(amount, area, whole) <= rounded_up(grains, area, whole) * scale

  if whole <= 0 { return }
  prove portion(amount, area, whole) * whole <= amount * area
  prove amount * area <= grains * area * scale
  prove grains * area <= rounded_up(grains, area, whole) * whole
}

proof fn handed_is_covered(rests_on: [Contact], amount: Int, grains: Int, scale: Int, step: Int) {
  require scale >= 1, amount <= grains * scale
  claim handed(rests_on, amount, step) <= charged(rests_on, grains, step) * scale

  whole = rests_on.sum(contact => contact.area)
  prove every contact in rests_on {
    portion(amount, contact.area, whole) <= rounded_up(grains, contact.area, whole) * scale
  } by {
    portion_is_covered(amount, grains, scale, contact.area, whole)
  }

  sum_scaled(
    rests_on,
    scale,
    contact => if contact.step == step { rounded_up(grains, contact.area, whole) } else { 0 },
    contact => if contact.step == step {
      rounded_up(grains, contact.area, whole) * scale
    } else {
      0
    },
  )
}

// The scale is the number of pieces in a grain.
proof fn arriving_is_covered(
  placements: [Placement],
  rests_on: [Contact],
  added: Int,
  gains: [Share],
  scale: Int,
  step: Int,
) {
  require are_passed_down(placements, rests_on, added, gains)
  require added >= 0, scale >= 1, 0 <= step < placements.size
  claim arriving(placements, rests_on, added * scale, step) <= gained(gains, step) * scale
  decreases placements.size - step

  amount = added * scale
  prove every above in step + 1..placements.size {
    handed(placements[above].rests_on, arriving(placements, rests_on, amount, above), step)
      <= charged(placements[above].rests_on, gained(gains, above), step) * scale
  } by {
    arriving_is_covered(placements, rests_on, added, gains, scale, above)
    handed_is_covered(
      placements[above].rests_on,
      arriving(placements, rests_on, amount, above),
      gained(gains, above),
      scale,
      step,
    )
  }

  sum_scaled(
    range_list(step + 1, placements.size),
    scale,
    above => charged(placements[above].rests_on, gained(gains, above), step),
    above => charged(placements[above].rests_on, gained(gains, above), step) * scale,
  )

  got_is_a_sum(placements, rests_on, amount, step, step + 1)
  handed_is_covered(rests_on, amount, added, scale, step)
  each_gain_is_handed_on(placements, gains, step)
  counted = charged(rests_on, added, step) + range_list(step + 1, placements.size)
    .sum(above => charged(placements[above].rests_on, gained(gains, above), step))

  prove arriving(placements, rests_on, amount, step) <= counted * scale
  if gained(gains, step) == added { weight_never_grows(placements, rests_on, amount, step) }
}

proof fn new_box_is_borne(
  placements: [Placement],
  before: [Int],
  after: [Int],
  gains: [Share],
  placed: Placement,
) {
  require before.size == placements.size, after.size == placements.size
  require are_passed_down(placements, placed.rests_on, placed.box.weight * grains_per_unit, gains)
  require every step in 0..placements.size {
    carries_at_most(placements, step, before[step])
      and after[step] == before[step] + gained(gains, step)
  }

  claim every step in 0..=placements.size {
    carries_at_most(placements + [placed], step, (after + [0])[step])
  }

  prove every step in 0..placements.size {
    carries_at_most(placements + [placed], step, after[step])
  } by {
    one_load_is_covered(placements, gains, placed, step, before[step])
  }
}

proof fn one_load_is_covered(
  placements: [Placement],
  gains: [Share],
  placed: Placement,
  step: Int,
  before: Int,
) {
  require are_passed_down(placements, placed.rests_on, placed.box.weight * grains_per_unit, gains)
  require 0 <= step < placements.size, carries_at_most(placements, step, before)
  claim carries_at_most(placements + [placed], step, before + gained(gains, step))

  added = placed.box.weight * grains_per_unit
  prove every places: Size {
    received(placements + [placed], step, grains_per_unit * 10.power(places))
      <= (before + gained(gains, step)) * 10.power(places)
  } by {
    one_more_box(placements, placed, step, grains_per_unit * 10.power(places))
    arriving_is_covered(placements, placed.rests_on, added, gains, 10.power(places), step)
  }
}

proof fn one_more_box(placements: [Placement], placed: Placement, step: Int, pieces: Int) {
  claim received(placements + [placed], step, pieces)
    == received(placements, step, pieces)
      + arriving(placements, placed.rests_on, placed.box.weight * pieces, step)

  prove every above in 0..=placements.size {
    (placements + [placed])[..above] == placements[..above]
  }
}
