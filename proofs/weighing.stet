// Why weigh_exactly loses nothing to rounding, and so finds the exact weight on each box.

part of load

spec fn is_multiple(n: Int, factor: Int) -> Bool {
  factor > 0 and n.floor_div(factor) * factor == n
}

spec fn whole_of(rests_on: [Contact]) -> Int { max(rests_on.sum(contact => contact.area), 1) }

// The product of all that the boxes before this step divide their weights by.
spec fn common_denominator(placements: [Placement], step: Int) -> Int {
  claim result >= 1
  decreases step

  last = placements.get(step - 1) else return 1
  common_denominator(placements, step - 1) * whole_of(last.rests_on)
}

// What the box at this step hands down.
spec fn burden(placements: [Placement], pieces: Int, step: Int) -> Int {
  placed = placements.get(step) else return 0
  come_down(placements, pieces, step, step + 1) + placed.box.weight * pieces
}

// These grains are the weight on the box at this step, rounded up, and it can carry them.
spec fn is_recorded(placements: [Placement], step: Int, grains: Int) -> Bool {
  placed = placements.get(step) else return false
  carries_at_most(placements, step, grains)
    and carries_more_than(placements, step, grains - 1)
    and 0 <= grains <= placed.box.max_load * grains_per_unit
    and grains <= weight_after(placements, step) * grains_per_unit
}

proof fn product_is_multiple(n: Int, times: Int, factor: Int) {
  require factor > 0, n == times * factor
  claim is_multiple(n, factor) and n.floor_div(factor) == times
}

proof fn pieces_divide(placements: [Placement], pieces: Int, step: Int) {
  require pieces == common_denominator(placements, placements.size), 0 <= step <= placements.size
  claim is_multiple(pieces, common_denominator(placements, step))
  decreases placements.size - step

  if step == placements.size { return }

  pieces_divide(placements, pieces, step + 1)
  times = pieces.floor_div(common_denominator(placements, step + 1))
  product_is_multiple(
    pieces,
    times * whole_of(placements[step].rests_on),
    common_denominator(placements, step),
  )
}

spec fn area_at(rests_on: [Contact], step: Int) -> Int {
  rests_on.sum(contact => if contact.step == step { contact.area } else { 0 })
}

proof fn handed_evenly(rests_on: [Contact], amount: Int, per_area: Int, step: Int) {
  require amount == per_area * whole_of(rests_on)
  claim handed(rests_on, amount, step) == per_area * area_at(rests_on, step)

  whole = rests_on.sum(contact => contact.area)
  prove every contact in rests_on {
    portion(amount, contact.area, whole) == per_area * contact.area
  }

  sum_scaled(
    rests_on,
    per_area,
    contact => if contact.step == step { contact.area } else { 0 },
    contact => if contact.step == step { portion(amount, contact.area, whole) } else { 0 },
  )
}

// Each box uses up its own factor of the pieces, and leaves those of the earlier boxes.
proof fn factors_are_left(placements: [Placement], pieces: Int, step: Int, from: Int) {
  require pieces == common_denominator(placements, placements.size), 0 <= from <= placements.size
  claim is_multiple(come_down(placements, pieces, step, from), common_denominator(placements, from))
  claim if from < placements.size {
    is_multiple(burden(placements, pieces, from), whole_of(placements[from].rests_on))
  }

  decreases placements.size - from

  giver = placements.get(from) else return
  factors_are_left(placements, pieces, step, from + 1)
  factors_are_left(placements, pieces, from, from + 1)
  pieces_divide(placements, pieces, from + 1)
  whole = whole_of(giver.rests_on)
  earlier = common_denominator(placements, from)
  both = common_denominator(placements, from + 1)
  prove both == earlier * whole
  given = come_down(placements, pieces, from, from + 1).floor_div(both)
    + giver.box.weight * pieces.floor_div(both)
  amount = burden(placements, pieces, from)
  product_is_multiple(amount, given * earlier, whole)
  handed_evenly(giver.rests_on, amount, given * earlier, step)
  had = come_down(placements, pieces, step, from + 1).floor_div(both)
  product_is_multiple(
    come_down(placements, pieces, step, from),
    had * whole + given * area_at(giver.rests_on, step),
    earlier,
  )
}

proof fn portions_in_two(a: Int, b: Int, both: Int, area: Int, whole: Int) {
  require a + b <= both, area >= 0
  claim portion(a, area, whole) + portion(b, area, whole) <= portion(both, area, whole)

  if whole <= 0 { return }
  prove (portion(a, area, whole) + portion(b, area, whole)) * whole <= both * area
}

// Rounding down twice never hands down more than rounding down once.
proof fn handed_in_two(rests_on: [Contact], a: Int, b: Int, both: Int, step: Int) {
  require a + b <= both
  claim handed(rests_on, a, step) + handed(rests_on, b, step) <= handed(rests_on, both, step)

  whole = rests_on.sum(contact => contact.area)
  prove every contact in rests_on {
    portion(a, contact.area, whole) + portion(b, contact.area, whole)
      <= portion(both, contact.area, whole)
  } by {
    portions_in_two(a, b, both, contact.area, whole)
  }
}

proof fn one_more_comes_down(
  placements: [Placement],
  placed: Placement,
  pieces: Int,
  step: Int,
  from: Int,
) {
  require 0 <= from <= placements.size
  claim come_down(placements, pieces, step, from)
      + got(placements, placed.rests_on, placed.box.weight * pieces, step, from)
    <= come_down(placements + [placed], pieces, step, from)
  decreases placements.size - from

  giver = placements.get(from) else return
  one_more_comes_down(placements, placed, pieces, step, from + 1)
  one_more_comes_down(placements, placed, pieces, from, from + 1)
  handed_in_two(
    giver.rests_on,
    burden(placements, pieces, from),
    got(placements, placed.rests_on, placed.box.weight * pieces, from, from + 1),
    burden(placements + [placed], pieces, from),
    step,
  )
}

// Handing down one box's weight at a time loses at least as much as handing it all down together.
proof fn received_comes_down(placements: [Placement], pieces: Int, step: Int) {
  require step >= 0
  claim received(placements, step, pieces) <= come_down(placements, pieces, step, step + 1)

  last = placements.last() else return
  rest = placements[..placements.size - 1]
  received_comes_down(rest, pieces, step)
  one_more_box(rest, last, step, pieces)
  if step < rest.size { one_more_comes_down(rest, last, pieces, step, step + 1) }
}

proof fn handed_unevenly(rests_on: [Contact], amount: Int, step: Int) {
  claim handed(rests_on, amount, step) * whole_of(rests_on) <= amount * area_at(rests_on, step)

  whole = rests_on.sum(contact => contact.area)
  prove every contact in rests_on {
    portion(amount, contact.area, whole) * whole_of(rests_on) <= amount * contact.area
  } by {
    prove contact.area <= whole
  }

  sum_scaled(
    rests_on,
    whole_of(rests_on),
    contact => if contact.step == step { portion(amount, contact.area, whole) } else { 0 },
    contact => if contact.step == step {
      portion(amount, contact.area, whole) * whole_of(rests_on)
    } else {
      0
    },
  )

  sum_scaled(
    rests_on,
    amount,
    contact => if contact.step == step { contact.area } else { 0 },
    contact => if contact.step == step { amount * contact.area } else { 0 },
  )
}

proof fn even_share_is_larger(
  rests_on: [Contact],
  exact: Int,
  pieces: Int,
  rough: Int,
  others: Int,
  step: Int,
) {
  require pieces > 0,
    others > 0,
    is_multiple(exact, whole_of(rests_on)),
    rough * pieces <= exact * others
  claim handed(rests_on, rough, step) * pieces <= handed(rests_on, exact, step) * others

  whole = whole_of(rests_on)
  area = area_at(rests_on, step)
  handed_evenly(rests_on, exact, exact.floor_div(whole), step)
  handed_unevenly(rests_on, rough, step)
  prove area >= 0
  prove handed(rests_on, rough, step) * whole * pieces <= rough * area * pieces
}

// No other way to cut a unit gets more weight to a box.
proof fn nothing_is_lost(placements: [Placement], pieces: Int, others: Int, step: Int, from: Int) {
  require pieces == common_denominator(placements, placements.size),
    others > 0,
    0 <= from <= placements.size
  claim come_down(placements, others, step, from) * pieces
    <= come_down(placements, pieces, step, from) * others
  decreases placements.size - from

  giver = placements.get(from) else return
  nothing_is_lost(placements, pieces, others, step, from + 1)
  nothing_is_lost(placements, pieces, others, from, from + 1)
  factors_are_left(placements, pieces, step, from)
  even_share_is_larger(
    giver.rests_on,
    burden(placements, pieces, from),
    pieces,
    burden(placements, others, from),
    others,
    step,
  )
}

proof fn all_that_is_handed(rests_on: [Contact], amount: Int, step: Int) {
  require amount >= 0, step >= 0
  claim range_list(0, step).sum(below => handed(rests_on, amount, below))
    == handed_past(rests_on, amount, step)
  decreases step

  if step > 0 { all_that_is_handed(rests_on, amount, step - 1) }
}

proof fn no_more_comes_down(placements: [Placement], pieces: Int, from: Int) {
  require pieces > 0, 0 <= from <= placements.size
  claim every step in 0..from { come_down(placements, pieces, step, from) >= 0 }
  claim range_list(0, from).sum(step => come_down(placements, pieces, step, from))
    <= weight_after(placements, from - 1) * pieces
  decreases placements.size - from

  giver = placements.get(from) else return
  no_more_comes_down(placements, pieces, from + 1)
  amount = burden(placements, pieces, from)
  prove every step in 0..from { handed(giver.rests_on, amount, step) >= 0 } by {
    no_more_is_handed(giver.rests_on, amount, step)
  }

  all_that_is_handed(giver.rests_on, amount, from)
  no_more_is_handed(giver.rests_on, amount, from)
  prove every step in 0..from {
    come_down(placements, pieces, step, from)
      == come_down(placements, pieces, step, from + 1) + handed(giver.rests_on, amount, step)
  }

  prove weight_after(placements, from - 1) == weight_after(placements, from) + giver.box.weight
}

proof fn weighing_is_exact(placements: [Placement], pieces: Int, step: Int) {
  require pieces == common_denominator(placements, placements.size), 0 <= step < placements.size
  claim is_multiple(burden(placements, pieces, step), whole_of(placements[step].rests_on))
  claim 0
    <= come_down(placements, pieces, step, step + 1)
    <= weight_after(placements, step) * pieces

  factors_are_left(placements, pieces, step, step)
  no_more_comes_down(placements, pieces, step + 1)
}

proof fn rounded_total_is_recorded(placements: [Placement], pieces: Int, step: Int, grains: Int) {
  require pieces == common_denominator(placements, placements.size), 0 <= step < placements.size
  require (grains - 1) * pieces
    < come_down(placements, pieces, step, step + 1) * grains_per_unit
    <= grains * pieces
  require come_down(placements, pieces, step, step + 1) <= pieces * placements[step].box.max_load
  claim is_recorded(placements, step, grains)

  weighing_is_exact(placements, pieces, step)
  prove every places: Size {
    received(placements, step, grains_per_unit * 10.power(places)) <= grains * 10.power(places)
  } by {
    others = grains_per_unit * 10.power(places)
    received_comes_down(placements, others, step)
    nothing_is_lost(placements, pieces, others, step, step + 1)
  }
}

proof fn reported_weights_are_borne(load: Load) {
  require every step, grains in load.carried {
    carries_more_than(load.placements, step, grains - 1)
  }

  claim load.overstates_no_weight()
}
