// Why no box gets more of a weight than there was, however it's split and joined on the way down.

part of load

// What goes straight to all the boxes before this step.
spec fn handed_past(rests_on: [Contact], amount: Int, step: Int) -> Int {
  whole = rests_on.sum(contact => contact.area)
  rests_on.sum(contact => if contact.step < step {
    portion(amount, contact.area, whole)
  } else {
    0
  })
}

// What the boxes before this step have been given, once all the others have handed theirs on.
spec fn passing(placements: [Placement], rests_on: [Contact], amount: Int, step: Int) -> Int {
  handed_past(rests_on, amount, step) + range_list(max(step, 0), placements.size).sum(above => {
    handed_past(placements[above].rests_on, arriving(placements, rests_on, amount, above), step)
  })
}

proof fn got_is_a_sum(
  placements: [Placement],
  rests_on: [Contact],
  amount: Int,
  step: Int,
  from: Int,
) {
  require 0 <= from <= placements.size
  claim got(placements, rests_on, amount, step, from)
    == handed(rests_on, amount, step) + range_list(from, placements.size).sum(above => {
      handed(placements[above].rests_on, arriving(placements, rests_on, amount, above), step)
    })

  decreases placements.size - from

  if from < placements.size { got_is_a_sum(placements, rests_on, amount, step, from + 1) }
}

proof fn portions_add_up(rests_on: [Contact], amount: Int, whole: Int) {
  require amount >= 0, whole > 0
  claim rests_on.sum(contact => portion(amount, contact.area, whole)) * whole
    <= amount * rests_on.sum(contact => contact.area)

  if not rests_on.is_empty() {
    portions_add_up(rests_on[..rests_on.size - 1], amount, whole)
  }
}

proof fn no_more_is_handed(rests_on: [Contact], amount: Int, step: Int) {
  require amount >= 0
  claim 0 <= handed_past(rests_on, amount, step) <= amount and handed(rests_on, amount, step) >= 0
  claim handed_past(rests_on, amount, step + 1)
    == handed_past(rests_on, amount, step) + handed(rests_on, amount, step)

  whole = rests_on.sum(contact => contact.area)
  if whole > 0 { portions_add_up(rests_on, amount, whole) }
}

proof fn weight_never_grows(placements: [Placement], rests_on: [Contact], amount: Int, step: Int) {
  require amount >= 0, 0 <= step <= placements.size
  claim passing(placements, rests_on, amount, step) <= amount
  claim every at in step..placements.size {
    0 <= arriving(placements, rests_on, amount, at) <= amount
  }

  decreases placements.size - step

  no_more_is_handed(rests_on, amount, step)
  if step == placements.size { return }
  weight_never_grows(placements, rests_on, amount, step + 1)
  prove every above in step + 1..placements.size {
    under = placements[above].rests_on
    got = arriving(placements, rests_on, amount, above)
    handed_past(under, got, step) >= 0
      and handed(under, got, step) >= 0
      and handed_past(under, got, step + 1)
        == handed_past(under, got, step) + handed(under, got, step)
  } by {
    no_more_is_handed(
      placements[above].rests_on,
      arriving(placements, rests_on, amount, above),
      step,
    )
  }

  here = arriving(placements, rests_on, amount, step)
  around = handed_past(rests_on, amount, step)
    + range_list(step + 1, placements.size).sum(above => {
      handed_past(placements[above].rests_on, arriving(placements, rests_on, amount, above), step)
    })

  got_is_a_sum(placements, rests_on, amount, step, step + 1)
  prove here >= 0 and around >= 0
  prove passing(placements, rests_on, amount, step + 1) == around + here
  prove passing(placements, rests_on, amount, step)
    == around + handed_past(placements[step].rests_on, here, step)
  no_more_is_handed(placements[step].rests_on, here, step)
}
