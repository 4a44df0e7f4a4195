// How a box's weight passes down the stack. Each box hands its own weight, and all that it carries,
// to the boxes that it rests on, in proportion to the area that touches each.

part of load

// Loads are counted in grains, so that a share can be a fraction of the caller's unit. This is 10
// factorial, so the common fractions are exact. Others are rounded up, which errs toward safety.
const grains_per_unit = 3_628_800

// Extra weight for the box at this step of the loading order.
pub data Share { step: Size, grains: Int }

// Returns what each box would gain if this weight were put on these contacts, from the last loaded
// to the first. It only visits the boxes that the weight reaches.
fn pass_down(
  placements: [Placement],
  carried: [Int],
  rests_on: [Contact],
  weight: Weight,
) -> List<Share> fails Reason {
  var gains = List<Share>(), pending = List<Share>()
  divide(edit pending, rests_on, weight * grains_per_unit)

  // Weight only moves to earlier steps, so the latest pending box has had all that it will get.
  while pending.pop() is some(share) {
    placed = placements[share.step]
    if share.grains > placed.box.max_load * grains_per_unit - carried[share.step] {
      fail :would_crush(placed.id)
    }

    divide(edit pending, placed.rests_on, share.grains)
    gains.push(share)
  }

  gains
}

fn divide(edit pending: List<Share>, rests_on: [Contact], grains: Int) {
  whole = contact_area(rests_on)
  for contact in rests_on {
    part = grains.mul_div(contact.area, whole, :ceiling) else panic("a part is at most the whole")
    merge(edit pending, Share { step: contact.step, grains: part })
  }
}

// Keeps the pending shares in order of their steps, with one for each.
fn merge(edit pending: List<Share>, share: Share) {
  var at = pending.size
  while at > 0 and pending[at - 1].step > share.step { at -= 1 }
  if at > 0 and pending[at - 1].step == share.step {
    pending[at - 1].grains += share.grains
  } else {
    pending.insert(at, share)
  }
}

// The weight on top of the box at this step of the loading order, to the nearest unit.
pub fn Load.weight_on(self, step: Size) -> Weight {
  require step < @placements.size

  (@carried[step] + grains_per_unit / 2) / grains_per_unit
}
