// Remembers which boxes in a load have been found too weak, and how weight gets to them. Once a box
// near the floor is at its limit, every waiting box fails at every corner above it, and each of
// those attempts would otherwise follow its weight down the whole stack.
//
// What's remembered can only refuse a box. The load itself checks each one that's accepted.

import ./cargo { Box, heaviest }
import ./load { Contact, Load, Reason, are_on }

pub type WeakSpots {
  // By a box's step and then a weak box's, the fraction of any weight on the first that gets to the
  // second. Later boxes don't change that.
  fractions: Map<Size, Map<Size, F64>> = Map(),
}
  claim every step, row in @fractions {
    every weak, _ in row { weak <= step }
  }

// This is far more than floats lose on the way down a stack. Closer cases are left to the load.
const margin = 1e-9

pub fn WeakSpots.new() -> WeakSpots { WeakSpots {} }

// Fails when load.gains_from does, though it may name another of the boxes that would be crushed.
pub fn WeakSpots.check_weight(edit self, load: Load, box: Box, rests_on: [Contact]) fails Reason {
  proved require are_on(rests_on, load.placements.size)
  claim if fails reason { load.is_to_blame(box, reason) }

  if @find_crushed(load, box, rests_on) is some(id) { fail :would_crush(id) }
  _ = load.gains_from(box, rests_on) catch reason {
    if reason is :would_crush(id) { @learn(load, rests_on, id) }
    fail reason
  }
}

// A box on these contacts is sure to crush a known weak one if it weighs more than this.
pub fn WeakSpots.most_weight(self, load: Load, rests_on: [Contact]) -> Int {
  proved require are_on(rests_on, load.placements.size)

  var most = heaviest
  last = rests_on.last() else return most
  row = @fractions.get(last.step) else return most
  for weak, _ in row {
    bearable = load.spare_strength(weak) * (1.0 + margin) / @fraction_to(weak, rests_on)
    if bearable.to_int() is some(weight) { most = min(most, weight) }
  }

  most
}

fn WeakSpots.fraction_to(self, weak: Size, rests_on: [Contact]) -> F64 {
  mean_by_area(rests_on, step => @fractions.get(step)?.get(weak) else 0.0)
}

// Returns the id of a box that's already known to be too weak for this one. Leaving out a contact
// that isn't known can only understate the weight.
fn WeakSpots.find_crushed(self, load: Load, box: Box, rests_on: [Contact]) -> Size? {
  proved require are_on(rests_on, load.placements.size)
  claim if result is some(id) { load.is_to_blame(box, :would_crush(id)) }

  last = try rests_on.last()
  for weak, _ in try @fractions.get(last.step) {
    if load.could_bear_all(weak, box) { continue }
    fraction = @fraction_to(weak, rests_on)
    if F64(box.weight) * fraction > load.spare_strength(weak) * (1.0 + margin) {
      return load.placements[weak].id
    }
  }

  none
}

// Records how much of the weight on each of these contacts gets to the box with this id.
fn WeakSpots.learn(edit self, load: Load, rests_on: [Contact], id: Size) {
  proved require are_on(rests_on, load.placements.size)
  proved require any placed in load.placements { placed.id == id }

  weak: Size = load.placements.find_last_where(placed => placed.id == id) else never

  // These start at the weak box, since no weight gets to it from an earlier one.
  var reaching: List<F64> = [1.0]
  for placed in load.placements[weak + 1..] {
    reaching.push(mean_by_area(placed.rests_on, step => reaching.get(step - weak) else 0.0))
  }

  for contact in rests_on {
    if contact.step < weak { continue }
    @fractions.get_or_insert(contact.step, Map())[weak] = reaching[contact.step - weak]
  }
}

// A box on the floor has no contacts, and passes nothing to another box.
fn mean_by_area(rests_on: [Contact], fraction_at: fn(Size) -> F64) -> F64 {
  if rests_on.is_empty() { return 0.0 }
  var total = 0.0, area = 0.0
  for contact in rests_on {
    total += F64(contact.area) * fraction_at(contact.step)
    area += F64(contact.area)
  }

  total / area
}
