// Remembers which boxes in a load have been found too weak, and how weight gets to them. Once a box
// near the floor is at its limit, every waiting box fails at every corner above it, and each of
// those attempts would otherwise follow its weight down the whole stack.
//
// So there are three ways to learn that a box is too heavy for a place, each quicker than the last.
// 1. Load.gains_from passes its weight down the stack. Only this can accept a box.
// 2. WeakSpots learns from those refusals. It can then name a box that would be crushed, or give
//    the place a Cap, which judges any weight.
// 3. A Corner remembers its Cap for each extent, which saves finding the contacts again.

import ./cargo { Box, Weight, heaviest }
import ./load { Contact, Load, Reason, are_on, contact_area }
import ./space { Space }

// The most that a box could weigh at some place, as far as is known. A lighter one may still be
// refused. Later boxes only add to the weight below, so a cap holds until one changes the contacts.
pub type Cap = unsupported | up_to(Weight)

pub fn Cap.rules_out(self, weight: Weight) -> Bool {
  match self {
    :unsupported => true
    :up_to(most) => weight > most
  }
}

pub type WeakSpots {
  // By a box's step and then a weak box's, the fraction of any weight on the first that gets to the
  // second. Later boxes don't change that.
  fractions: Map<Size, Map<Size, F64>> = Map(),
}
  claim every step, row in @fractions {
    every weak, _ in row { weak <= step }
  }

pub fn WeakSpots.new() -> WeakSpots { WeakSpots {} }

// Fails when load.gains_from does, though it may name another of the boxes that would be crushed.
pub fn WeakSpots.check_weight(edit self, load: Load, box: Box, rests_on: [Contact]) fails Reason {
  proved require are_on(rests_on, load.placements.size)
  claim if fails reason { load.is_to_blame(box, reason) }

  if @find_crushed(load, box, rests_on) is some(id) { fail :would_crush(id) }
  _ = load.gains_from(box, rests_on) catch reason {
    if reason is :would_crush(id) { @learn(load, rests_on, id) }
    fail reason
  }
}

pub fn WeakSpots.cap(self, load: Load, space: Space, rests_on: [Contact]) -> Cap {
  proved require are_on(rests_on, load.placements.size)

  if not load.is_supported(space, contact_area(rests_on)) { return :unsupported }
  var most: Weight = heaviest
  if @known_under(rests_on) is some(known) {
    for weak, _ in known {
      most = min(most, @strain(load, weak, rests_on).most_weight())
    }
  }

  :up_to(most)
}

// Returns the id of a box that's already known to be too weak for this one.
fn WeakSpots.find_crushed(self, load: Load, box: Box, rests_on: [Contact]) -> Size? {
  proved require are_on(rests_on, load.placements.size)
  claim if result is some(id) { load.is_to_blame(box, :would_crush(id)) }

  for weak, _ in try @known_under(rests_on) {
    if load.could_bear_all(weak, box) { continue }
    if @strain(load, weak, rests_on).is_too_much(box.weight) { return load.placements[weak].id }
  }

  none
}

// The weak boxes that are known to be under the last of these contacts, by their steps.
fn WeakSpots.known_under(self, rests_on: [Contact]) -> read Map<Size, F64>? {
  last = try rests_on.last()
  @fractions.get(last.step)
}

// The fraction of the weight at some place that gets to a weak box, and how much more that can
// bear.
data Strain { fraction: F64, spare: F64 }

// This is far more than floats lose on the way down a stack. Closer cases are left to the load.
const margin = 1e-9

// Leaving out a contact that isn't known can only understate the weight.
fn WeakSpots.strain(self, load: Load, weak: Size, rests_on: [Contact]) -> Strain {
  proved require weak < load.placements.size

  Strain {
    fraction: mean_by_area(rests_on, step => @fractions.get(step)?.get(weak) else 0.0),
    spare: load.spare_strength(weak) * (1.0 + margin),
  }
}

// These two can round differently for a weight that's right on the margin. Either answer is safe,
// but writing one in terms of the other could change which box a reason names.
fn Strain.is_too_much(self, weight: Weight) -> Bool { F64(weight) * @fraction > @spare }
fn Strain.most_weight(self) -> Weight { (@spare / @fraction).to_int(0, heaviest) else heaviest }

// Records how much of the weight on each of these contacts gets to the box with this id.
fn WeakSpots.learn(edit self, load: Load, rests_on: [Contact], id: Size) {
  proved require are_on(rests_on, load.placements.size)
  proved require any placed in load.placements { placed.id == id }

  weak: Size = load.placements.find_last_where(placed => placed.id == id) else never

  // These start at the weak box, since no weight gets to it from an earlier one.
  var reaching: List<F64> = [1.0]
  for placed in load.placements[weak + 1..] {
    reaching.push(mean_by_area(placed.rests_on, step => reaching.get(step - weak) else 0.0))
  }

  for contact in rests_on {
    if contact.step < weak { continue }
    @fractions.get_or_insert(contact.step, Map())[weak] = reaching[contact.step - weak]
  }
}

// A box on the floor has no contacts, and passes nothing to another box.
fn mean_by_area(rests_on: [Contact], fraction_at: fn(Size) -> F64) -> F64 {
  if rests_on.is_empty() { return 0.0 }
  var total = 0.0, area = 0.0
  for contact in rests_on {
    total += F64(contact.area) * fraction_at(contact.step)
    area += F64(contact.area)
  }

  total / area
}
