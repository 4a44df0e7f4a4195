// Taking boxes off a finished load. Nothing that stays is moved, so the only rules that can be
// broken are those for support and for crushing.

part of load

// Why boxes can't be taken off a load. Each case has the id of a box.
pub type Refusal =
  | not_in_load(Int)
  // This box would stay, with too little of its base supported.
  | unsupported(Size)
  // This box would stay, and be put over its max_load by weight that others had borne.
  | crushed(Size)

Refusal is Shown {
  fn text(self) -> Text {
    match self {
      :not_in_load(id) => "box {id} isn't in this load"
      :unsupported(id) => "box {id} would have too little of its base supported"
      :crushed(id) => "box {id} would be crushed"
    }
  }
}

// This load without the boxes that have these ids. The others keep their places and their order.
pub fn Load.without(self, ids: [Int]) -> Load fails Refusal {
  // Weighing it again would undo packing's rounding, and it has to be the same load.
  if ids.is_empty() { return self }

  loaded = Set.of(@placements.map(placed => Int(placed.id)))
  for id in ids {
    if not loaded.has(id) { fail :not_in_load(id) }
  }

  cancelled = Set.of(ids)
  placements = @restacked(@placements.filter(placed => not cancelled.has(placed.id)))
  carried = weigh_exactly(placements)
  Load { ..self, placements, weight: placements.sum(placed => placed.box.weight), carried }
}

// The boxes that stay, where they are, each with its contacts on the others.
fn Load.restacked(self, staying: [Placement]) -> List<Placement> fails Refusal {
  var placements = List<Placement>()
  for placed in staying {
    rests_on = contacts(placements, placed.space)
    if not @is_supported(placed.space, contact_area(rests_on)) { fail :unsupported(placed.id) }
    placements.push(Placement { ..placed, rests_on })
  }

  placements
}

// The grains of weight on top of each box. pass_down rounds each share up, which would refuse some
// loads that have a box exactly at its limit. This cuts a unit into so many pieces that every share
// is a whole number of them, and only rounds the totals.
fn weigh_exactly(placements: [Placement]) -> List<Int> fails Refusal {
  var pieces = Integer.from_int(1)
  for placed in placements { pieces = pieces.mul_int(divisor(placed.rests_on)) }

  var carried = List.filled(placements.size, 0)
  var pending = List.filled(placements.size, Integer.from_int(0))
  for step, placed in reverse placements {
    // These numbers can be long, so each is dropped once it's handed down.
    on_top = pending.pop() else never
    if on_top.compare(pieces.mul_int(placed.box.max_load)) > 0 { fail :crushed(placed.id) }
    carried[step] = in_grains(on_top, pieces)
    hand_down(edit pending, placed.rests_on, on_top.add(pieces.mul_int(placed.box.weight)))
  }

  carried
}

// What a box's weight is divided by, to share it among these contacts. One on the floor has none.
fn divisor(rests_on: [Contact]) -> Int { max(contact_area(rests_on), 1) }

fn hand_down(edit pending: List<Integer>, rests_on: [Contact], amount: Integer) {
  per_area = amount.div_rounded(Integer.from_int(divisor(rests_on)), :floor) else never
  for contact in rests_on {
    pending[contact.step] = pending[contact.step].add(per_area.mul_int(contact.area))
  }
}

fn in_grains(amount: Integer, pieces: Integer) -> Int {
  amount.mul_int(grains_per_unit).div_rounded(pieces, :ceiling)?.to_int() else never
}
