// Taking boxes off a finished load. Nothing that stays is moved, so the only rules that can be
// broken are those for support and for crushing.

part of load

// Why boxes can't be taken off a load. Each case has the id of a box.
pub type Refusal =
  | not_in_load(Int)
  // This box would stay, with too little of its base supported.
  | unsupported(Size)
  // This box would stay, and be put over its max_load by weight that others had borne.
  | crushed(Size)

Refusal is Shown {
  fn text(self) -> Text {
    match self {
      :not_in_load(id) => "box {id} isn't in this load"
      :unsupported(id) => "box {id} would have too little of its base supported"
      :crushed(id) => "box {id} would be crushed"
    }
  }
}

// This load without the boxes that have these ids. The others keep their places and their order.
pub fn Load.without(self, ids: [Int]) -> Load fails Refusal {
  spec others = @placements.filter(placed => not ids.has(placed.id))

  claim if succeeds {
    result.has_terms_of(self) and are_unmoved(result.placements, others)
  }

  claim if ids.is_empty() { succeeds and result == self }
  claim if ids.find_where(id => not @has_box(id)) is some(at) {
    fails refusal and refusal == :not_in_load(ids[at])
  } else if fails refusal {
    is_fair_refusal(refusal, others, @min_support)
  }

  // weight_on's own claim keeps it from being too low, and this from being too high.
  claim if succeeds and not ids.is_empty() { result.overstates_no_weight() }

  // Weighing it again would undo packing's rounding, and it has to be the same load.
  if ids.is_empty() { return self }

  loaded = Set.of(@placements.map(placed => Int(placed.id)))
  for id in ids {
    if not loaded.has(id) { fail :not_in_load(id) }
  }

  cancelled = Set.of(ids)
  staying = @placements.filter(placed => not cancelled.has(placed.id))
  placements = @restacked(staying)
  prove placements.map(placed => placed.box.weight) == staying.map(placed => placed.box.weight)
  prove staying.sum(placed => placed.box.weight) <= @weight
  carried = weigh_exactly(placements)
  rest = Load { ..self, placements, weight: total_weight(placements), carried }
  proof reported_weights_are_borne(rest)
  rest
}

fn total_weight(placements: [Placement]) -> Weight {
  proved require placements.sum(placed => placed.box.weight) <= heaviest

  placements.sum(placed => placed.box.weight)
}

// The boxes that stay, where they are, each with its contacts on the others.
fn Load.restacked(self, staying: [Placement]) -> List<Placement> fails Refusal {
  proved require are_apart(staying.map(placed => placed.space))
  claim if succeeds {
    are_unmoved(result, staying) and stand_firm(result, @min_support)
  }

  claim if fails refusal { is_fair_refusal(refusal, staying, @min_support) }

  var placements = List<Placement>()
  for step, placed in staying {
    invariant are_unmoved(placements, staying[..step]) and stand_firm(placements, @min_support)

    rests_on = contacts(placements, placed.space)
    proof base_is_touched_once(placed.space, placements.map(it => it.space))
    if not @is_supported(placed.space, contact_area(rests_on)) { fail :unsupported(placed.id) }
    placements.push(Placement { ..placed, rests_on })
  }

  placements
}

// The grains of weight on top of each box. pass_down rounds each share up, which would refuse some
// loads that have a box exactly at its limit. This cuts a unit into so many pieces that every share
// is a whole number of them, and only rounds the totals.
fn weigh_exactly(placements: [Placement]) -> List<Int> fails Refusal {
  proved require rests_downward(placements)
  claim if succeeds {
    result.size == placements.size
      and every step in 0..placements.size { is_recorded(placements, step, result[step]) }
  }

  claim if fails refusal { refusal is :crushed(id) and is_crushed(placements, id) }

  var pieces = Integer.from_int(1)
  for step, placed in placements {
    invariant pieces.value() == common_denominator(placements, step)

    pieces = pieces.mul_int(divisor(placed.rests_on))
  }

  var carried = List.filled(placements.size, 0)
  var pending = List.filled(placements.size, Integer.from_int(0))
  for step, placed in reverse placements {
    invariant carried.size == placements.size
      and every done in step..placements.size { is_recorded(placements, done, carried[done]) }

    invariant pending.size == step and every below, amount in pending {
      amount.value() == come_down(placements, pieces.value(), below, step)
    }

    // These numbers can be long, so each is dropped once it's handed down.
    on_top = pending.pop() else never
    proof weighing_is_exact(placements, pieces.value(), step)
    if on_top.compare(pieces.mul_int(placed.box.max_load)) > 0 {
      prove exceeds(placements, step, placed.box.max_load * grains_per_unit, Cut {
        pieces: pieces.value(),
      })

      fail :crushed(placed.id)
    }

    carried[step] = in_grains(on_top, pieces)
    proof rounded_total_is_recorded(placements, pieces.value(), step, carried[step])
    hand_down(edit pending, placed.rests_on, on_top.add(pieces.mul_int(placed.box.weight)))
  }

  carried
}

// What a box's weight is divided by, to share it among these contacts. One on the floor has none.
fn divisor(rests_on: [Contact]) -> Int {
  proved require are_on(rests_on, Int.max_value())

  max(contact_area(rests_on), 1)
}

fn hand_down(edit pending: List<Integer>, rests_on: [Contact], amount: Integer) {
  proved require are_on(rests_on, pending.size) and is_multiple(amount.value(), whole_of(rests_on))
  claim pending.size == old pending.size and every step in 0..pending.size {
    pending[step].value() == (old pending)[step].value() + handed(rests_on, amount.value(), step)
  }

  spec whole = rests_on.sum(contact => contact.area)
  per_area = amount.div_rounded(Integer.from_int(divisor(rests_on)), :floor) else never
  prove per_area.value() * whole_of(rests_on) == amount.value()
  for at, contact in rests_on {
    invariant pending.size == old pending.size and every step in 0..pending.size {
      pending[step].value()
        == (old pending)[step].value() + rests_on[..at].sum(done => if done.step == step {
          portion(amount.value(), done.area, whole)
        } else {
          0
        })
    }

    prove portion(amount.value(), contact.area, whole) == per_area.value() * contact.area
    pending[contact.step] = pending[contact.step].add(per_area.mul_int(contact.area))
  }
}

fn in_grains(amount: Integer, pieces: Integer) -> Int {
  proved require pieces.value() > 0 and 0 <= amount.value() <= heaviest * pieces.value()
  claim (result - 1) * pieces.value() < amount.value() * grains_per_unit <= result * pieces.value()

  amount.mul_int(grains_per_unit).div_rounded(pieces, :ceiling)?.to_int() else never
}
