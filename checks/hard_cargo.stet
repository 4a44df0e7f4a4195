// Fails if the benchmark's hard cargo is much slower than parcels, or leaves more boxes over than
// it used to.

import ../bench/hard_cargo { HardCargo }
import ./fullness { TooEmpty }
import ./speed { pack_within, time_for_parcels }

table most_left(cargo: HardCargo) -> Int {
  :books or :more_books or :cartons_on_end => 0
  :panels                                  => 355
  :cartons_of_many_weights                 => 4199
}

pub fn check_hard_cargo() {
  allowed = time_for_parcels(10_000) * 4
  for cargo in HardCargo.all {
    (boxes, container) = cargo.job()
    plan = pack_within(allowed, cargo.name, boxes, container)
    if plan.leftovers.size > most_left(cargo) { fail TooEmpty { name: cargo.name } }
  }
}
