// What the search knows about the carriers that come after the one that it's choosing for. It uses
// that to skip a coefficient that leaves them something they can't make up.
import ./hertz { Hertz }
import ./mixing { Bound, Limits, Mixer }
import ./order_table { OrderTable }

// How many steps the tables may have in all, at 16 bytes each. It only affects speed and memory.
pub const table_room = 1 << 22

pub type Tail {
  tolerance: Hertz,
  reach: Hertz,         // the highest frequency of any combination
  largest: Hertz,       // the highest carrier
  orders: OrderTable?,  // none if it's too large, or wouldn't pay for itself
}

// Returns a tail for each carrier, which describes those after it. The shortest tails get tables,
// as far as there's room for them, and they save more work on this many spurs than they take.
pub fn tails_of(mixer: Mixer, spur_count: Size, room: Size) -> List<Tail> {
  Limits { max_coefficient, tolerance } = mixer.limits
  var tails = List<Tail>(), room_left = room
  if mixer.carriers.is_empty() { return tails }

  tails.push(Tail { tolerance, reach: 0, largest: 0, orders: OrderTable(mixer.limits) })
  for at in reverse 1..mixer.carriers.size {
    carrier = mixer.carriers[at]
    shorter = tails[tails.size - 1]
    max_size = worthwhile_size(spur_count, at + 1, max_coefficient, room_left)
    orders = if shorter.orders is some(known) {
      known.with_carrier(carrier, max_coefficient, max_size)
    } else {
      none
    }

    if orders is some(made) { room_left -= made.size() }
    reach = shorter.reach + max_coefficient * carrier
    tails.push(Tail { tolerance, reach, largest: max(shorter.largest, carrier), orders })
  }

  tails.reverse()
  tails
}

// A table is worth about as many steps as the lookups that it saves. Without it, each spur may take
// one for every combination of the carriers that have no table.
fn worthwhile_size(spur_count: Size, untabled: Size, max_coefficient: Bound, room: Size) -> Size {
  combinations = (2 * max_coefficient + 1).checked_pow(untabled) else return room
  min(combinations.checked_mul(spur_count) else room, room)
}

// No combination up to max_order fits a target that's further than this from 0 Hz.
pub fn Tail.furthest_target(self, max_order: Bound) -> Int {
  @tolerance + Int(min(i128(@reach), i128(max_order) * i128(@largest)))
}

// Returns false only if no combination up to max_order fits the target.
pub fn Tail.may_fit(self, target: Int, max_order: Bound) -> Bool {
  if target.abs() > @furthest_target(max_order) { return false }
  if @orders is some(orders) { orders.lowest_order(target) <= max_order } else { true }
}
