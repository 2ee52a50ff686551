// What the search knows about the carriers that come after the one that it's choosing for. It uses
// that to skip a coefficient that leaves them something they can't make up.
import ./hertz { Hertz, PositiveHertz, max_hertz }
import ./mixing { Bound, Limits, Mixer, fits, magnitude, nothing_fits, order_of, reach_of }
import ./order_table { OrderTable }

// How many steps the tables may have in all, at 16 bytes each. It only affects speed and memory.
pub const table_room = 1 << 22

pub type Tail {
  tolerance: Hertz,
  reach: Hertz,         // the highest frequency of any combination
  largest: Hertz,       // the highest carrier
  orders: OrderTable?,  // none if it's too large, or wouldn't pay for itself
}

pub spec fn Tail.describes(self, carriers: [PositiveHertz], limits: Limits) -> Bool {
  @tolerance == limits.tolerance
    and @reach == reach_of(carriers, limits)
    and (every carrier in carriers { carrier <= @largest })
    and if @orders is some(orders) {
      orders.covers(carriers, limits) and orders.extent() <= @tolerance + @reach
    }
}

pub spec fn are_tails(tails: [Tail], carriers: [PositiveHertz], limits: Limits) -> Bool {
  tails.size == carriers.size
    and every at, tail in tails { tail.describes(carriers[at + 1..], limits) }
}

// Returns a tail for each carrier, which describes those after it. The shortest tails get tables,
// as far as there's room for them, and they save more work on this many spurs than they take.
pub fn tails_of(mixer: Mixer, spur_count: Size, room: Size) -> List<Tail> {
  claim are_tails(result, mixer.carriers, mixer.limits)
  claim never panics
  claim terminates

  Limits { max_coefficient, tolerance } = mixer.limits
  var tails = List<Tail>(), room_left = room
  if mixer.carriers.is_empty() { return tails }

  tails.push(Tail { tolerance, reach: 0, largest: 0, orders: OrderTable(mixer.limits) })
  for at in reverse 1..mixer.carriers.size {
    invariant tails.size == mixer.carriers.size - at + 1
    invariant every size, tail in tails {
      tail.describes(mixer.carriers[mixer.carriers.size - size..], mixer.limits)
    }

    max_size = worthwhile_size(spur_count, at + 1, max_coefficient, room_left)
    longer = tails[tails.size - 1].lengthened(mixer.carriers[at..], mixer.limits, max_size)
    if longer.orders is some(orders) { room_left -= orders.size() }
    tails.push(longer)
  }

  tails.reverse()
  tails
}

// Given the tail for all of these carriers but the first, returns the tail for all of them.
fn Tail.lengthened(self, carriers: [PositiveHertz], limits: Limits, max_size: Size) -> Tail {
  proved require carriers.size > 0 and @describes(carriers[1..], limits)
  proved require reach_of(carriers, limits) <= max_hertz
  claim result.describes(carriers, limits)
  claim if result.orders is some(orders) { orders.size() <= max_size }
  claim never panics

  var orders: OrderTable? = none
  if @orders is some(shorter) {
    orders = shorter.with_carrier(carriers[0], limits.max_coefficient, max_size)
    if orders is some(longer) {
      proof order_table.extension_covers(longer, shorter, carriers, limits)
    }
  }

  reach = @reach + limits.max_coefficient * carriers[0]
  Tail { tolerance: @tolerance, reach, largest: max(@largest, carriers[0]), orders }
}

// A table is worth about as many steps as the lookups that it saves. Without it, each spur may take
// one for every combination of the carriers that have no table.
fn worthwhile_size(spur_count: Size, untabled: Size, max_coefficient: Bound, room: Size) -> Size {
  combinations = (2 * max_coefficient + 1).checked_pow(untabled) else return room
  min(combinations.checked_mul(spur_count) else room, room)
}

// No combination up to max_order fits a target that's further than this from 0 Hz.
pub fn Tail.furthest_target(self, max_order: Bound) -> Int {
  @tolerance + Int(min(i128(@reach), i128(max_order) * i128(@largest)))
}

// Returns false only if no combination up to max_order fits the target.
pub fn Tail.may_fit(self, target: Int, max_order: Bound) -> Bool {
  proved require magnitude(target) <= 2 * max_hertz
  claim never panics
  claim terminates

  if target.abs() > @furthest_target(max_order) { return false }
  if @orders is some(orders) { orders.lowest_order(target) <= max_order } else { true }
}

pub proof fn nothing_fits_further(
  tail: Tail,
  carriers: [PositiveHertz],
  limits: Limits,
  target: Int,
  max_order: Bound,
) {
  require tail.describes(carriers, limits), magnitude(target) > tail.furthest_target(max_order)
  claim nothing_fits(carriers, limits, target, max_order)

  prove every combination: List<Int> {
    if fits(carriers, limits, target, combination) { order_of(combination) > max_order }
  } by {
    mixing.frequency_is_bounded(carriers, limits, tail.largest, combination)
  }
}

pub proof fn may_fit_is_safe(
  tail: Tail,
  carriers: [PositiveHertz],
  limits: Limits,
  target: Int,
  max_order: Bound,
) {
  require tail.describes(carriers, limits), magnitude(target) <= 2 * max_hertz
  claim tail.may_fit(target, max_order) or nothing_fits(carriers, limits, target, max_order)

  if magnitude(target) > tail.furthest_target(max_order) {
    nothing_fits_further(tail, carriers, limits, target, max_order)
  }
}
