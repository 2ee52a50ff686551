// A rough table of the lowest order at which some carriers land on each multiple of their spacing.
//
// It's rougher than an ExactTable, since it leaves out drift and orders above a ceiling. But it
// takes 2 bytes where that takes 64, so it has room for dozens of carriers on one channel plan.
import parallel
import ./hertz { Hertz, PositiveHertz, max_hertz }
import ./mixing {
  Bound, Carrier, Order, fits, is_in_bounds, magnitude, nothing_fits, order_of, reach_of,
}
import ./most_drift { MostDrift, drift_is_limited }
import ./spacing { is_on_spacing, is_spacing_of, lands_on_multiple, multiple_of }

part proofs/rough_table

// A window that spans more multiples than this isn't worth a look, as it's seldom empty.
const max_scanned = 64

// An entry that's at the ceiling stands for that order or any higher one.
pub type OrderCeiling = u16 where it >= 1

// A multiple has the same order as its negative, so `orders` starts from 0 Hz. All that's past its
// end is at the ceiling.
pub type RoughTable {
  pub readonly carriers: List<Carrier>,
  pub readonly tolerance: Hertz,
  pub readonly spacing: PositiveHertz,
  most_drift: MostDrift,
  ceiling: OrderCeiling,
  orders: List<u16>,
}
  claim is_spacing_of(@spacing, @carriers) and @most_drift.covers(@carriers)
  claim every order in @orders { order <= @ceiling }
  claim is_never_too_high(@orders, @ceiling, @spacing, @carriers)

// The table for no carriers, whose only combination lands on 0 Hz.
pub fn RoughTable.new(
  tolerance: Hertz,
  spacing: PositiveHertz,
  ceiling: OrderCeiling,
) -> RoughTable {
  claim result.carriers == [] and result.tolerance == tolerance and result.spacing == spacing
  claim never panics

  RoughTable { carriers: [], tolerance, spacing, most_drift: MostDrift([]), ceiling, orders: [0] }
}

pub fn RoughTable.size(self) -> Size { @orders.size }

// Returns false only if no combination up to order_left fits the target, with a tolerance that's
// wider by `slack`.
pub fn RoughTable.may_fit(self, target: Int, slack: Int, order_left: Order) -> Bool {
  proved require slack >= 0 and magnitude(target) + slack <= 4 * max_hertz
  claim result or nothing_fits(@carriers, @tolerance + slack, target, order_left)
  claim never panics

  widest = @tolerance + slack + @most_drift.at(order_left)
  low = (target - widest).ceil_div(@spacing)
  high = (target + widest).floor_div(@spacing)
  if high >= low + max_scanned { return true }

  for multiple in low..high + 1 {
    if entry(@orders, @ceiling, multiple) <= order_left { return true }
  }

  proof nothing_fits_between(self, target, slack, order_left, low, high)
  false
}

inline fn entry(orders: [u16], ceiling: OrderCeiling, multiple: Int) -> u16 {
  orders.get(multiple.abs()) else ceiling
}

// Returns the table with one more carrier in front, or none if that would take more than max_size
// entries.
pub fn RoughTable.with_carrier(self, carrier: Carrier, max_size: Size) -> RoughTable? {
  proved require is_on_spacing(carrier, @spacing)
    and carrier.reach() + reach_of(@carriers) <= max_hertz
  claim if result is some(made) {
    made.carriers == [carrier] + @carriers
      and made.tolerance == @tolerance
      and made.spacing == @spacing
      and made.size() <= max_size
  }

  claim never panics

  if @size() > max_size { return none }

  // Each round lets the coefficient grow by a stride. The strides are 1, 2, 4 and so on, and add up
  // to the bound, so a large bound takes few rounds.
  own_multiple = carrier.frequency / @spacing
  bound = min(carrier.bound, Int(@ceiling) - 1)
  var orders = @orders, covered: Bound = 0
  while covered < bound {
    invariant spreads(orders, @orders, @ceiling, own_multiple, covered)

    stride = min(covered + 1, bound - covered)
    if stride * own_multiple > max_size { return none }

    orders = spread(orders, @ceiling, stride * own_multiple, stride)
    if orders.size > max_size { return none }

    covered += stride
  }

  carriers = [carrier] + @carriers
  proof covers_longer(orders, @orders, @ceiling, @spacing, carriers, bound)
  RoughTable { ..self, carriers, most_drift: MostDrift(carriers), orders }
}

// Allows for moving by `shift` multiples, either way, for `extra` more orders.
fn spread(orders: [u16], ceiling: OrderCeiling, shift: Size, extra: Order) -> List<u16> {
  proved require every order in orders { order <= ceiling }
  claim every order in result { order <= ceiling }
  claim adds_stride(result, orders, ceiling, shift, extra)
  claim never panics

  var lowest = parallel.filled_by(orders.size + shift, at => {
    moved = min(entry(orders, ceiling, at - shift), entry(orders, ceiling, at + shift))
    u16(min(Int(entry(orders, ceiling, at)), moved + extra))
  })

  lowest.truncate((lowest.find_last_where(order => order < ceiling) else -1) + 1)
  lowest
}
