// Why a rough table never asks for a higher order than some combination has.
part of rough_table

// Any multiple at all, even one that 64 bits can't hold.
spec data Multiple { count: Int }

spec fn order_at(orders: [u16], ceiling: Int, multiple: Int) -> Int {
  if magnitude(multiple) < orders.size { orders[magnitude(multiple)] } else { ceiling }
}

spec fn is_never_too_high(
  orders: [u16],
  ceiling: Int,
  spacing: PositiveHertz,
  carriers: [Carrier],
) -> Bool {
  every combination: List<Int> {
    if is_in_bounds(carriers, combination) {
      order_at(orders, ceiling, multiple_of(spacing, carriers, combination))
        <= order_of(combination)
    }
  }
}

// `orders` allows for adding or subtracting a carrier up to `bound` times to what `base` allows
// for. The carrier is `own_multiple` times the spacing.
spec fn spreads(orders: [u16], base: [u16], ceiling: Int, own_multiple: Int, bound: Int) -> Bool {
  every start: Multiple {
    every coefficient in -bound..bound + 1 {
      order_at(orders, ceiling, start.count + coefficient * own_multiple)
        <= order_at(base, ceiling, start.count) + magnitude(coefficient)
    }
  }
}

// `after` allows for all that `before` does, and for one more stride either way.
spec fn adds_stride(after: [u16], before: [u16], ceiling: Int, shift: Int, stride: Int) -> Bool {
  every at: Multiple {
    order = order_at(after, ceiling, at.count)
    order <= order_at(before, ceiling, at.count)
      and order <= order_at(before, ceiling, at.count - shift) + stride
      and order <= order_at(before, ceiling, at.count + shift) + stride
  }
}

// A coefficient that's beyond `bound` puts the order at or above the ceiling.
proof fn covers_longer(
  orders: [u16],
  base: [u16],
  ceiling: Int,
  spacing: PositiveHertz,
  carriers: [Carrier],
  bound: Int,
) {
  require carriers.size > 0, is_never_too_high(base, ceiling, spacing, carriers[1..])
  require bound == min(carriers[0].bound, ceiling - 1), every order in orders { order <= ceiling }
  require spreads(orders, base, ceiling, carriers[0].frequency / spacing, bound)
  claim is_never_too_high(orders, ceiling, spacing, carriers)
}

// A combination that fits lands on one of the multiples from low to high.
proof fn nothing_fits_between(
  table: RoughTable,
  target: Int,
  slack: Int,
  order_left: Order,
  low: Int,
  high: Int,
) {
  spec widest = table.tolerance + slack + table.most_drift.at(order_left)

  require (low - 1) * table.spacing < target - widest, target + widest < (high + 1) * table.spacing
  require every at in low..high + 1 { order_at(table.orders, table.ceiling, at) > order_left }

  claim nothing_fits(table.carriers, table.tolerance + slack, target, order_left)

  prove every combination: List<Int> {
    if fits(table.carriers, table.tolerance + slack, target, combination) {
      order_of(combination) > order_left
    }
  } by {
    if is_in_bounds(table.carriers, combination) and order_of(combination) <= order_left {
      drift_is_limited(table.most_drift, table.carriers, order_left, combination)
      lands_on_multiple(table.spacing, table.carriers, combination)
    }
  }
}
