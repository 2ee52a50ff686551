// Finds out from a table whether some carriers can fit a target.
//
// A table stays small while its carriers are multiples of one spacing, and a single carrier that
// isn't makes it many times larger. So such carriers are left out of it, and a lookup tries each
// combination of them. A spacing of 1 Hz leaves none out.
import ./exact_table { ExactTable }
import ./hertz { Hertz, PositiveHertz, max_hertz }
import ./mixing {
  Carrier, Order, Window, drift_of, fits, frequency_of, is_in_bounds, magnitude, nothing_fits,
  order_of, reach_of,
}
import ./rough_table { OrderCeiling, RoughTable }
import ./spacing { is_on_spacing }

part proofs/lookup

type Table = exact(ExactTable) | rough(RoughTable)

pub type Lookup {
  tolerance: Hertz,
  spacing: PositiveHertz,
  table: Frozen<Table>,
  pub readonly left_out: List<Carrier>,
}
  claim reach_of(@left_out) <= max_hertz

pub spec fn Lookup.covers(self, carriers: [Carrier], tolerance: Hertz) -> Bool {
  tabled = carriers_where(carriers, @spacing, true)
  @tolerance == tolerance
    and @left_out == carriers_where(carriers, @spacing, false)
    and reach_of(@left_out) <= reach_of(carriers)
    and match @table.value {
      :exact(table) => table.covers(tabled, tolerance)
        and table.extent() + reach_of(@left_out) <= tolerance + reach_of(carriers)
      :rough(table) => table.carriers == tabled
        and table.tolerance == tolerance
        and table.spacing == @spacing
        and reach_of(tabled) <= reach_of(carriers)
    }
}

// The lookup for no carriers, with an exact table.
pub fn Lookup.exact(tolerance: Hertz, spacing: PositiveHertz) -> Lookup {
  claim result.covers([], tolerance)
  claim never panics

  table = Table.exact(ExactTable(tolerance))
  Lookup { tolerance, spacing, table: Frozen.of(table), left_out: [] }
}

// The same with a rough table, which holds more carriers, and lets some misses through.
pub fn Lookup.rough(tolerance: Hertz, spacing: PositiveHertz, ceiling: OrderCeiling) -> Lookup {
  claim result.covers([], tolerance)
  claim never panics

  table = Table.rough(RoughTable(tolerance, spacing, ceiling))
  Lookup { tolerance, spacing, table: Frozen.of(table), left_out: [] }
}

pub fn Lookup.size(self) -> Size {
  match @table.value {
    :exact(table) => table.size()
    :rough(table) => table.size()
  }
}

// Given the lookup for all of these carriers but the first, returns the one for all of them, or
// none if its table would have more than max_size entries.
pub fn Lookup.lengthened(self, carriers: [Carrier], max_size: Size) -> Lookup? {
  proved require carriers.size > 0 and @covers(carriers[1..], @tolerance)
  proved require reach_of(carriers) <= max_hertz
  claim if result is some(longer) {
    longer.covers(carriers, @tolerance) and longer.size() <= max_size
  }

  claim never panics

  if @size() > max_size { return none }
  if not is_on_spacing(carriers[0], @spacing) {
    return Lookup { ..self, left_out: [carriers[0]] + @left_out }
  }

  table: Table = match @table.value {
    :exact(shorter) => {
      longer = try shorter.with_carrier(carriers[0], max_size)
      spec tabled = carriers_where(carriers, @spacing, true)
      proof exact_table.extension_covers(longer, shorter, tabled, @tolerance)
      :exact(longer)
    }
    :rough(shorter) => :rough(try shorter.with_carrier(carriers[0], max_size))
  }

  Lookup { ..self, table: Frozen.of(table) }
}

// Returns false only if no combination up to order_left fits the target, with a tolerance that's
// wider by `slack`.
pub fn Lookup.may_fit(self, target: Int, slack: Window, order_left: Order) -> Bool {
  proved require magnitude(target) + slack <= 3 * max_hertz
  claim result or rules_out(@table, @left_out, target, slack, order_left)
  claim never panics except ["deep recursion"]
  claim terminates

  // Most lookups leave nothing out, and they're quicker without the recursive call.
  if @left_out.is_empty() { return @table.may_fit(target, slack, order_left) }
  is_in_table(@table, @left_out, target, slack, order_left)
}

// Whether some combination of the carriers that were left out leaves a target that the table has,
// within the order.
fn is_in_table(
  table: Table,
  left_out: [Carrier],
  target: Int,
  slack: Int,
  order_left: Order,
) -> Bool {
  proved require slack >= 0 and magnitude(target) + slack + reach_of(left_out) <= 4 * max_hertz
  claim result or rules_out(table, left_out, target, slack, order_left)
  claim never panics except ["deep recursion"]
  claim terminates

  if left_out.is_empty() { return table.may_fit(target, slack, order_left) }

  most = min(left_out[0].bound, order_left)
  for coefficient in -most..most + 1 {
    invariant every other: List<Int> {
      if is_in_bounds(left_out, other) and other[0] < coefficient {
        rules_out_rest(table, left_out, target, slack, order_left, other)
      }
    }

    left = target - coefficient * left_out[0].frequency
    wider = slack + coefficient.abs() * left_out[0].drift
    if is_in_table(table, left_out[1..], left, wider, order_left - coefficient.abs()) {
      return true
    }
  }

  false
}

inline fn Table.may_fit(self, target: Int, slack: Int, order_left: Order) -> Bool {
  proved require slack >= 0 and magnitude(target) + slack <= 4 * max_hertz
  claim result or @rules_out(target, slack, order_left)
  claim never panics

  match self {
    :exact(table) => table.lowest_order(target, slack) <= order_left
    :rough(table) => table.may_fit(target, slack, order_left)
  }
}
