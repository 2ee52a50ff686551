// Why a table may leave carriers out: a combination splits into a part for the table's carriers and
// a part for the others, whose frequencies, drifts and orders add up.
part of lookup

// The carriers that are on the spacing, or else those that aren't.
spec fn carriers_where(
  carriers: [Carrier],
  spacing: PositiveHertz,
  is_multiple: Bool,
) -> [Carrier] {
  if carriers.size == 0 { return [] }

  later = carriers_where(carriers[1..], spacing, is_multiple)
  if is_on_spacing(carriers[0], spacing) == is_multiple { [carriers[0]] + later } else { later }
}

// A combination's coefficients for those carriers.
spec fn coefficients_where(
  combination: [Int],
  carriers: [Carrier],
  spacing: PositiveHertz,
  is_multiple: Bool,
) -> [Int] {
  if carriers.size == 0 or combination.size == 0 { return [] }

  later = coefficients_where(combination[1..], carriers[1..], spacing, is_multiple)
  if is_on_spacing(carriers[0], spacing) == is_multiple { [combination[0]] + later } else { later }
}

spec fn Table.rules_out(self, target: Int, slack: Int, order_left: Int) -> Bool {
  match self {
    :exact(table) => table.order_for(target, slack) > order_left
    :rough(table) => nothing_fits(table.carriers, table.tolerance + slack, target, order_left)
  }
}

// Whether the table rules out what a combination of the carriers that were left out leaves it.
spec fn rules_out_rest(
  table: Table,
  left_out: [Carrier],
  target: Int,
  slack: Int,
  order_left: Int,
  combination: [Int],
) -> Bool {
  order_of(combination) > order_left
    or table.rules_out(
      target - frequency_of(left_out, combination),
      slack + drift_of(left_out, combination),
      order_left - order_of(combination),
    )
}

spec fn rules_out(
  table: Table,
  left_out: [Carrier],
  target: Int,
  slack: Int,
  order_left: Int,
) -> Bool {
  every combination: List<Int> {
    if is_in_bounds(left_out, combination) {
      rules_out_rest(table, left_out, target, slack, order_left, combination)
    }
  }
}

proof fn splits(carriers: [Carrier], spacing: PositiveHertz, combination: [Int]) {
  spec tabled = carriers_where(carriers, spacing, true)
  spec left_out = carriers_where(carriers, spacing, false)
  spec tabled_part = coefficients_where(combination, carriers, spacing, true)
  spec left_out_part = coefficients_where(combination, carriers, spacing, false)

  require is_in_bounds(carriers, combination)

  claim is_in_bounds(tabled, tabled_part) and is_in_bounds(left_out, left_out_part)
  claim carriers.size == tabled.size + left_out.size
  claim order_of(combination) == order_of(tabled_part) + order_of(left_out_part)
  claim drift_of(carriers, combination)
    == drift_of(tabled, tabled_part) + drift_of(left_out, left_out_part)
  claim frequency_of(carriers, combination)
    == frequency_of(tabled, tabled_part) + frequency_of(left_out, left_out_part)

  if carriers.size > 0 { splits(carriers[1..], spacing, combination[1..]) }
}

pub proof fn may_fit_is_safe(
  lookup: Lookup,
  carriers: [Carrier],
  tolerance: Hertz,
  target: Int,
  slack: Window,
  order_left: Order,
) {
  require lookup.covers(carriers, tolerance), magnitude(target) + slack <= 3 * max_hertz
  claim lookup.may_fit(target, slack, order_left)
    or nothing_fits(carriers, tolerance + slack, target, order_left)

  prove every combination: List<Int> {
    if fits(carriers, tolerance + slack, target, combination)
        and order_of(combination) <= order_left {
      not rules_out(lookup.table, lookup.left_out, target, slack, order_left)
    }
  } by {
    if fits(carriers, tolerance + slack, target, combination)
        and order_of(combination) <= order_left {
      splits(carriers, lookup.spacing, combination)
      tabled = carriers_where(carriers, lookup.spacing, true)
      tabled_part = coefficients_where(combination, carriers, lookup.spacing, true)
      left_out_part = coefficients_where(combination, carriers, lookup.spacing, false)
      left = target - frequency_of(lookup.left_out, left_out_part)
      wider = slack + drift_of(lookup.left_out, left_out_part)
      if lookup.table.value is :exact(table) {
        exact_table.covers_with_slack(table, tabled, tolerance, left, wider, tabled_part)
      }
    }
  }
}
