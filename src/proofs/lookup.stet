// Why a table may leave carriers out: a combination splits into a part for the table's carriers and
// a part for the others, whose frequencies, drifts and orders add up.
part of lookup

// The carriers that are on the reference, or else those that aren't.
spec fn carriers_where(
  carriers: [Source],
  reference: PositiveHertz,
  is_multiple: Bool,
) -> [Source] {
  if carriers.size == 0 { return [] }

  later = carriers_where(carriers[1..], reference, is_multiple)
  if carriers[0].is_on(reference) == is_multiple { [carriers[0]] + later } else { later }
}

// A combination's coefficients for those carriers.
spec fn coefficients_where(
  combination: [Int],
  carriers: [Source],
  reference: PositiveHertz,
  is_multiple: Bool,
) -> [Int] {
  if carriers.size == 0 or combination.size == 0 { return [] }

  later = coefficients_where(combination[1..], carriers[1..], reference, is_multiple)
  if carriers[0].is_on(reference) == is_multiple { [combination[0]] + later } else { later }
}

// The order of a combination of the carriers that were left out, and of what it leaves the table.
spec fn order_through(
  table: OrderTable,
  left_out: [Source],
  target: Int,
  slack: Int,
  combination: [Int],
) -> Int {
  order_of(combination) + table.order_for(
    target - frequency_of(left_out, combination),
    slack + drift_of(left_out, combination),
  )
}

spec fn rules_out(
  table: OrderTable,
  left_out: [Source],
  target: Int,
  slack: Int,
  max_order: Int,
) -> Bool {
  every combination: List<Int> {
    if is_in_bounds(left_out, combination) {
      order_through(table, left_out, target, slack, combination) > max_order
    }
  }
}

proof fn splits(carriers: [Source], reference: PositiveHertz, combination: [Int]) {
  spec tabled = carriers_where(carriers, reference, true)
  spec left_out = carriers_where(carriers, reference, false)
  spec tabled_part = coefficients_where(combination, carriers, reference, true)
  spec left_out_part = coefficients_where(combination, carriers, reference, false)

  require is_in_bounds(carriers, combination)

  claim is_in_bounds(tabled, tabled_part) and is_in_bounds(left_out, left_out_part)
  claim carriers.size == tabled.size + left_out.size
  claim order_of(combination) == order_of(tabled_part) + order_of(left_out_part)
  claim drift_of(carriers, combination)
    == drift_of(tabled, tabled_part) + drift_of(left_out, left_out_part)
  claim frequency_of(carriers, combination)
    == frequency_of(tabled, tabled_part) + frequency_of(left_out, left_out_part)

  if carriers.size > 0 { splits(carriers[1..], reference, combination[1..]) }
}

pub proof fn may_fit_is_safe(
  lookup: Lookup,
  carriers: [Source],
  tolerance: Hertz,
  target: Int,
  slack: Window,
  max_order: Bound,
) {
  require lookup.covers(carriers, tolerance), magnitude(target) + slack <= 3 * max_hertz
  claim lookup.may_fit(target, slack, max_order)
    or nothing_fits(carriers, tolerance + slack, target, max_order)

  prove every combination: List<Int> {
    if fits(carriers, tolerance + slack, target, combination) {
      not rules_out(lookup.table, lookup.left_out, target, slack, order_of(combination))
    }
  } by {
    if fits(carriers, tolerance + slack, target, combination) {
      splits(carriers, lookup.reference, combination)
      left_out_part = coefficients_where(combination, carriers, lookup.reference, false)
      order_table.covers_with_slack(
        lookup.table,
        carriers_where(carriers, lookup.reference, true),
        tolerance,
        target - frequency_of(lookup.left_out, left_out_part),
        slack + drift_of(lookup.left_out, left_out_part),
        coefficients_where(combination, carriers, lookup.reference, true),
      )
    }
  }
}
