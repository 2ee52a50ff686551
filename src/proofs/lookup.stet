// Why a table may leave carriers out: a combination splits into a part for the table's carriers and
// a part for the others, whose frequencies and orders add up.
part of lookup

// The carriers that are multiples of the reference, or else those that aren't.
spec fn carriers_where(
  carriers: [PositiveHertz],
  reference: PositiveHertz,
  is_multiple: Bool,
) -> [PositiveHertz] {
  if carriers.size == 0 { return [] }

  later = carriers_where(carriers[1..], reference, is_multiple)
  if (carriers[0] % reference == 0) == is_multiple { [carriers[0]] + later } else { later }
}

// A combination's coefficients for those carriers.
spec fn coefficients_where(
  combination: [Int],
  carriers: [PositiveHertz],
  reference: PositiveHertz,
  is_multiple: Bool,
) -> [Int] {
  if carriers.size == 0 or combination.size == 0 { return [] }

  later = coefficients_where(combination[1..], carriers[1..], reference, is_multiple)
  if (carriers[0] % reference == 0) == is_multiple { [combination[0]] + later } else { later }
}

spec fn is_allowed(combination: [Int], carriers: [PositiveHertz], limits: Limits) -> Bool {
  combination.size == carriers.size
    and every coefficient in combination { magnitude(coefficient) <= limits.max_coefficient }
}

// The order of a combination of the carriers that were left out, and of what it leaves the table.
spec fn order_through(
  table: OrderTable,
  left_out: [PositiveHertz],
  target: Int,
  combination: [Int],
) -> Int {
  order_of(combination) + table.order_for(target - frequency_of(left_out, combination))
}

spec fn rules_out(
  table: OrderTable,
  left_out: [PositiveHertz],
  limits: Limits,
  target: Int,
  max_order: Int,
) -> Bool {
  every combination: List<Int> {
    if is_allowed(combination, left_out, limits) {
      order_through(table, left_out, target, combination) > max_order
    }
  }
}

proof fn splits(
  carriers: [PositiveHertz],
  limits: Limits,
  reference: PositiveHertz,
  combination: [Int],
) {
  spec tabled = carriers_where(carriers, reference, true)
  spec left_out = carriers_where(carriers, reference, false)
  spec tabled_part = coefficients_where(combination, carriers, reference, true)
  spec left_out_part = coefficients_where(combination, carriers, reference, false)

  require is_allowed(combination, carriers, limits)

  claim is_allowed(tabled_part, tabled, limits) and is_allowed(left_out_part, left_out, limits)
  claim carriers.size == tabled.size + left_out.size
  claim order_of(combination) == order_of(tabled_part) + order_of(left_out_part)
  claim frequency_of(carriers, combination)
    == frequency_of(tabled, tabled_part) + frequency_of(left_out, left_out_part)

  if carriers.size > 0 { splits(carriers[1..], limits, reference, combination[1..]) }
}

pub proof fn may_fit_is_safe(
  lookup: Lookup,
  carriers: [PositiveHertz],
  limits: Limits,
  target: Int,
  max_order: Bound,
) {
  require lookup.covers(carriers, limits), magnitude(target) <= 2 * max_hertz
  claim lookup.may_fit(target, max_order) or nothing_fits(carriers, limits, target, max_order)

  prove every combination: List<Int> {
    if fits(carriers, limits, target, combination) {
      not rules_out(lookup.table, lookup.left_out, limits, target, order_of(combination))
    }
  } by {
    if fits(carriers, limits, target, combination) {
      splits(carriers, limits, lookup.reference, combination)
    }
  }
}
