import ./hertz { PositiveHertz }
import ./rig { carriers_at }

fn table_of(carriers: [PositiveHertz], max_coefficient: Bound, tolerance: Hertz) -> ExactTable {
  var built = ExactTable(tolerance)
  for carrier in carriers_at(carriers, max_coefficient) {
    built = built.with_carrier(carrier, 10_000) else panic("the table is small")
  }

  built
}

type SmallCarrier = Int where 1 <= it <= 12
type Few = Int where 0 <= it <= 6

// The search only needs the table never to be too high, but it's slow if the table is too low.
test "the table has exactly the lowest order of every target" (
  a: SmallCarrier,
  b: SmallCarrier,
  bound: Few,
  tolerance: Few,
) {
  var expected = Map<Int, Int>()
  for i in -bound..=bound {
    for j in -bound..=bound {
      for offset in -tolerance..=tolerance {
        edit lowest = expected.get_or_insert(i * a + j * b + offset, no_fit)
        lowest = min(lowest, i.abs() + j.abs())
      }
    }
  }

  built = table_of([a, b], bound, tolerance)
  for target in -160..=160 {
    expect built.lowest_order(target, 0) == (expected.get(target) else no_fit)
  }
}

test "a drifting carrier's multiples are exactly as wide as their windows" (
  a: SmallCarrier,
  b: SmallCarrier,
  bound: Few,
  a_drift: Few,
  b_drift: Few,
) {
  var built = ExactTable(0)
  for (frequency, drift) in [(7 * a, a_drift), (7 * b + 1, b_drift)] {
    carrier = Carrier { frequency, bound, drift }
    built = built.with_carrier(carrier, 10_000) else panic("the table is small")
  }

  var expected = Map<Int, Int>()
  for i in -bound..=bound {
    for j in -bound..=bound {
      window = i.abs() * a_drift + j.abs() * b_drift
      for offset in -window..=window {
        edit lowest = expected.get_or_insert(i * 7 * a + j * (7 * b + 1) + offset, no_fit)
        lowest = min(lowest, i.abs() + j.abs())
      }
    }
  }

  for target in -1100..=1100 {
    expect built.lowest_order(target, 0) == (expected.get(target) else no_fit)
  }
}

test "a range of targets has the lowest order of any of them" (
  a: SmallCarrier,
  b: SmallCarrier,
  bound: Few,
  slack: Few,
) {
  built = table_of([a, b], bound, 0)
  for target in -160..=160 {
    var lowest = no_fit
    for offset in -slack..=slack { lowest = min(lowest, built.lowest_order(target + offset, 0)) }
    expect built.lowest_order(target, slack) == lowest
  }
}

test "combinations that land together share their steps" {
  // There are 21^8 combinations, on the 161 multiples of 1,000 from -80,000 to 80,000.
  expect table_of(List.filled(8, 1000), 10, 5).size() == 2 * 161
}

test "a table that would be too large isn't made" {
  expect table_of([], 0, 0).with_carrier(Carrier { frequency: 10, bound: 3 }, 14) is not none
  expect table_of([], 0, 0).with_carrier(Carrier { frequency: 10, bound: 3 }, 13) is none
  expect table_of([], 0, 0).with_carrier(Carrier { frequency: 10, bound: 0 }, 1) is none
}
