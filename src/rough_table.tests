import random
import ./exhaustive
import ./rig { any_carrier }

fn table_of(carriers: [Carrier], tolerance: Hertz, ceiling: OrderCeiling) -> RoughTable {
  var built = RoughTable(tolerance, 10, ceiling)
  for _, carrier in reverse carriers {
    built = built.with_carrier(carrier, 10_000) else panic("the table is small")
  }

  built
}

// The search only needs it never to rule out a fit, but it's slow if it lets a miss through.
test "it never rules out a fit, and is exact below its ceiling if nothing drifts" (seed: u32) {
  var rng = random.new(seed)
  var carriers = List<Carrier>()
  for _ in 0..rng.below(4) {
    carrier = any_carrier(edit rng, 12, 5)
    carriers.push(Carrier { ..carrier, frequency: 10 * carrier.frequency })
  }

  (tolerance, ceiling) = (rng.below(4), u16(1 + rng.below(12)))
  built = table_of(carriers, tolerance, ceiling)
  for _ in 0..20 {
    (target, slack, order) = (rng.below(801) - 400, rng.below(12), rng.below(12))
    does_fit = exhaustive.first_fit(carriers, tolerance + slack, target, order) is not none
    if does_fit or (order < ceiling and carriers.all(carrier => carrier.drift == 0)) {
      expect built.may_fit(target, slack, order) == does_fit
    }
  }
}

test "the ceiling limits its size, however large the bound is" {
  built = table_of([Carrier { frequency: 70, bound: 1_000_000_000 }], 0, 5)
  expect built.size() == 4 * 7 + 1
  expect built.may_fit(7000, 0, 100) and not built.may_fit(7001, 0, 100)
}

test "a table that would be too large isn't made" {
  carrier = Carrier { frequency: 70, bound: 3 }
  expect RoughTable(0, 10, 100).with_carrier(carrier, 22) is not none
  expect RoughTable(0, 10, 100).with_carrier(carrier, 21) is none
  expect RoughTable(0, 1, 2).with_carrier(Carrier { frequency: max_hertz, bound: 1 }, 1000) is none
}
