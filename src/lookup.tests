import random
import ./exhaustive
import ./rig { any_carrier }

fn any_carriers(edit rng: random.Rng) -> List<Carrier> {
  var carriers = List<Carrier>()
  for _ in 0..rng.below(5) { carriers.push(any_carrier(edit rng, 12, 2)) }
  carriers
}

// The search only needs a lookup never to rule out a fit, but it's slow if one lets a miss through.
fn expect_no_mistakes(edit rng: random.Rng, take empty: Lookup, carriers: [Carrier]) {
  tolerance = empty.tolerance
  var built = empty
  for at in reverse 0..carriers.size {
    built = built.lengthened(carriers[at..], 1000) else panic("the table is small")
  }

  for _ in 0..10 {
    (target, slack, order) = (rng.below(81) - 40, rng.below(3), rng.below(6))
    expected = exhaustive.first_fit(carriers, tolerance + slack, target, order) is not none
    expect built.may_fit(target, slack, order) == expected
  }
}

test "an exact lookup makes no mistakes, whichever carriers it leaves out" (seed: u32) {
  var rng = random.new(seed)
  carriers = any_carriers(edit rng)
  empty = Lookup.exact(rng.below(2), 1 + rng.below(4))
  expect_no_mistakes(edit rng, empty, carriers)
}

test "nor does a rough lookup, if only the carriers that it leaves out drift" (seed: u32) {
  var rng = random.new(seed)
  spacing = 1 + rng.below(4)
  var carriers = any_carriers(edit rng)
  for edit carrier in carriers {
    if is_on_spacing(carrier, spacing) { carrier.drift = 0 }
  }

  empty = Lookup.rough(rng.below(2), spacing, 6)
  expect_no_mistakes(edit rng, empty, carriers)
}
