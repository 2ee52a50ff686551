import random
import ./exhaustive
import ./rig { any_carrier }

// The search only needs it never to rule out a fit, but it's slow if it lets a miss through.
test "a lookup is exact, whichever carriers it leaves out" (seed: u32) {
  var rng = random.new(seed)
  var carriers = List<Carrier>()
  for _ in 0..rng.below(5) { carriers.push(any_carrier(edit rng, 12, 2)) }

  tolerance = rng.below(2)
  var built = Lookup.exact(tolerance, 1 + rng.below(4))
  for at in reverse 0..carriers.size {
    built = built.lengthened(carriers[at..], 1000) else panic("the table is small")
  }

  for _ in 0..10 {
    (target, slack, order) = (rng.below(81) - 40, rng.below(3), rng.below(6))
    expected = exhaustive.first_fit(carriers, tolerance + slack, target, order) is not none
    expect built.may_fit(target, slack, order) == expected
  }
}

test "a rough lookup is exact too, if only the carriers that it leaves out drift" (seed: u32) {
  var rng = random.new(seed)
  spacing = 1 + rng.below(4)
  var carriers = List<Carrier>()
  for _ in 0..rng.below(5) {
    carrier = any_carrier(edit rng, 12, 2)
    carriers.push(
      if is_on_spacing(carrier, spacing) { Carrier { ..carrier, drift: 0 } } else { carrier }
    )
  }

  tolerance = rng.below(2)
  var built = Lookup.rough(tolerance, spacing, 6)
  for at in reverse 0..carriers.size {
    built = built.lengthened(carriers[at..], 1000) else panic("the table is small")
  }

  for _ in 0..10 {
    (target, slack, order) = (rng.below(81) - 40, rng.below(3), rng.below(6))
    expected = exhaustive.first_fit(carriers, tolerance + slack, target, order) is not none
    expect built.may_fit(target, slack, order) == expected
  }
}
