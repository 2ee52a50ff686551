// What follows from the definition of a right answer. First comes what the windows are for, and
// then the terms and lemmas that the search's proofs share.
part of mixing

// If every carrier is really within its drift, a spur within the tolerance of where an allowed
// product really lands is never unexplained. The real frequencies needn't be whole hertz: they're
// counted in any number of parts to the hertz.
pub proof fn real_product_is_explained(
  mixer: Mixer,
  parts: Int,
  real: [Int],
  product: List<Int>,
  spur: Hertz,
  answer: List<Int>?,
) {
  require parts >= 1, are_within_drift(real, mixer.carriers, parts), mixer.allows(product)
  require magnitude(lands_at(real, product) - parts * spur) <= parts * mixer.tolerance
  require mixer.is_answer(spur, answer)
  claim answer is not none

  lands_within_drift(mixer.carriers, parts, real, product)
  prove mixer.explains(spur, product)
}

spec fn are_within_drift(real: [Int], carriers: [Carrier], parts: Int) -> Bool {
  real.size == carriers.size and every at, carrier in carriers {
    parts * (carrier.frequency - carrier.drift)
      <= real[at]
      <= parts * (carrier.frequency + carrier.drift)
  }
}

spec fn lands_at(real: [Int], product: [Int]) -> Int {
  if real.size == 0 or product.size == 0 { return 0 }
  product[0] * real[0] + lands_at(real[1..], product[1..])
}

proof fn lands_within_drift(carriers: [Carrier], parts: Int, real: [Int], product: [Int]) {
  require parts >= 1, are_within_drift(real, carriers, parts), product.size == carriers.size
  claim magnitude(lands_at(real, product) - parts * frequency_of(carriers, product))
    <= parts * drift_of(carriers, product)

  if carriers.size > 0 {
    lands_within_drift(carriers[1..], parts, real[1..], product[1..])
    prove magnitude(product[0] * (real[0] - parts * carriers[0].frequency))
      <= magnitude(product[0]) * (parts * carriers[0].drift)
  }
}

// Whether no combination up to this order fits the target.
pub spec fn nothing_fits(
  carriers: [Carrier],
  tolerance: Int,
  target: Int,
  order_left: Int,
) -> Bool {
  every combination: List<Int> {
    if fits(carriers, tolerance, target, combination) { order_of(combination) > order_left }
  }
}

pub spec fn are_at_most(carriers: [Carrier], largest: Hertz) -> Bool {
  every carrier in carriers {
    carrier.bound == 0 or carrier.frequency + carrier.drift <= largest
  }
}

// A combination fits if its first coefficient is allowed, and the others fit what that leaves.
pub proof fn fits_by_first(carriers: [Carrier], tolerance: Int, target: Int, combination: [Int]) {
  require carriers.size > 0, combination.size > 0
  claim fits(carriers, tolerance, target, combination)
    == (magnitude(combination[0]) <= carriers[0].bound
      and fits(
        carriers[1..],
        tolerance + magnitude(combination[0]) * carriers[0].drift,
        target - combination[0] * carriers[0].frequency,
        combination[1..],
      ))
}

pub proof fn order_is_bounded(carriers: [Carrier], combination: [Int]) {
  require is_in_bounds(carriers, combination)
  claim order_of(combination) <= carriers.sum(carrier => carrier.bound)
  claim order_of(combination) <= reach_of(carriers)

  if carriers.size > 0 { order_is_bounded(carriers[1..], combination[1..]) }
}

pub proof fn frequency_is_bounded(carriers: [Carrier], largest: Hertz, combination: [Int]) {
  require are_at_most(carriers, largest)
  require is_in_bounds(carriers, combination)
  claim magnitude(frequency_of(carriers, combination)) + drift_of(carriers, combination)
    <= reach_of(carriers)
  claim magnitude(frequency_of(carriers, combination)) + drift_of(carriers, combination)
    <= order_of(combination) * largest

  if carriers.size > 0 and combination.size > 0 {
    frequency_is_bounded(carriers[1..], largest, combination[1..])
  }
}

// Choosing the first coefficient moves the target and widens the window by no more than it takes
// off the reach.
pub proof fn first_uses_reach(carriers: [Carrier], coefficient: Int) {
  require carriers.size > 0, magnitude(coefficient) <= carriers[0].bound
  claim 0 <= reach_of(carriers[1..])
  claim magnitude(coefficient * carriers[0].frequency)
      + magnitude(coefficient) * carriers[0].drift
      + reach_of(carriers[1..])
    <= reach_of(carriers)
}

// A spur has only one right answer, so nothing but its frequency and the mixer can affect it.
pub proof fn answer_is_unique(mixer: Mixer, spur: Hertz, a: List<Int>?, b: List<Int>?) {
  claim if mixer.is_answer(spur, a) and mixer.is_answer(spur, b) { a == b }

  if a is some(first) and b is some(second) { tie_has_one_winner(first, second) }
}

proof fn tie_has_one_winner(a: [Int], b: [Int]) {
  claim if a.size == b.size and wins_tie(a, b) and wins_tie(b, a) { a == b }

  if a.size > 0 and b.size > 0 { tie_has_one_winner(a[1..], b[1..]) }
}
