// What the windows are for, in terms of where the carriers really are.
part of mixing

// If every carrier is really within its drift, a spur within the tolerance of where an allowed
// product really lands is never unexplained. The real frequencies needn't be whole hertz: they're
// counted in any number of parts to the hertz.
pub proof fn real_product_is_explained(
  mixer: Mixer,
  parts: Int,
  real: [Int],
  product: List<Int>,
  spur: Hertz,
  answer: List<Int>?,
) {
  require parts >= 1, are_within_drift(real, mixer.carriers, parts), mixer.allows(product)
  require magnitude(lands_at(real, product) - parts * spur) <= parts * mixer.tolerance
  require mixer.is_answer(spur, answer)
  claim answer is not none

  lands_within_drift(mixer.carriers, parts, real, product)
  prove mixer.explains(spur, product)
}

spec fn are_within_drift(real: [Int], carriers: [Carrier], parts: Int) -> Bool {
  real.size == carriers.size and every at, carrier in carriers {
    parts * (carrier.frequency - carrier.drift)
      <= real[at]
      <= parts * (carrier.frequency + carrier.drift)
  }
}

spec fn lands_at(real: [Int], product: [Int]) -> Int {
  if real.size == 0 or product.size == 0 { return 0 }
  product[0] * real[0] + lands_at(real[1..], product[1..])
}

proof fn lands_within_drift(carriers: [Carrier], parts: Int, real: [Int], product: [Int]) {
  require parts >= 1, are_within_drift(real, carriers, parts), product.size == carriers.size
  claim magnitude(lands_at(real, product) - parts * frequency_of(carriers, product))
    <= parts * drift_of(carriers, product)

  if carriers.size > 0 {
    lands_within_drift(carriers[1..], parts, real[1..], product[1..])
    prove magnitude(product[0] * (real[0] - parts * carriers[0].frequency))
      <= magnitude(product[0]) * (parts * carriers[0].drift)
  }
}
