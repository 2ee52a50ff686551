import random
import ./rig { any_carrier }

// The search only needs it never to be too low, but it's slow if it's too high.
test "the most drift is what the carriers that drift most add up to" (seed: u32) {
  var rng = random.new(seed)
  var carriers = List<Carrier>(), drifts = List<Int>()
  for _ in 0..rng.below(6) {
    carrier = any_carrier(edit rng, 30, 3)
    carriers.push(carrier)
    drifts.grow_by(carrier.bound, carrier.drift)
  }

  drifts.sort()
  for order in 0..17 {
    expect MostDrift(carriers).at(order) == drifts.last_items(order).sum()
  }
}
