// Sets carriers up for tests.
import random
import ./hertz { Hertz, PositiveHertz }
import ./mixing { Bound, Carrier, Mixer, Order }

// Carriers that all have the same bound.
pub fn carriers_at(frequencies: [PositiveHertz], bound: Bound) -> List<Carrier> {
  frequencies.map(frequency => Carrier { frequency, bound })
}

// About half of them drift, some by nearly their whole frequency.
pub fn any_carrier(edit rng: random.Rng, highest: PositiveHertz, max_bound: Size) -> Carrier {
  frequency = 1 + rng.below(highest)
  drift = rng.below([1, 1, min(frequency, 4), frequency][rng.below(4)])
  Carrier { frequency, bound: rng.below(max_bound + 1), drift }
}

pub fn mixer_for(carriers: List<Carrier>, tolerance: Hertz, max_order: Order? = none) -> Mixer {
  Mixer.of(carriers, tolerance, max_order) else panic("the total is too high")
}

pub fn mixer_of(frequencies: [PositiveHertz], bound: Bound, tolerance: Hertz) -> Mixer {
  mixer_for(carriers_at(frequencies, bound), tolerance)
}
