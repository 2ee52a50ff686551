// Sets carriers up for tests.
import random
import ./hertz { Hertz, PositiveHertz }
import ./mixing { Bound, Mixer, Order, Source }

// Carriers that all have the same bound.
pub fn sources(frequencies: [PositiveHertz], bound: Bound) -> List<Source> {
  frequencies.map(frequency => Source { frequency, bound })
}

// About half of them drift, some by nearly their whole frequency.
pub fn any_source(edit rng: random.Rng, highest: PositiveHertz, max_bound: Size) -> Source {
  frequency = 1 + rng.below(highest)
  drift = rng.below([1, 1, min(frequency, 4), frequency][rng.below(4)])
  Source { frequency, bound: rng.below(max_bound + 1), drift }
}

pub fn mixer_for(carriers: List<Source>, tolerance: Hertz, max_order: Order? = none) -> Mixer {
  Mixer(carriers, tolerance, max_order) catch e { panic("{e.message}") }
}

pub fn mixer_of(frequencies: [PositiveHertz], bound: Bound, tolerance: Hertz) -> Mixer {
  mixer_for(sources(frequencies, bound), tolerance)
}
