// Sets carriers up for tests.
import ./hertz { Hertz, PositiveHertz }
import ./mixing { Bound, Mixer, Source }

// Carriers that all have the same bound.
pub fn sources(frequencies: [PositiveHertz], bound: Bound) -> List<Source> {
  frequencies.map(frequency => Source { frequency, bound })
}

pub fn mixer_for(carriers: List<Source>, tolerance: Hertz, max_order: Bound? = none) -> Mixer {
  Mixer(carriers, tolerance, max_order) catch e { panic("{e.message}") }
}

pub fn mixer_of(frequencies: [PositiveHertz], bound: Bound, tolerance: Hertz) -> Mixer {
  mixer_for(sources(frequencies, bound), tolerance)
}
