// Makes a mixer, and works out the numbers that the search and the report need of it.
part of mixing

// The search recurses once for each carrier, so this keeps it well within the stack.
pub const max_carriers = 1000

// Returns none if the total of the carriers' reaches is too high.
pub fn Mixer.of(take carriers: List<Carrier>, tolerance: Hertz, max_order: Order?) -> Mixer? {
  proved require carriers.size <= max_carriers
  claim (result is not none) == (reach_of(old carriers) <= max_hertz)
  claim if result is some(mixer) {
    mixer.carriers == old carriers and mixer.tolerance == tolerance and mixer.max_order == max_order
  }

  var reach: i128 = 0
  for at, carrier in carriers {
    invariant reach == reach_of(carriers[..at]) and reach <= max_hertz

    reach += i128(carrier.bound) * i128(carrier.frequency + carrier.drift)
    if reach > max_hertz { return none }
  }

  Mixer { carriers, tolerance, max_order }
}

// Lowers each bound to the highest order, which no allowed coefficient can exceed anyway. The
// search's tables go by the bounds, so with generous ones they'd hold far fewer carriers.
pub fn Mixer.tightened(self) -> Mixer {
  claim every spur: Hertz {
    every combination: List<Int> {
      result.explains(spur, combination) == @explains(spur, combination)
    }
  }

  claim never panics

  limit = @max_order else return self
  carriers = @carriers.map(carrier => Carrier { ..carrier, bound: min(carrier.bound, limit) })
  Mixer { ..self, carriers }
}

// The highest order of any allowed combination.
pub fn Mixer.highest_order(self) -> Order {
  spec total = @carriers.sum(carrier => carrier.bound)

  claim result == if @max_order is some(limit) { min(limit, total) } else { total }
  claim never panics

  var at_bounds: Order = 0
  for at, carrier in @carriers {
    invariant at_bounds == @carriers[..at].sum(earlier => earlier.bound)
      and at_bounds <= reach_of(@carriers[..at])

    at_bounds += carrier.bound
  }

  if @max_order is some(limit) { min(limit, at_bounds) } else { at_bounds }
}

// What the report says of a combination. The window is how far a spur may be from its frequency.
pub data Measures { order: Int, frequency: Int, window: Int }

pub fn Mixer.measure(self, combination: [Int]) -> Measures {
  proved require @allows(combination)
  claim result.order == order_of(combination)
  claim result.frequency == frequency_of(@carriers, combination)
  claim result.window == @tolerance + drift_of(@carriers, combination)
  claim never panics

  var order = 0, frequency = 0, window: Int = @tolerance
  for at, coefficient in reverse combination {
    invariant order == order_of(combination[at..])
    invariant frequency == frequency_of(@carriers[at..], combination[at..])
    invariant window == @tolerance + drift_of(@carriers[at..], combination[at..])

    proof order_is_bounded(@carriers[at..], combination[at..])
    proof first_uses_reach(@carriers[at..], coefficient)
    proof frequency_is_bounded(@carriers[at..], max_hertz, combination[at..])
    order += coefficient.abs()
    frequency += coefficient * @carriers[at].frequency
    window += coefficient.abs() * @carriers[at].drift
  }

  Measures { order, frequency, window }
}
