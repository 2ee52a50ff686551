// What the right answer for a spur is, which `Mixer.is_answer` defines. A combination is a list
// with a coefficient for each carrier.
//
// Nothing here runs. src/exhaustive.stet is proved to give this answer, and src/search.stet to give
// the same as that.
import ./hertz { Hertz, PositiveHertz, max_hertz }

part mixer, proofs/mixing

// A carrier's largest coefficient, added or subtracted.
pub type Bound = Int where 0 <= it <= max_hertz

// The sum of a combination's absolute coefficients. `max_order` is always the user's limit on it,
// and `order_left` is how much of it a search may still spend.
pub type Order = Int where 0 <= it <= max_hertz

// The tolerance, and the drift of the coefficients that have been chosen so far.
pub type Window = Int where 0 <= it <= 3 * max_hertz

// The drift is how far a carrier may be from its stated frequency, either way.
pub data Carrier { frequency: PositiveHertz, bound: Bound, drift: Hertz = 0 }
  where drift < frequency

// All that decides a spur's answer. Its limits keep any combination's frequency from overflowing.
pub type Mixer {
  pub readonly carriers: List<Carrier>,
  pub readonly tolerance: Hertz,
  pub readonly max_order: Order?,
}
  claim @carriers.size <= max_carriers and reach_of(@carriers) <= max_hertz

// Whether this is the right answer for a spur: the best allowed combination that fits, or none if
// none does.
pub spec fn Mixer.is_answer(self, spur: Hertz, answer: List<Int>?) -> Bool {
  match answer {
    none => every other: List<Int> { not @explains(spur, other) }
    some(best) => @explains(spur, best) and every other: List<Int> {
      if @explains(spur, other) {
        order_of(best) < order_of(other)
          or (order_of(best) == order_of(other) and wins_tie(best, other))
      }
    }
  }
}

pub spec fn Mixer.explains(self, spur: Hertz, combination: [Int]) -> Bool {
  @allows(combination) and fits(@carriers, @tolerance, spur, combination)
}

pub spec fn Mixer.allows(self, combination: [Int]) -> Bool {
  is_in_bounds(@carriers, combination)
    and if @max_order is some(limit) { order_of(combination) <= limit }
}

// Whether a combination keeps to the bounds, and lands within its window of the target.
pub spec fn fits(carriers: [Carrier], tolerance: Int, target: Int, combination: [Int]) -> Bool {
  is_in_bounds(carriers, combination)
    and magnitude(frequency_of(carriers, combination) - target)
      <= tolerance + drift_of(carriers, combination)
}

// Whether a combination has a coefficient for each carrier, which keeps to that carrier's bound.
pub spec fn is_in_bounds(carriers: [Carrier], combination: [Int]) -> Bool {
  combination.size == carriers.size
    and every at, coefficient in combination { magnitude(coefficient) <= carriers[at].bound }
}

pub spec fn frequency_of(carriers: [Carrier], combination: [Int]) -> Int {
  if carriers.size == 0 or combination.size == 0 { return 0 }
  combination[0] * carriers[0].frequency + frequency_of(carriers[1..], combination[1..])
}

// How far a combination may really be from its frequency.
pub spec fn drift_of(carriers: [Carrier], combination: [Int]) -> Int {
  claim result >= 0

  if carriers.size == 0 or combination.size == 0 { return 0 }
  magnitude(combination[0]) * carriers[0].drift + drift_of(carriers[1..], combination[1..])
}

pub spec fn order_of(combination: [Int]) -> Int {
  claim result >= 0

  if combination.size == 0 { return 0 }
  magnitude(combination[0]) + order_of(combination[1..])
}

// The fixed order: the larger coefficient wins, at the first carrier where the two differ.
pub spec fn wins_tie(a: [Int], b: [Int]) -> Bool {
  if a.size == 0 or b.size == 0 { return true }
  a[0] > b[0] or (a[0] == b[0] and wins_tie(a[1..], b[1..]))
}

// The highest frequency that a combination can really have.
pub spec fn reach_of(carriers: [Carrier]) -> Int { carriers.sum(carrier => carrier.reach()) }

// The most that the carrier can really add to a combination.
pub spec fn Carrier.reach(self) -> Int {
  claim result >= 0

  @bound * (@frequency + @drift)
}

pub spec fn magnitude(n: Int) -> Int {
  if n < 0 { -n } else { n }
}
