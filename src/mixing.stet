// What it means for a combination of carriers to explain a spur. A combination is a list with a
// coefficient for each carrier.
import ./hertz { Hertz, PositiveHertz, max_hertz }

part proofs/mixing

// The search recurses once for each carrier, so this keeps it well within the stack.
pub const max_carriers = 1000

// A carrier's largest coefficient, added or subtracted.
pub type Bound = Int where 0 <= it <= max_hertz

// The sum of a combination's absolute coefficients. `max_order` is always the user's limit on it,
// and `order_left` is how much of it a search may still spend.
pub type Order = Int where 0 <= it <= max_hertz

// The tolerance, and the drift of the coefficients that have been chosen so far.
pub type Window = Int where 0 <= it <= 3 * max_hertz

// The drift is how far a carrier may be from its stated frequency, either way.
pub data Carrier { frequency: PositiveHertz, bound: Bound, drift: Hertz = 0 }
  where drift < frequency

// The most that the carrier can really add to a combination.
pub spec fn Carrier.reach(self) -> Int {
  claim result >= 0

  @bound * (@frequency + @drift)
}

// Carriers for which no combination's frequency can overflow.
pub type Mixer {
  pub readonly carriers: List<Carrier>,
  pub readonly tolerance: Hertz,
  pub readonly max_order: Order?,
}
  claim @carriers.size <= max_carriers and reach_of(@carriers) <= max_hertz

// Returns none if the total of the carriers' reaches is too high.
pub fn Mixer.of(take carriers: List<Carrier>, tolerance: Hertz, max_order: Order?) -> Mixer? {
  require carriers.size <= max_carriers
  claim (result is not none) == (reach_of(old carriers) <= max_hertz)
  claim if result is some(mixer) {
    mixer.carriers == old carriers and mixer.tolerance == tolerance and mixer.max_order == max_order
  }

  var reach: i128 = 0
  for at, carrier in carriers {
    invariant reach == reach_of(carriers[..at]) and reach <= max_hertz

    reach += i128(carrier.bound) * i128(carrier.frequency + carrier.drift)
    if reach > max_hertz { return none }
  }

  Mixer { carriers, tolerance, max_order }
}

// Lowers each bound to the highest order, which no allowed coefficient can exceed anyway. The
// search's tables go by the bounds, so with generous ones they'd hold far fewer carriers.
pub fn Mixer.tightened(self) -> Mixer {
  claim every spur: Hertz {
    every combination: List<Int> {
      result.explains(spur, combination) == @explains(spur, combination)
    }
  }

  claim never panics

  limit = @max_order else return self
  carriers = @carriers.map(carrier => Carrier { ..carrier, bound: min(carrier.bound, limit) })
  Mixer { ..self, carriers }
}

// The highest order of any allowed combination.
pub fn Mixer.highest_order(self) -> Order {
  spec total = @carriers.sum(carrier => carrier.bound)

  claim result == if @max_order is some(limit) { min(limit, total) } else { total }
  claim never panics

  var at_bounds: Order = 0
  for at, carrier in @carriers {
    invariant at_bounds == @carriers[..at].sum(earlier => earlier.bound)
      and at_bounds <= reach_of(@carriers[..at])

    at_bounds += carrier.bound
  }

  if @max_order is some(limit) { min(limit, at_bounds) } else { at_bounds }
}

// Whether the carrier only ever adds multiples of the spacing to a combination.
pub fn Carrier.is_on(self, spacing: Hertz) -> Bool {
  @bound == 0 or (spacing > 0 and @frequency % spacing == 0)
}

// How many combinations keep to these carriers' bounds, or the largest Int if there are more.
pub fn count_combinations(carriers: [Carrier]) -> Int {
  claim result >= 1
  claim never panics

  var count = 1
  for carrier in carriers {
    count = count.checked_mul(2 * carrier.bound + 1) else return Int.max_value()
  }

  count
}

// What the report says of a combination. The window is how far a spur may be from its frequency.
pub data Measures { order: Int, frequency: Int, window: Int }

pub fn Mixer.measure(self, combination: [Int]) -> Measures {
  proved require @allows(combination)
  claim result.order == order_of(combination)
  claim result.frequency == frequency_of(@carriers, combination)
  claim result.window == @tolerance + drift_of(@carriers, combination)
  claim never panics

  var order = 0, frequency = 0, window: Int = @tolerance
  for at, coefficient in reverse combination {
    invariant order == order_of(combination[at..])
    invariant frequency == frequency_of(@carriers[at..], combination[at..])
    invariant window == @tolerance + drift_of(@carriers[at..], combination[at..])

    proof order_is_bounded(@carriers[at..], combination[at..])
    proof first_uses_reach(@carriers[at..], coefficient)
    proof frequency_is_bounded(@carriers[at..], max_hertz, combination[at..])
    order += coefficient.abs()
    frequency += coefficient * @carriers[at].frequency
    window += coefficient.abs() * @carriers[at].drift
  }

  Measures { order, frequency, window }
}

pub spec fn Mixer.allows(self, combination: [Int]) -> Bool {
  is_in_bounds(@carriers, combination)
    and if @max_order is some(limit) { order_of(combination) <= limit }
}

pub spec fn Mixer.explains(self, spur: Hertz, combination: [Int]) -> Bool {
  @allows(combination) and fits(@carriers, @tolerance, spur, combination)
}

// Whether a combination has a coefficient for each carrier, which keeps to that carrier's bound.
pub spec fn is_in_bounds(carriers: [Carrier], combination: [Int]) -> Bool {
  combination.size == carriers.size
    and every at, coefficient in combination { magnitude(coefficient) <= carriers[at].bound }
}

// Whether this is the right answer for a spur: the best allowed combination that fits, or none if
// none does.
pub spec fn Mixer.is_answer(self, spur: Hertz, answer: List<Int>?) -> Bool {
  match answer {
    none => every other: List<Int> { not @explains(spur, other) }
    some(best) => @explains(spur, best) and every other: List<Int> {
      if @explains(spur, other) {
        order_of(best) < order_of(other)
          or (order_of(best) == order_of(other) and wins_tie(best, other))
      }
    }
  }
}

// Whether a combination keeps to the bounds, and lands within its window of the target.
pub spec fn fits(carriers: [Carrier], tolerance: Int, target: Int, combination: [Int]) -> Bool {
  is_in_bounds(carriers, combination)
    and magnitude(frequency_of(carriers, combination) - target)
      <= tolerance + drift_of(carriers, combination)
}

// Whether no combination up to this order fits the target.
pub spec fn nothing_fits(
  carriers: [Carrier],
  tolerance: Int,
  target: Int,
  order_left: Int,
) -> Bool {
  every combination: List<Int> {
    if fits(carriers, tolerance, target, combination) { order_of(combination) > order_left }
  }
}

pub spec fn frequency_of(carriers: [Carrier], combination: [Int]) -> Int {
  if carriers.size == 0 or combination.size == 0 { return 0 }
  combination[0] * carriers[0].frequency + frequency_of(carriers[1..], combination[1..])
}

// How far a combination may really be from its frequency.
pub spec fn drift_of(carriers: [Carrier], combination: [Int]) -> Int {
  claim result >= 0

  if carriers.size == 0 or combination.size == 0 { return 0 }
  magnitude(combination[0]) * carriers[0].drift + drift_of(carriers[1..], combination[1..])
}

pub spec fn order_of(combination: [Int]) -> Int {
  claim result >= 0

  if combination.size == 0 { return 0 }
  magnitude(combination[0]) + order_of(combination[1..])
}

// The fixed order: the larger coefficient wins, at the first carrier where the two differ.
pub spec fn wins_tie(a: [Int], b: [Int]) -> Bool {
  if a.size == 0 or b.size == 0 { return true }
  a[0] > b[0] or (a[0] == b[0] and wins_tie(a[1..], b[1..]))
}

// The highest frequency that a combination can really have.
pub spec fn reach_of(carriers: [Carrier]) -> Int { carriers.sum(carrier => carrier.reach()) }

pub spec fn are_at_most(carriers: [Carrier], largest: Hertz) -> Bool {
  every carrier in carriers {
    carrier.bound == 0 or carrier.frequency + carrier.drift <= largest
  }
}

pub spec fn magnitude(n: Int) -> Int {
  if n < 0 { -n } else { n }
}

// A combination fits if its first coefficient is allowed, and the others fit what that leaves.
pub proof fn fits_by_first(carriers: [Carrier], tolerance: Int, target: Int, combination: [Int]) {
  require carriers.size > 0, combination.size > 0
  claim fits(carriers, tolerance, target, combination)
    == (magnitude(combination[0]) <= carriers[0].bound
      and fits(
        carriers[1..],
        tolerance + magnitude(combination[0]) * carriers[0].drift,
        target - combination[0] * carriers[0].frequency,
        combination[1..],
      ))
}

pub proof fn order_is_bounded(carriers: [Carrier], combination: [Int]) {
  require is_in_bounds(carriers, combination)
  claim order_of(combination) <= carriers.sum(carrier => carrier.bound)
  claim order_of(combination) <= reach_of(carriers)

  if carriers.size > 0 { order_is_bounded(carriers[1..], combination[1..]) }
}

pub proof fn frequency_is_bounded(carriers: [Carrier], largest: Hertz, combination: [Int]) {
  require are_at_most(carriers, largest)
  require is_in_bounds(carriers, combination)
  claim magnitude(frequency_of(carriers, combination)) + drift_of(carriers, combination)
    <= reach_of(carriers)
  claim magnitude(frequency_of(carriers, combination)) + drift_of(carriers, combination)
    <= order_of(combination) * largest

  if carriers.size > 0 and combination.size > 0 {
    frequency_is_bounded(carriers[1..], largest, combination[1..])
  }
}

// Choosing the first coefficient moves the target and widens the window by no more than it takes
// off the reach.
pub proof fn first_uses_reach(carriers: [Carrier], coefficient: Int) {
  require carriers.size > 0, magnitude(coefficient) <= carriers[0].bound
  claim 0 <= reach_of(carriers[1..])
  claim magnitude(coefficient * carriers[0].frequency)
      + magnitude(coefficient) * carriers[0].drift
      + reach_of(carriers[1..])
    <= reach_of(carriers)
}

// A spur has only one right answer, so nothing but its frequency and the mixer can affect it.
pub proof fn answer_is_unique(mixer: Mixer, spur: Hertz, a: List<Int>?, b: List<Int>?) {
  claim if mixer.is_answer(spur, a) and mixer.is_answer(spur, b) { a == b }

  if a is some(first) and b is some(second) { tie_has_one_winner(first, second) }
}

proof fn tie_has_one_winner(a: [Int], b: [Int]) {
  claim if a.size == b.size and wins_tie(a, b) and wins_tie(b, a) { a == b }

  if a.size > 0 and b.size > 0 { tie_has_one_winner(a[1..], b[1..]) }
}
