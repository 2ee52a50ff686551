// What the search knows about a tail, which is the carriers from some place in the list to its end.
//
// The tail of all the carriers tells it which order to start from. The tail after a carrier lets it
// skip any coefficient of that carrier which leaves the rest something that they can't make up.
import ./hertz { Hertz, max_hertz }
import ./lookup { Lookup }
import ./mixing { Carrier, Mixer, Order, Window, fits, magnitude, nothing_fits, order_of, reach_of }
import ./most_drift { MostDrift, drift_is_limited }
import ./spacing { fit_is_near, is_near_multiple, is_spacing_of, narrowed_spacing }
import ./table_choice { Room }

part proofs/tail

pub type Tail {
  tolerance: Hertz,
  reach: Hertz,    // the highest frequency that any combination may really have
  largest: Hertz,  // the highest that any carrier may really be, unless its bound is 0
  most_drift: MostDrift,
  spacing: Hertz,         // what every carrier is a multiple of
  exact_lookup: Lookup?,  // none if it's too large, or wouldn't pay for itself
  rough_lookup: Lookup?,  // none unless it saves work that the other one doesn't
}

// A tail serves for any window that's at least the tolerance.
pub spec fn Tail.describes(self, carriers: [Carrier], window: Int) -> Bool {
  @tolerance <= window
    and @reach == reach_of(carriers)
    and @most_drift.covers(carriers)
    and mixing.are_at_most(carriers, @largest)
    and is_spacing_of(@spacing, carriers)
    and (if @exact_lookup is some(exact) { exact.covers(carriers, @tolerance) })
    and if @rough_lookup is some(rough) { rough.covers(carriers, @tolerance) }
}

pub spec fn are_tails(tails: [Tail], carriers: [Carrier], window: Int) -> Bool {
  tails.size == carriers.size + 1
    and every at, tail in tails { tail.describes(carriers[at..], window) }
}

// Returns a tail for all the carriers, one for all but the first, and so on down to none of them.
pub fn tails_of(mixer: Mixer, spur_count: Size, room: Room) -> List<Tail> {
  claim are_tails(result, mixer.carriers, mixer.tolerance)
  claim never panics
  claim terminates

  exact_lookups = table_choice.exact_lookups_of(mixer, spur_count, room)
  rough_lookups = table_choice.rough_lookups_of(mixer, exact_lookups, spur_count, room)

  (count, tolerance) = (mixer.carriers.size, mixer.tolerance)
  var tails = List<Tail>(), reach: Hertz = 0, largest: Hertz = 0, spacing: Hertz = 0
  for size in 0..count + 1 {
    spec shorter = mixer.carriers[count - max(size - 1, 0)..]

    invariant tails.size == size and reach == reach_of(shorter)
    invariant mixing.are_at_most(shorter, largest) and is_spacing_of(spacing, shorter)

    // The tails are made shortest first, so each one's place in the list is its size.
    invariant every at, tail in tails { tail.describes(mixer.carriers[count - at..], tolerance) }

    carriers = mixer.carriers[count - size..]
    if carriers.first() is some(first) {
      reach += first.bound * (first.frequency + first.drift)
      spacing = narrowed_spacing(spacing, carriers)
      if first.bound > 0 { largest = max(largest, first.frequency + first.drift) }
    }

    most_drift = MostDrift(carriers)
    (exact_lookup, rough_lookup) = (exact_lookups[size], rough_lookups[size])
    tails.push(Tail { tolerance, reach, largest, most_drift, spacing, exact_lookup, rough_lookup })
  }

  tails.reverse()
  tails
}

// No combination up to order_left fits a target that's further than this from 0 Hz.
pub fn Tail.furthest_target(self, window: Window, order_left: Order) -> Int {
  window + min(@reach, order_left.checked_mul(@largest) else @reach)
}

// Returns false only if no combination up to order_left fits the target.
pub inline fn Tail.may_fit(self, window: Window, target: Int, order_left: Order) -> Bool {
  proved require @tolerance <= window and magnitude(target) + window <= 3 * max_hertz
  claim never panics except ["deep recursion"]
  claim terminates

  if target.abs() > @furthest_target(window, order_left) { return false }
  if @exact_lookup is none and not @is_near(window, target, order_left) { return false }

  slack = window - @tolerance
  if @rough_lookup is some(rough) and not rough.may_fit(target, slack, order_left) { return false }
  exact = @exact_lookup else return true
  exact.may_fit(target, slack, order_left)
}

// Returns the lowest order at which the target may fit, or none if it can't up to the highest.
pub fn Tail.lowest_order(self, window: Window, target: Int, highest: Order) -> Order? {
  proved require @tolerance <= window and magnitude(target) + window <= 3 * max_hertz
  claim match result {
    none => not @may_fit(window, target, highest)
    some(order) => order <= highest and (order == 0 or not @may_fit(window, target, order - 1))
  }

  claim never panics except ["deep recursion"]
  claim terminates

  // A lookup takes more reads at a higher order, so this works up from 0.
  var low: Order = 0, high: Order = 0
  while not @may_fit(window, target, high) {
    invariant low <= high <= highest and (low == 0 or not @may_fit(window, target, low - 1))
    decreases highest - high

    if high == highest { return none }
    (low, high) = (high + 1, min(2 * high + 1, highest))
  }

  while low < high {
    middle = (low + high) / 2
    if @may_fit(window, target, middle) { high = middle } else { low = middle + 1 }
  }

  low
}

// Whether the target is within the widest window of a multiple of the spacing.
fn Tail.is_near(self, window: Window, target: Int, order_left: Order) -> Bool {
  is_near_multiple(target, @spacing, window + @most_drift.at(order_left))
}
