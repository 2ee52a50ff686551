// The pruned search. It gives the answers that src/exhaustive.stet does, and skips what can't fit.
import ./exhaustive
import ./hertz { Hertz, max_hertz }
import ./mixing { Carrier, Mixer, Order, Window, magnitude, reach_of }
import ./tail { Tail, are_tails }

part proofs/search

// Where the plain search tries each order in turn, this starts from the lowest that the tables
// allow, takes growing strides until something fits, and then bisects the last stride. A search
// costs much more at a higher order, so the strides start short.
pub fn explain(mixer: Mixer, spur: Hertz, tails: [Tail]) -> List<Int>? {
  proved require are_tails(tails, mixer.carriers, mixer.tolerance)
  claim same as exhaustive.explain except ["deep recursion"]
  claim never panics except ["deep recursion"]
  claim terminates

  highest = mixer.highest_order()
  lowest = tails[0].lowest_order(mixer.tolerance, spur, highest)
  proof passes_over_orders(mixer, spur, tails[0], lowest else highest + 1)

  // Nothing fits below the order `low`, and `best` is the first fit up to the order `high`.
  var low: Order = try lowest, high: Order = low
  var best = first_fit(mixer.carriers, mixer.tolerance, spur, high, tails)
  while best is none {
    // The plain run gets as far as the order `low` without finding anything.
    invariant low <= high <= highest and exhaustive.explain.reaches(low)
    invariant best == exhaustive.first_fit(mixer.carriers, mixer.tolerance, spur, high)
    decreases highest - high

    prove every order in low..high + 2 { exhaustive.explain.reaches(order) }
    if high == highest { return none }
    low = high + 1
    high = min(low + high / 4, highest)
    best = first_fit(mixer.carriers, mixer.tolerance, spur, high, tails)
  }

  while low < high {
    invariant low <= high <= highest and exhaustive.explain.reaches(low)
    invariant best == exhaustive.first_fit(mixer.carriers, mixer.tolerance, spur, high)

    middle = (low + high) / 2
    found = first_fit(mixer.carriers, mixer.tolerance, spur, middle, tails)
    prove if found is none {
      every order in low..middle + 2 { exhaustive.explain.reaches(order) }
    }

    if found is none { low = middle + 1 } else { (best, high) = (found, middle) }
  }

  best
}

fn first_fit(
  carriers: [Carrier],
  window: Window,
  target: Int,
  order_left: Order,
  tails: [Tail],
) -> List<Int>? {
  proved require magnitude(target) + window + reach_of(carriers) <= 3 * max_hertz
  proved require are_tails(tails, carriers, window)
  claim same as exhaustive.first_fit except ["deep recursion"]

  if carriers.is_empty() {
    return if target.abs() <= window { List<Int>() } else { none }
  }

  // Only the coefficients from low to high leave a target that the other carriers can reach.
  most = min(carriers[0].bound, order_left)
  furthest = tails[1].furthest_target(window, order_left)
  low = max(-most, least_to_reach(carriers[0], target - furthest))
  high = min(most, -least_to_reach(carriers[0], -(target + furthest)))

  // The plain loop's pass p tries the coefficient most - p. It gets past those above the range.
  spec skipped = min(most - high, 2 * most + 1)
  proof passes_over(carriers, window, target, order_left, tails[1], 0, skipped)

  for coefficient in reverse low..high + 1 {
    invariant exhaustive.first_fit.reaches(skipped + high + 1 - coefficient)

    proof mixing.first_uses_reach(carriers, coefficient)
    left = target - coefficient * carriers[0].frequency
    wider = window + coefficient.abs() * carriers[0].drift
    lower = order_left - coefficient.abs()
    proof tail.may_fit_is_safe(tails[1], carriers[1..], wider, left, lower)
    if not tails[1].may_fit(wider, left, lower) { continue }
    if first_fit(carriers[1..], wider, left, lower, tails[1..]) is some(rest) {
      return [coefficient] + rest
    }
  }

  // It gets past those below the range too, and so finds nothing either.
  spec tried = max(high + 1 - low, 0)
  proof passes_over(carriers, window, target, order_left, tails[1], skipped + tried, 2 * most + 1)
  none
}

// The least coefficient for which the carrier may really be at or above the target.
fn least_to_reach(carrier: Carrier, target: Int) -> Int {
  drift = if target > 0 { carrier.drift } else { -carrier.drift }
  target.ceil_div(carrier.frequency + drift)
}
