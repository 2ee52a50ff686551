// The pruned search. It gives the answers that src/exhaustive.stet does, and skips what can't fit.
import ./exhaustive
import ./hertz { Hertz, PositiveHertz }
import ./mixing { Bound, Limits, Mixer }
import ./tail { Tail }

// Where the plain search tries each order in turn, this takes growing strides until something
// fits, and then bisects the last stride. A search costs much more at a higher order, so the
// strides start short.
pub fn explain(mixer: Mixer, spur: Hertz, tails: [Tail]) -> List<Int>? {
  highest = mixer.highest_order()

  // Nothing fits below the order `low`, and `best` is the first fit up to the order `high`.
  var low: Bound = 0, high: Bound = 0
  var best = first_fit(mixer.carriers, mixer.limits, spur, high, tails)
  while best is none {
    if high == highest { return none }
    low = high + 1
    high = min(low + high / 4, highest)
    best = first_fit(mixer.carriers, mixer.limits, spur, high, tails)
  }

  while low < high {
    middle = (low + high) / 2
    found = first_fit(mixer.carriers, mixer.limits, spur, middle, tails)
    if found is none { low = middle + 1 } else { (best, high) = (found, middle) }
  }

  best
}

fn first_fit(
  carriers: [PositiveHertz],
  limits: Limits,
  target: Int,
  max_order: Bound,
  tails: [Tail],
) -> List<Int>? {
  if carriers.is_empty() {
    return if target.abs() <= limits.tolerance { List<Int>() } else { none }
  }

  // Only the coefficients from low to high leave a target that the other carriers can reach.
  most = min(limits.max_coefficient, max_order)
  furthest = tails[0].furthest_target(max_order)
  low = max(-most, (target - furthest).ceil_div(carriers[0]))
  high = min(most, (target + furthest).floor_div(carriers[0]))

  for coefficient in reverse low..high + 1 {
    left = target - coefficient * carriers[0]
    order_left = max_order - coefficient.abs()
    if not tails[0].may_fit(left, order_left) { continue }
    if first_fit(carriers[1..], limits, left, order_left, tails[1..]) is some(rest) {
      return [coefficient] + rest
    }
  }

  none
}
