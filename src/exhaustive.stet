// The plain search, which tries every combination, lowest order first.
import ./hertz { Hertz, max_hertz }
import ./mixing {
  Bound, Carrier, Mixer, Order, Window, fits, magnitude, order_of, reach_of, wins_tie,
}

pub fn explain(mixer: Mixer, spur: Hertz) -> List<Int>? {
  claim mixer.is_answer(spur, result)
  claim terminates
  claim never panics except ["deep recursion"]

  for order in 0..mixer.highest_order() + 1 {
    invariant every other: List<Int> {
      if fits(mixer.carriers, mixer.tolerance, spur, other) { order_of(other) >= order }
    }

    if first_fit(mixer.carriers, mixer.tolerance, spur, order) is some(found) { return found }
  }

  prove every other: List<Int> { not mixer.explains(spur, other) }

  none
}

// Returns the first combination in the fixed order that fits, of those up to order_left.
pub fn first_fit(
  carriers: [Carrier],
  window: Window,
  target: Int,
  order_left: Order,
) -> List<Int>? {
  proved require magnitude(target) + window + reach_of(carriers) <= 3 * max_hertz
  claim if result is some(found) {
    fits(carriers, window, target, found) and order_of(found) <= order_left
  }

  claim every other: List<Int> {
    if fits(carriers, window, target, other) and order_of(other) <= order_left {
      result is some(found) and wins_tie(found, other)
    }
  }

  claim terminates
  claim never panics except ["deep recursion"]

  if carriers.is_empty() {
    return if target.abs() <= window { List<Int>() } else { none }
  }

  most = min(carriers[0].bound, order_left)
  for coefficient in reverse -most..most + 1 {
    invariant every other: List<Int> {
      if fits(carriers, window, target, other) and order_of(other) <= order_left {
        other[0] < coefficient
      }
    }

    left = target - coefficient * carriers[0].frequency
    wider = window + coefficient.abs() * carriers[0].drift
    rest = first_fit(carriers[1..], wider, left, order_left - coefficient.abs())
    prove every other: List<Int> {
      if fits(carriers, window, target, other)
          and order_of(other) <= order_left
          and other[0] == coefficient {
        rest is some(found) and wins_tie(found, other[1..])
      }
    } by {
      mixing.fits_by_first(carriers, window, target, other)
    }

    if rest is some(found) { return [coefficient] + found }
  }

  none
}
