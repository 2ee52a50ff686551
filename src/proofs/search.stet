// Why the pruned search may skip passes of the plain one.
part of search

// The plain loop finds nothing in a run of passes whose coefficients leave the rest too far to go.
proof fn passes_over(
  carriers: [Carrier],
  window: Window,
  target: Int,
  order_left: Order,
  rest: Tail,
  from: Int,
  to: Int,
) {
  require carriers.size > 0

  spec most = min(carriers[0].bound, order_left)

  require magnitude(target) + window + reach_of(carriers) <= 3 * max_hertz
  require rest.describes(carriers[1..], window), 0 <= from <= to <= 2 * most + 1
  require exhaustive.first_fit.given(carriers, window, target, order_left).reaches(from)
  require from == to
    or most - to + 1
      > -least_to_reach(carriers[0], -(target + rest.furthest_target(window, order_left)))
    or most - from < least_to_reach(carriers[0], target - rest.furthest_target(window, order_left))

  claim exhaustive.first_fit.given(carriers, window, target, order_left).reaches(to)

  decreases to - from

  if from < to {
    coefficient = most - from
    left = target - coefficient * carriers[0].frequency
    wider = window + magnitude(coefficient) * carriers[0].drift
    furthest = rest.furthest_target(window, order_left)
    mixing.first_uses_reach(carriers, coefficient)
    falls_short(carriers[0], target - furthest, coefficient)
    falls_short(carriers[0], -(target + furthest), -coefficient)
    tail.nothing_fits_further(rest, carriers[1..], wider, left, order_left)
    passes_over(carriers, window, target, order_left, rest, from + 1, to)
  }
}

proof fn falls_short(carrier: Carrier, target: Int, coefficient: Int) {
  require magnitude(target) <= 6 * max_hertz
  claim if coefficient < least_to_reach(carrier, target) {
    coefficient * carrier.frequency + magnitude(coefficient) * carrier.drift < target
  }
}

// The plain search finds nothing at an order that's below one that the tables rule out.
proof fn passes_over_orders(mixer: Mixer, spur: Hertz, all: Tail, to: Int) {
  require all.describes(mixer.carriers, mixer.tolerance), 0 <= to <= mixer.highest_order() + 1
  require to == 0 or not all.may_fit(mixer.tolerance, spur, to - 1)
  claim exhaustive.explain.given(mixer, spur).reaches(to)

  if to > 0 {
    tail.may_fit_is_safe(all, mixer.carriers, mixer.tolerance, spur, to - 1)
  }

  prove every order in 0..to + 1 { exhaustive.explain.given(mixer, spur).reaches(order) }
}
