// Why the pruned search may skip passes of the plain one.
part of search

// The plain loop finds nothing in a run of passes whose coefficients leave the rest too far to go.
proof fn passes_over(
  carriers: [Source],
  window: Window,
  target: Int,
  max_order: Bound,
  rest: Tail,
  from: Int,
  to: Int,
) {
  require carriers.size > 0

  spec most = min(carriers[0].bound, max_order)

  require magnitude(target) + window + reach_of(carriers) <= 3 * max_hertz
  require rest.describes(carriers[1..], window), 0 <= from <= to <= 2 * most + 1
  require exhaustive.first_fit.given(carriers, window, target, max_order).reaches(from)
  require from == to
    or most - to + 1
      > -least_to_reach(carriers[0], -(target + rest.furthest_target(window, max_order)))
    or most - from < least_to_reach(carriers[0], target - rest.furthest_target(window, max_order))

  claim exhaustive.first_fit.given(carriers, window, target, max_order).reaches(to)

  decreases to - from

  if from < to {
    coefficient = most - from
    left = target - coefficient * carriers[0].frequency
    wider = window + magnitude(coefficient) * carriers[0].drift
    mixing.first_uses_reach(carriers, coefficient)
    tail.nothing_fits_further(rest, carriers[1..], wider, left, max_order)
    passes_over(carriers, window, target, max_order, rest, from + 1, to)
  }
}
