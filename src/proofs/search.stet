// Why the pruned search may skip passes of the plain one.
part of search

// The plain loop finds nothing in a run of passes whose coefficients leave the rest too far to go.
proof fn passes_over(
  carriers: [PositiveHertz],
  limits: Limits,
  target: Int,
  max_order: Bound,
  rest: Tail,
  from: Int,
  to: Int,
) {
  spec most = min(limits.max_coefficient, max_order)

  require carriers.size > 0, magnitude(target) + reach_of(carriers, limits) <= 2 * max_hertz
  require rest.describes(carriers[1..], limits), 0 <= from <= to <= 2 * most + 1
  require exhaustive.first_fit.given(carriers, limits, target, max_order).reaches(from)
  require from == to
    or target - (most - to + 1) * carriers[0] < -rest.furthest_target(max_order)
    or target - (most - from) * carriers[0] > rest.furthest_target(max_order)

  claim exhaustive.first_fit.given(carriers, limits, target, max_order).reaches(to)

  decreases to - from

  if from < to {
    coefficient = most - from
    left = target - coefficient * carriers[0]
    mixing.first_uses_reach(carriers, limits, coefficient)
    tail.nothing_fits_further(rest, carriers[1..], limits, left, max_order)
    passes_over(carriers, limits, target, max_order, rest, from + 1, to)
  }
}
