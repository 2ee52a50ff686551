// Why a tail never rules out a target that its carriers can fit.
part of tail

pub proof fn nothing_fits_further(
  tail: Tail,
  carriers: [Source],
  window: Window,
  target: Int,
  max_order: Bound,
) {
  require tail.describes(carriers, window),
    magnitude(target) > tail.furthest_target(window, max_order)
  claim nothing_fits(carriers, window, target, max_order)

  prove every combination: List<Int> {
    if fits(carriers, window, target, combination) { order_of(combination) > max_order }
  } by {
    if fits(carriers, window, target, combination) {
      mixing.frequency_is_bounded(carriers, tail.largest, combination)
    }
  }
}

pub proof fn may_fit_is_safe(
  tail: Tail,
  carriers: [Source],
  window: Window,
  target: Int,
  max_order: Bound,
) {
  require tail.describes(carriers, window), magnitude(target) + window <= 3 * max_hertz
  claim tail.may_fit(window, target, max_order) or nothing_fits(carriers, window, target, max_order)

  if magnitude(target) > tail.furthest_target(window, max_order) {
    nothing_fits_further(tail, carriers, window, target, max_order)
  }

  slack = window - tail.tolerance
  if tail.exact_lookup is some(exact) {
    lookup.may_fit_is_safe(exact, carriers, tail.tolerance, target, slack, max_order)
  }

  if tail.rough_lookup is some(rough) {
    lookup.may_fit_is_safe(rough, carriers, tail.tolerance, target, slack, max_order)
  }

  prove every combination: List<Int> {
    if fits(carriers, window, target, combination) and order_of(combination) <= max_order {
      tail.is_near(window, target, max_order)
    }
  } by {
    drift_is_limited(tail.most_drift, carriers, max_order, combination)
    widest = window + tail.most_drift.at(max_order)
    fit_is_near(tail.spacing, carriers, target, widest, combination)
  }
}
