// Why a tail never rules out a target that its carriers can fit.
part of tail

pub proof fn nothing_fits_further(
  tail: Tail,
  carriers: [Carrier],
  window: Window,
  target: Int,
  order_left: Order,
) {
  require tail.describes(carriers, window),
    magnitude(target) > tail.furthest_target(window, order_left)
  claim nothing_fits(carriers, window, target, order_left)

  prove every combination: List<Int> {
    if fits(carriers, window, target, combination) { order_of(combination) > order_left }
  } by {
    if fits(carriers, window, target, combination) {
      mixing.frequency_is_bounded(carriers, tail.largest, combination)
    }
  }
}

pub proof fn may_fit_is_safe(
  tail: Tail,
  carriers: [Carrier],
  window: Window,
  target: Int,
  order_left: Order,
) {
  require tail.describes(carriers, window), magnitude(target) + window <= 3 * max_hertz
  claim tail.may_fit(window, target, order_left)
    or nothing_fits(carriers, window, target, order_left)

  if magnitude(target) > tail.furthest_target(window, order_left) {
    nothing_fits_further(tail, carriers, window, target, order_left)
  }

  slack = window - tail.tolerance
  if tail.exact_lookup is some(exact) {
    lookup.may_fit_is_safe(exact, carriers, tail.tolerance, target, slack, order_left)
  }

  if tail.rough_lookup is some(rough) {
    lookup.may_fit_is_safe(rough, carriers, tail.tolerance, target, slack, order_left)
  }

  prove every combination: List<Int> {
    if fits(carriers, window, target, combination) and order_of(combination) <= order_left {
      tail.is_near(window, target, order_left)
    }
  } by {
    drift_is_limited(tail.most_drift, carriers, order_left, combination)
    widest = window + tail.most_drift.at(order_left)
    fit_is_near(tail.spacing, carriers, target, widest, combination)
  }
}
