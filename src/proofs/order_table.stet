// The terms in which the proofs about a table's steps are stated.
part of order_table

spec fn is_sorted(steps: [Step]) -> Bool {
  every j in 0..steps.size {
    every i in 0..j { steps[i].from < steps[j].from }
  }
}

// In sorted steps, exactly the first `count` start at or before the target.
spec fn is_split(steps: [Step], target: Int, count: Int) -> Bool {
  0 <= count <= steps.size
    and (count == 0 or steps[count - 1].from <= target)
    and (count == steps.size or target < steps[count].from)
}

spec fn final_order(steps: [Step]) -> Int {
  if steps.last() is some(step) { step.order } else { no_fit }
}

// The last step starts just past the last target that fits.
spec fn extent_of(steps: [Step]) -> Int {
  if steps.size == 0 { 0 } else { max(-steps[0].from, steps[steps.size - 1].from - 1) }
}

// Each merged step starts within the span of `steps` and of a copy that's moved by `shift`.
spec fn is_in_span(merged: [Step], steps: [Step], shift: Int) -> Bool {
  steps.size > 0 and every step in merged {
    steps[0].from + min(shift, 0) <= step.from <= steps[steps.size - 1].from + max(shift, 0)
  }
}

spec fn is_merge(merged: [Step], own: [Step], moved: [Step], shift: Int, extra: Int) -> Bool {
  every target: Target {
    order_at(merged, target.hertz)
      == min(order_at(own, target.hertz), order_at(moved, target.hertz - shift) + extra)
  }
}

spec fn is_before(from: Int, steps: [Step], next_own: Size, next_moved: Size, shift: Int) -> Bool {
  (next_own >= steps.size or from < steps[next_own].from)
    and (next_moved >= steps.size or from < steps[next_moved].from + shift)
}

// `steps` allows for adding any multiple of the carrier, up to the bound, to what `base` allows
// for.
spec fn spreads(steps: [Step], base: [Step], carrier: Int, bound: Int) -> Bool {
  every target: Target {
    every multiple in -bound..bound + 1 {
      order_at(steps, target.hertz)
        <= order_at(base, target.hertz - multiple * carrier) + magnitude(multiple)
    }
  }
}
