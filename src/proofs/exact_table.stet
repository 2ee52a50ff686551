// The terms in which the proofs about a table's steps are stated.
part of exact_table

spec fn is_sorted(steps: [Step]) -> Bool {
  every j in 0..steps.size {
    every i in 0..j { steps[i].from < steps[j].from }
  }
}

// In sorted steps, exactly the first `count` start at or before the target.
spec fn is_split(steps: [Step], target: Int, count: Int) -> Bool {
  0 <= count <= steps.size
    and (count == 0 or steps[count - 1].from <= target)
    and (count == steps.size or target < steps[count].from)
}

spec fn final_order(steps: [Step]) -> Int {
  if steps.last() is some(step) { step.order } else { no_fit }
}

// The last step starts just past the last target that fits.
spec fn extent_of(steps: [Step]) -> Int {
  if steps.size == 0 { 0 } else { max(-steps[0].from, steps[steps.size - 1].from - 1) }
}

// Each merged step starts within the span of `own`, and of `moved` once it's moved by `shift`.
spec fn is_in_span(merged: [Step], own: [Step], moved: [Step], shift: Int) -> Bool {
  own.size > 0 and moved.size > 0 and every step in merged {
    min(own[0].from, moved[0].from + shift) <= step.from
      and step.from <= max(own[own.size - 1].from, moved[moved.size - 1].from + shift)
  }
}

spec fn is_merge(merged: [Step], own: [Step], moved: [Step], shift: Int, extra: Int) -> Bool {
  every target: Target {
    order_at(merged, target.hertz)
      == min(order_at(own, target.hertz), order_at(moved, target.hertz - shift) + extra)
  }
}

spec fn is_before(
  from: Int,
  own: [Step],
  next_own: Size,
  moved: [Step],
  next_moved: Size,
  shift: Int,
) -> Bool {
  (next_own >= own.size or from < own[next_own].from)
    and (next_moved >= moved.size or from < moved[next_moved].from + shift)
}

spec fn is_widening(wide: [Step], steps: [Step], margin: Int) -> Bool {
  every target: Target {
    every near: Target {
      if magnitude(target.hertz - near.hertz) <= margin {
        order_at(wide, target.hertz) <= order_at(steps, near.hertz)
      }
    }
  }
}

// No step that starts after this target is lower than the one before it.
spec fn only_rises_after(steps: [Step], target: Int) -> Bool {
  last = steps.last() else return true
  earlier = steps[..steps.size - 1]
  last.from <= target or (final_order(earlier) <= last.order and only_rises_after(earlier, target))
}

// `steps` allows for adding the frequency up to `bound` times, give or take the drift each time, to
// what `base` allows for.
spec fn spreads(steps: [Step], base: [Step], frequency: Int, drift: Int, bound: Int) -> Bool {
  every target: Target {
    every start: Target {
      every multiple in 0..bound + 1 {
        if magnitude(target.hertz - start.hertz - multiple * frequency) <= multiple * drift {
          order_at(steps, target.hertz) <= order_at(base, start.hertz) + multiple
        }
      }
    }
  }
}

// Of the targets within the slack of this one, the nearest to the goal.
spec fn nearest(target: Int, slack: Int, goal: Int) -> Target {
  Target { hertz: max(target - slack, min(goal, target + slack)) }
}

proof fn is_lowest_between(steps: [Step], low: Int, high: Int, target: Int) {
  require low <= target <= high
  claim order_between(steps, low, high) <= order_at(steps, target)
}

proof fn is_highest_last(steps: [Step], from: Int) {
  require only_rises_after(steps, from)
  claim every target: Target {
    if target.hertz >= from { order_at(steps, target.hertz) <= final_order(steps) }
  }
}

proof fn rises_after_later(steps: [Step], sooner: Int, later: Int) {
  require only_rises_after(steps, sooner), sooner <= later
  claim only_rises_after(steps, later)
}

// `after` allows for all that `before` does, and for one more stride.
spec fn adds_stride(after: [Step], before: [Step], shift: Int, margin: Int, stride: Int) -> Bool {
  every target: Target {
    order_at(after, target.hertz) <= order_at(before, target.hertz) and every near: Target {
      if magnitude(target.hertz - shift - near.hertz) <= margin {
        order_at(after, target.hertz) <= order_at(before, near.hertz) + stride
      }
    }
  }
}

proof fn stride_spreads(
  after: [Step],
  before: [Step],
  base: [Step],
  frequency: Int,
  drift: Hertz,
  covered: Int,
  stride: Int,
) {
  require spreads(before, base, frequency, drift, covered), 1 <= stride <= covered + 1
  require adds_stride(after, before, stride * frequency, stride * drift, stride)
  claim spreads(after, base, frequency, drift, covered + stride)

  prove every target: Target {
    every start: Target {
      every multiple in covered + 1..covered + stride + 1 {
        if magnitude(target.hertz - start.hertz - multiple * frequency) <= multiple * drift {
          order_at(after, target.hertz) <= order_at(base, start.hertz) + multiple
        }
      }
    }
  } by {
    rest = multiple - stride
    near =
      nearest(target.hertz - stride * frequency, stride * drift, start.hertz + rest * frequency)
    prove magnitude(near.hertz - start.hertz - rest * frequency) <= rest * drift
  }
}

proof fn extension_has(
  longer: ExactTable,
  shorter: ExactTable,
  carriers: [Carrier],
  tolerance: Hertz,
  target: Target,
  combination: List<Int>,
) {
  require carriers.size > 0,
    shorter.covers(carriers[1..], tolerance),
    longer.extends(shorter, carriers[0])
  require fits(carriers, tolerance, target.hertz, combination), combination.size <= Size.max_items()
  claim order_at(longer.steps, target.hertz) <= order_of(combination)

  multiple = magnitude(combination[0])
  frequency = if combination[0] < 0 { -carriers[0].frequency } else { carriers[0].frequency }
  rest = combination[1..]
  start = nearest(
    target.hertz - multiple * frequency,
    multiple * carriers[0].drift,
    frequency_of(carriers[1..], rest),
  )
  prove order_at(shorter.steps, start.hertz) <= order_of(rest)
  spreads_to(
    longer.steps,
    shorter.steps,
    frequency,
    carriers[0].drift,
    carriers[0].bound,
    target,
    start,
    multiple,
  )
}

proof fn spreads_to(
  steps: [Step],
  base: [Step],
  frequency: Int,
  drift: Int,
  bound: Int,
  target: Target,
  start: Target,
  multiple: Int,
) {
  require spreads(steps, base, frequency, drift, bound), 0 <= multiple <= bound
  require magnitude(target.hertz - start.hertz - multiple * frequency) <= multiple * drift
  claim order_at(steps, target.hertz) <= order_at(base, start.hertz) + multiple
}
