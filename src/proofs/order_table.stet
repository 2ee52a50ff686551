// The terms in which the proofs about a table's steps are stated.
part of order_table

spec fn is_sorted(steps: [Step]) -> Bool {
  every j in 0..steps.size {
    every i in 0..j { steps[i].from < steps[j].from }
  }
}

// In sorted steps, exactly the first `count` start at or before the target.
spec fn is_split(steps: [Step], target: Int, count: Int) -> Bool {
  0 <= count <= steps.size
    and (count == 0 or steps[count - 1].from <= target)
    and (count == steps.size or target < steps[count].from)
}

spec fn final_order(steps: [Step]) -> Int {
  if steps.last() is some(step) { step.order } else { no_fit }
}

// The last step starts just past the last target that fits.
spec fn extent_of(steps: [Step]) -> Int {
  if steps.size == 0 { 0 } else { max(-steps[0].from, steps[steps.size - 1].from - 1) }
}

// Each merged step starts within the span of `own`, and of `moved` once it's moved by `shift`.
spec fn is_in_span(merged: [Step], own: [Step], moved: [Step], shift: Int) -> Bool {
  own.size > 0 and moved.size > 0 and every step in merged {
    min(own[0].from, moved[0].from + shift) <= step.from
      and step.from <= max(own[own.size - 1].from, moved[moved.size - 1].from + shift)
  }
}

spec fn is_merge(merged: [Step], own: [Step], moved: [Step], shift: Int, extra: Int) -> Bool {
  every target: Target {
    order_at(merged, target.hertz)
      == min(order_at(own, target.hertz), order_at(moved, target.hertz - shift) + extra)
  }
}

spec fn is_before(
  from: Int,
  own: [Step],
  next_own: Size,
  moved: [Step],
  next_moved: Size,
  shift: Int,
) -> Bool {
  (next_own >= own.size or from < own[next_own].from)
    and (next_moved >= moved.size or from < moved[next_moved].from + shift)
}

spec fn is_widening(wide: [Step], steps: [Step], margin: Int) -> Bool {
  every target: Target {
    every near: Target {
      if magnitude(target.hertz - near.hertz) <= margin {
        order_at(wide, target.hertz) <= order_at(steps, near.hertz)
      }
    }
  }
}

// No step that starts after this target is lower than the one before it.
spec fn only_rises_after(steps: [Step], target: Int) -> Bool {
  last = steps.last() else return true
  earlier = steps[..steps.size - 1]
  last.from <= target or (final_order(earlier) <= last.order and only_rises_after(earlier, target))
}

// `steps` allows for adding the frequency up to `bound` times, give or take the drift each time, to
// what `base` allows for.
spec fn spreads(steps: [Step], base: [Step], frequency: Int, drift: Int, bound: Int) -> Bool {
  every target: Target {
    every start: Target {
      every multiple in 0..bound + 1 {
        if magnitude(target.hertz - start.hertz - multiple * frequency) <= multiple * drift {
          order_at(steps, target.hertz) <= order_at(base, start.hertz) + multiple
        }
      }
    }
  }
}
