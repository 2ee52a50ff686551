// Why a lookup reads the right step, and why merging shifted copies adds a carrier.
part of order_table

spec fn is_sorted(steps: [Step]) -> Bool {
  every j in 0..steps.size {
    every i in 0..j { steps[i].from < steps[j].from }
  }
}

// In sorted steps, exactly the first `count` start at or before the target.
spec fn is_split(steps: [Step], target: Int, count: Int) -> Bool {
  0 <= count <= steps.size
    and (count == 0 or steps[count - 1].from <= target)
    and (count == steps.size or target < steps[count].from)
}

spec fn final_order(steps: [Step]) -> Int {
  if steps.last() is some(step) { step.order } else { no_fit }
}

proof fn order_at_split(steps: [Step], target: Int, count: Int) {
  require is_sorted(steps), is_split(steps, target, count)
  claim order_at(steps, target) == final_order(steps[..count])

  if count < steps.size { order_at_split(steps[..steps.size - 1], target, count) }
}

spec fn is_merge(merged: [Step], own: [Step], moved: [Step], shift: Int, extra: Int) -> Bool {
  every target: Target {
    order_at(merged, target.hertz)
      == min(order_at(own, target.hertz), order_at(moved, target.hertz - shift) + extra)
  }
}

spec fn is_before(from: Int, steps: [Step], next_own: Size, next_moved: Size, shift: Int) -> Bool {
  (next_own >= steps.size or from < steps[next_own].from)
    and (next_moved >= steps.size or from < steps[next_moved].from + shift)
}

// The list has at most gained a step at `from`, and none of its steps starts later.
spec fn grows_at(before: [Step], after: [Step], from: Int) -> Bool {
  last = after.last() else return before.size == 0
  (after == before and last.from <= from)
    or (after[..after.size - 1] == before and last.from == from)
}

proof fn order_after_growing(before: [Step], after: [Step], from: Int, target: Int) {
  require grows_at(before, after, from)
  claim order_at(after, target)
    == if target < from { order_at(before, target) } else { final_order(after) }
}

proof fn merge_advances(
  merged: [Step],
  own: [Step],
  moved: [Step],
  new_merged: [Step],
  new_own: [Step],
  new_moved: [Step],
  shift: Int,
  extra: Int,
  from: Int,
) {
  require is_merge(merged, own, moved, shift, extra)
  require grows_at(merged, new_merged, from)
  require grows_at(own, new_own, from)
  require grows_at(moved, new_moved, from - shift)
  require final_order(new_merged) == min(final_order(new_own), final_order(new_moved) + extra)
  claim is_merge(new_merged, new_own, new_moved, shift, extra)

  prove every target: Target {
    order_at(new_merged, target.hertz)
      == min(order_at(new_own, target.hertz), order_at(new_moved, target.hertz - shift) + extra)
  } by {
    order_after_growing(merged, new_merged, from, target.hertz)
    order_after_growing(own, new_own, from, target.hertz)
    order_after_growing(moved, new_moved, from - shift, target.hertz - shift)
  }
}

// `steps` allows for adding any multiple of the carrier, up to the bound, to what `base` allows
// for.
spec fn spreads(steps: [Step], base: [Step], carrier: Int, bound: Int) -> Bool {
  every target: Target {
    every multiple in -bound..bound + 1 {
      order_at(steps, target.hertz)
        <= order_at(base, target.hertz - multiple * carrier) + magnitude(multiple)
    }
  }
}

// A multiple that's newly in range is a stride more than one that was, on the same side of zero.
proof fn stride_spreads(
  base: [Step],
  before: [Step],
  raised: [Step],
  after: [Step],
  carrier: Int,
  covered: Int,
  stride: Int,
) {
  require 1 <= stride <= covered + 1, spreads(before, base, carrier, covered)
  require is_merge(raised, before, before, stride * carrier, stride)
  require is_merge(after, raised, raised, -stride * carrier, stride)
  claim spreads(after, base, carrier, covered + stride)

  prove every target: Target {
    every multiple in -(covered + stride)..covered + stride + 1 {
      order_at(after, target.hertz)
        <= order_at(base, target.hertz - multiple * carrier) + magnitude(multiple)
    }
  } by {
    moved = if multiple > covered { stride } else if multiple < -covered { -stride } else { 0 }
    left = Target { hertz: target.hertz - moved * carrier }
    prove order_at(after, target.hertz) <= order_at(before, left.hertz) + magnitude(moved)
    prove order_at(before, left.hertz)
      <= order_at(base, left.hertz - (multiple - moved) * carrier) + magnitude(multiple - moved)
  }
}
