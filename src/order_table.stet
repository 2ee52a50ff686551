// A table of the lowest order at which some carriers fit each target.
//
// That's a step function of the target, so it's kept as a sorted list of the places where it
// changes. Combinations that land on or near one another share their steps. So the table stays
// small where a search is slowest, as when every carrier is a multiple of one reference.
import ./hertz { Hertz, max_hertz }
import ./mixing { Bound, Source, fits, magnitude, nothing_fits, order_of }

part proofs/order_table

// The order of a target that nothing fits. It's above every real one.
const no_fit = max_hertz + 1

type Order = Int where 0 <= it <= no_fit

// The order holds from this target up to the next step. Before the first step, nothing fits.
data Step { from: Int, order: Order }

// A binary search of a whole table mostly waits for memory. So the targets are cut into buckets of
// equal width, and `edges` has the number of steps that start at or before each bucket's edge.
pub type OrderTable { steps: List<Step>, origin: Origin, bucket_width: Width, edges: List<Size> }
  claim @steps.size > 0 and is_sorted(@steps) and @origin == @steps[0].from
  claim every edge, count in @edges { is_split(@steps, @origin + edge * @bucket_width, count) }
  claim @edges.size > 0 and @edges[@edges.size - 1] == @steps.size
  // The combination with no carriers always fits 0 Hz, so a merge never leaves a table empty.
  claim order_at(@steps, 0) == 0

type Origin = Int where -2 * max_hertz <= it <= 0
type Width = Int where it >= 1

const steps_per_bucket = 4

// The table never asks for a higher order than some combination of these carriers has. That's all
// that the search needs, in order to skip a target safely.
pub spec fn OrderTable.covers(self, carriers: [Source], tolerance: Hertz) -> Bool {
  every target: Target {
    nothing_fits(carriers, tolerance, target.hertz, order_at(@steps, target.hertz) - 1)
  }
}

// The table's lowest entry within `slack` of a target, for proofs in other modules.
pub spec fn OrderTable.order_for(self, target: Int, slack: Int) -> Int {
  order_between(@steps, target - slack, target + slack)
}

// How far from 0 Hz the table's targets go. It's what keeps the sums on its steps within 64 bits.
pub spec fn OrderTable.extent(self) -> Int { extent_of(@steps) }

// Any target at all, even one that 64 bits can't hold.
spec data Target { hertz: Int }

spec fn order_at(steps: [Step], target: Int) -> Int {
  claim 0 <= result <= no_fit

  last = steps.last() else return no_fit
  if last.from <= target { last.order } else { order_at(steps[..steps.size - 1], target) }
}

// The lowest order of the targets from low to high.
spec fn order_between(steps: [Step], low: Int, high: Int) -> Int {
  claim 0 <= result <= no_fit

  last = steps.last() else return no_fit
  if last.from <= low { return last.order }

  earlier = order_between(steps[..steps.size - 1], low, high)
  if last.from <= high { min(last.order, earlier) } else { earlier }
}

// The table for no carriers, whose only combination lands on 0 Hz.
pub fn OrderTable.new(tolerance: Hertz) -> OrderTable {
  claim result.covers([], tolerance) and result.extent() == tolerance
  claim never panics

  indexed([Step { from: -tolerance, order: 0 }, Step { from: tolerance + 1, order: no_fit }])
}

fn indexed(take steps: List<Step>) -> OrderTable {
  proved require is_sorted(steps) and order_at(steps, 0) == 0
  proved require extent_of(steps) <= 2 * max_hertz
  claim result.steps == old steps
  claim never panics

  origin = steps[0].from
  buckets = steps.size.ceil_div(steps_per_bucket)
  bucket_width = (steps[steps.size - 1].from - origin) / buckets + 1
  edges = List.filled_by(buckets + 1, edge => steps_up_to(steps, origin + edge * bucket_width))
  OrderTable { steps, origin, bucket_width, edges }
}

fn steps_up_to(steps: [Step], target: Int) -> Size {
  claim is_split(steps, target, result)

  steps.partition_point(step => step.from <= target)
}

pub fn OrderTable.size(self) -> Size { @steps.size }

// The lowest order of any target that's within `slack` of this one.
pub fn OrderTable.lowest_order(self, target: Int, slack: Int) -> Int {
  proved require slack >= 0 and magnitude(target) + slack <= 4 * max_hertz
  claim result == @order_for(target, slack)
  claim never panics

  (low, high) = (target - slack, target + slack)
  var lowest = no_fit
  for at, step in reverse @steps[..@count_up_to(high)] {
    invariant order_between(@steps, low, high)
      == min(lowest, order_between(@steps[..at], low, high))

    lowest = min(lowest, step.order)
    if step.from <= low { break }
  }

  lowest
}

fn OrderTable.count_up_to(self, target: Int) -> Size {
  proved require magnitude(target) <= 4 * max_hertz
  claim is_split(@steps, target, result)
  claim never panics

  if target < @origin { return 0 }

  bucket = (target - @origin) / @bucket_width
  if bucket >= @edges.size - 1 { return @steps.size }
  @edges[bucket] + steps_up_to(@steps[@edges[bucket]..@edges[bucket + 1]], target)
}

// Returns the table with one more carrier, or none if that would take more than max_size steps.
//
// Each round lets the new coefficient move by a stride either way. The strides are 1, 2, 4 and so
// on, and add up to the bound, so a large bound takes few rounds.
pub fn OrderTable.with_carrier(self, carrier: Source, max_size: Size) -> OrderTable? {
  proved require @extent() + carrier.bound * carrier.frequency <= 2 * max_hertz
  proved require carrier.bound * carrier.frequency <= max_hertz
  claim if result is some(made) { made.size() <= max_size }
  claim if result is some(made) {
    made.extent() <= @extent() + carrier.bound * carrier.frequency
  }

  claim if result is some(made) { made.extends(self, carrier) }
  claim never panics

  if @steps.size > max_size { return none }

  var steps = copy @steps, covered: Bound = 0
  while covered < carrier.bound {
    invariant spreads(steps, @steps, carrier.frequency, covered)
    invariant order_at(steps, 0) == 0
      and extent_of(steps) <= @extent() + covered * carrier.frequency

    stride = min(covered + 1, carrier.bound - covered)
    raised = try merge_shifted(steps, stride * carrier.frequency, stride, max_size)
    steps = try merge_shifted(raised, -stride * carrier.frequency, stride, max_size)
    covered += stride
  }

  indexed(steps)
}

// At each target, takes the lower of the table and a copy of it that's moved by `shift` and costs
// `extra` more orders. Returns none if that has more than max_size steps.
fn merge_shifted(steps: [Step], shift: Int, extra: Bound, max_size: Size) -> List<Step>? {
  proved require is_sorted(steps) and steps.size > 0
  proved require extent_of(steps) <= 2 * max_hertz and magnitude(shift) <= max_hertz
  claim if result is some(made) {
    made.size <= max_size and is_sorted(made) and is_merge(made, steps, steps, shift, extra)
  }

  claim if result is some(made) { is_in_span(made, steps, shift) }
  claim never panics

  var merged = List<Step>(), last_order = no_fit
  var next_own: Size = 0, next_moved: Size = 0, own_order = no_fit, moved_order = no_fit
  merged.reserve(min(2 * steps.size, max_size))

  while next_own < steps.size or next_moved < steps.size {
    invariant own_order == final_order(steps[..next_own])
    invariant moved_order == final_order(steps[..next_moved])
    invariant last_order == final_order(merged)
    invariant is_merge(merged, steps[..next_own], steps[..next_moved], shift, extra)

    // A merge widens a table by no more than the shift, which is why its steps can't overflow.
    invariant is_in_span(merged, steps, shift)

    // Each step that's been written or read starts before each that's still to be read.
    invariant if merged.last() is some(step) {
      is_before(step.from, steps, next_own, next_moved, shift)
    }

    invariant if next_own > 0 {
      is_before(steps[next_own - 1].from, steps, next_own, next_moved, shift)
    }

    invariant if next_moved > 0 {
      is_before(steps[next_moved - 1].from + shift, steps, next_own, next_moved, shift)
    }

    own_from = if next_own < steps.size { steps[next_own].from } else { Int.max_value() }
    moved_from = if next_moved < steps.size {
      steps[next_moved].from + shift
    } else {
      Int.max_value()
    }

    from = min(own_from, moved_from)

    if next_own < steps.size and own_from == from {
      own_order = steps[next_own].order
      next_own += 1
    }

    if next_moved < steps.size and moved_from == from {
      moved_order = steps[next_moved].order
      next_moved += 1
    }

    order = min(own_order, moved_order + extra)
    if order != last_order {
      if merged.size == max_size { return none }
      merged.push(Step { from, order })
      last_order = order
    }
  }

  merged
}

// Each entry allows for every multiple of one more carrier, at that multiple's cost.
pub spec fn OrderTable.extends(self, shorter: OrderTable, carrier: Source) -> Bool {
  spreads(@steps, shorter.steps, carrier.frequency, carrier.bound)
}

pub proof fn extension_covers(
  longer: OrderTable,
  shorter: OrderTable,
  carriers: [Source],
  tolerance: Hertz,
) {
  require carriers.size > 0, shorter.covers(carriers[1..], tolerance)
  require longer.extends(shorter, carriers[0])
  claim longer.covers(carriers, tolerance)

  prove every target: Target {
    every combination: List<Int> {
      if fits(carriers, tolerance, target.hertz, combination) {
        order_at(longer.steps, target.hertz) <= order_of(combination)
      }
    }
  }
}
