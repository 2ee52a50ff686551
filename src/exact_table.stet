// An exact table of the lowest order at which some carriers fit each target.
//
// That's a step function of the target, so it's kept as a sorted list of the places where it
// changes. Combinations that land on or near one another share their steps. So the table stays
// small where a search is slowest, as when every carrier is a multiple of one spacing.
import ./hertz { Hertz, max_hertz }
import ./mixing { Bound, Carrier, Order, fits, frequency_of, magnitude, nothing_fits, order_of }

part proofs/exact_table

// The order of a target that nothing fits. It's above every real one.
const no_fit = max_hertz + 1

type OrderOrNoFit = Int where 0 <= it <= no_fit

// The order holds from this target up to the next step. Before the first step, nothing fits.
data Step { from: Int, order: OrderOrNoFit }

// A binary search of a whole table mostly waits for memory. So the targets are cut into buckets of
// equal width, and `edges` has the number of steps that start at or before each bucket's edge.
pub type ExactTable { steps: List<Step>, origin: Origin, bucket_width: Width, edges: List<Size> }
  claim @steps.size > 0 and is_sorted(@steps) and @origin == @steps[0].from
  claim every edge, count in @edges { is_split(@steps, @origin + edge * @bucket_width, count) }
  claim @edges.size > 0 and @edges[@edges.size - 1] == @steps.size
  // The combination with no carriers always fits 0 Hz, so a merge never leaves a table empty.
  claim order_at(@steps, 0) == 0

type Origin = Int where -2 * max_hertz <= it <= 0
type Width = Int where it >= 1

const steps_per_bucket = 4

// The table never asks for a higher order than some combination of these carriers has. That's all
// that the search needs, in order to skip a target safely.
pub spec fn ExactTable.covers(self, carriers: [Carrier], tolerance: Hertz) -> Bool {
  every target: Target {
    nothing_fits(carriers, tolerance, target.hertz, order_at(@steps, target.hertz) - 1)
  }
}

// The table's lowest entry within `slack` of a target, for proofs in other modules.
pub spec fn ExactTable.order_for(self, target: Int, slack: Int) -> Int {
  order_between(@steps, target - slack, target + slack)
}

// How far from 0 Hz the table's targets go. It's what keeps the sums on its steps within 64 bits.
pub spec fn ExactTable.extent(self) -> Int { extent_of(@steps) }

// Any target at all, even one that 64 bits can't hold.
spec data Target { hertz: Int }

spec fn order_at(steps: [Step], target: Int) -> Int {
  claim 0 <= result <= no_fit

  last = steps.last() else return no_fit
  if last.from <= target { last.order } else { order_at(steps[..steps.size - 1], target) }
}

// The lowest order of the targets from low to high.
spec fn order_between(steps: [Step], low: Int, high: Int) -> Int {
  claim 0 <= result <= no_fit

  last = steps.last() else return no_fit
  if last.from <= low { return last.order }

  earlier = order_between(steps[..steps.size - 1], low, high)
  if last.from <= high { min(last.order, earlier) } else { earlier }
}

// The table for no carriers, whose only combination lands on 0 Hz.
pub fn ExactTable.new(tolerance: Hertz) -> ExactTable {
  claim result.covers([], tolerance) and result.extent() == tolerance
  claim never panics

  indexed([Step { from: -tolerance, order: 0 }, Step { from: tolerance + 1, order: no_fit }])
}

fn indexed(take steps: List<Step>) -> ExactTable {
  proved require is_sorted(steps) and order_at(steps, 0) == 0
  proved require extent_of(steps) <= 2 * max_hertz
  claim result.steps == old steps
  claim never panics

  origin = steps[0].from
  buckets = steps.size.ceil_div(steps_per_bucket)
  bucket_width = (steps[steps.size - 1].from - origin) / buckets + 1
  edges = List.filled_by(buckets + 1, edge => steps_up_to(steps, origin + edge * bucket_width))
  ExactTable { steps, origin, bucket_width, edges }
}

fn steps_up_to(steps: [Step], target: Int) -> Size {
  claim is_split(steps, target, result)

  steps.partition_point(step => step.from <= target)
}

pub fn ExactTable.size(self) -> Size { @steps.size }

// The lowest order of any target that's within `slack` of this one.
pub inline fn ExactTable.lowest_order(self, target: Int, slack: Int) -> Int {
  proved require slack >= 0 and magnitude(target) + slack <= 4 * max_hertz
  claim result == @order_for(target, slack)
  claim never panics

  passed = @count_up_to(target + slack)
  if passed == 0 { return no_fit }

  // Without drift it's always one step, and this is the search's innermost loop.
  if slack == 0 { return @steps[passed - 1].order }
  lowest_between(@steps[..passed], target - slack, target + slack)
}

fn lowest_between(steps: [Step], low: Int, high: Int) -> Int {
  proved require every step in steps { step.from <= high }
  claim result == order_between(steps, low, high)

  var lowest = no_fit
  for at, step in reverse steps {
    invariant order_between(steps, low, high) == min(lowest, order_between(steps[..at], low, high))

    lowest = min(lowest, step.order)
    if step.from <= low { break }
  }

  lowest
}

inline fn ExactTable.count_up_to(self, target: Int) -> Size {
  proved require magnitude(target) <= 4 * max_hertz
  claim is_split(@steps, target, result)
  claim never panics

  if target < @origin { return 0 }

  bucket = (target - @origin) / @bucket_width
  if bucket >= @edges.size - 1 { return @steps.size }
  @edges[bucket] + steps_up_to(@steps[@edges[bucket]..@edges[bucket + 1]], target)
}

// Returns the table with one more carrier, or none if that would take more than max_size steps.
pub fn ExactTable.with_carrier(self, carrier: Carrier, max_size: Size) -> ExactTable? {
  proved require @extent() + carrier.reach() <= 2 * max_hertz
  proved require carrier.reach() <= max_hertz
  claim if result is some(made) { made.size() <= max_size }
  claim if result is some(made) { made.extent() <= @extent() + carrier.reach() }

  claim if result is some(made) { made.extends(self, carrier) }
  claim never panics

  if @steps.size > max_size { return none }

  // The two signs are kept apart. Adding a carrier and then subtracting it would count its drift
  // twice, and the table would let misses through.
  added = try with_multiples(@steps, carrier.frequency, carrier.drift, carrier.bound, max_size)
  subtracted =
    try with_multiples(@steps, -carrier.frequency, carrier.drift, carrier.bound, max_size)
  indexed(try merge(added, subtracted, 0, 0, max_size))
}

// Allows for adding the frequency from 0 to `bound` times, give or take the drift each time.
//
// Each round lets the multiple grow by a stride. The strides are 1, 2, 4 and so on, and add up to
// the bound, so a large bound takes few rounds.
fn with_multiples(
  base: [Step],
  frequency: Int,
  drift: Hertz,
  bound: Bound,
  max_size: Size,
) -> List<Step>? {
  spec furthest = magnitude(frequency) + drift

  proved require is_sorted(base) and order_at(base, 0) == 0
  proved require extent_of(base) + bound * furthest <= 2 * max_hertz
    and bound * furthest <= max_hertz
  claim if result is some(made) {
    is_sorted(made) and order_at(made, 0) == 0 and spreads(made, base, frequency, drift, bound)
  }

  claim if result is some(made) { extent_of(made) <= extent_of(base) + bound * furthest }
  claim never panics

  var steps = copy base, covered: Bound = 0
  while covered < bound {
    // Every multiple up to `covered` is allowed for.
    invariant spreads(steps, base, frequency, drift, covered)
    invariant order_at(steps, 0) == 0 and extent_of(steps) <= extent_of(base) + covered * furthest

    stride = min(covered + 1, bound - covered)
    spec before = steps
    steps = try if drift == 0 {
      merge(steps, steps, stride * frequency, stride, max_size)
    } else {
      merge(steps, widened(steps, stride * drift), stride * frequency, stride, max_size)
    }

    proof stride_spreads(steps, before, base, frequency, drift, covered, stride)
    covered += stride
  }

  steps
}

// Gives each target the lowest order that's within the margin of it. So a fall comes sooner, and a
// rise later.
fn widened(steps: [Step], margin: Hertz) -> List<Step> {
  proved require is_sorted(steps) and extent_of(steps) <= 2 * max_hertz
  claim is_sorted(result) and is_widening(result, steps, margin)
  claim every step in result {
    steps[0].from - margin <= step.from <= steps[steps.size - 1].from + margin
  }

  claim never panics

  var wide = List<Step>()
  wide.reserve(steps.size)

  for at, step in steps {
    // The steps that the next one may overlap only rise, so it's enough to look at the last ones.
    invariant at == 0 or only_rises_after(wide, steps[at - 1].from - margin)

    proof rises_after_later(wide, steps[max(at - 1, 0)].from - margin, step.from - margin)
    add_widened(edit wide, step, margin)
  }

  wide
}

// Adds a step that takes over from `margin` after its start, and lowers what's higher from `margin`
// before it.
fn add_widened(edit wide: List<Step>, step: Step, margin: Hertz) {
  proved require magnitude(step.from) <= 3 * max_hertz
  proved require is_sorted(wide) and only_rises_after(wide, step.from - margin)
  proved require every made in wide { made.from < step.from + margin }
  claim is_sorted(wide) and only_rises_after(wide, step.from - margin)
  claim every made in wide { made.from <= step.from + margin }
  claim every made in wide { made.from >= step.from - margin or (old wide).has(made) }
  claim every target: Target {
    (if target.hertz < step.from + margin {
      order_at(wide, target.hertz) <= order_at(old wide, target.hertz)
    }) and if target.hertz >= step.from - margin { order_at(wide, target.hertz) <= step.order }
  }

  claim never panics

  soonest = step.from - margin
  var from = step.from + margin
  while wide.last() is some(last) and last.from >= soonest and last.order >= step.order {
    invariant soonest <= from <= step.from + margin and every made in wide { made.from < from }
    invariant every target: Target {
      if target.hertz < from {
        order_at(wide, target.hertz) == order_at(old wide, target.hertz)
      } else if target.hertz < step.from + margin {
        step.order <= order_at(old wide, target.hertz)
      }
    }

    from = last.from
    wide.truncate(wide.size - 1)
  }

  proof is_highest_last(wide, soonest)
  order_before = wide.last()?.order else no_fit
  if step.order < order_before { wide.push(Step { from: soonest, order: step.order }) }
  if step.order > order_before { wide.push(Step { from, order: step.order }) }
}

// At each target, takes the lower of two tables, of which the second is moved by `shift` and costs
// `extra` more orders. Returns none if that has more than max_size steps.
fn merge(own: [Step], moved: [Step], shift: Int, extra: Order, max_size: Size) -> List<Step>? {
  proved require is_sorted(own) and own.size > 0 and extent_of(own) <= 2 * max_hertz
  proved require is_sorted(moved) and moved.size > 0 and extent_of(moved) <= 2 * max_hertz
  proved require magnitude(shift) <= max_hertz
  claim if result is some(made) {
    made.size <= max_size and is_sorted(made) and is_merge(made, own, moved, shift, extra)
  }

  claim if result is some(made) { is_in_span(made, own, moved, shift) }
  claim never panics

  var merged = List<Step>(), last_order = no_fit
  var next_own: Size = 0, next_moved: Size = 0, own_order = no_fit, moved_order = no_fit
  merged.reserve(min(own.size + moved.size, max_size))

  while next_own < own.size or next_moved < moved.size {
    invariant own_order == final_order(own[..next_own])
    invariant moved_order == final_order(moved[..next_moved])
    invariant last_order == final_order(merged)
    invariant is_merge(merged, own[..next_own], moved[..next_moved], shift, extra)

    // A merge widens a table by no more than the shift, which is why its steps can't overflow.
    invariant is_in_span(merged, own, moved, shift)

    // Each step that's been written or read starts before each that's still to be read.
    invariant if merged.last() is some(step) {
      is_before(step.from, own, next_own, moved, next_moved, shift)
    }

    invariant if next_own > 0 {
      is_before(own[next_own - 1].from, own, next_own, moved, next_moved, shift)
    }

    invariant if next_moved > 0 {
      is_before(moved[next_moved - 1].from + shift, own, next_own, moved, next_moved, shift)
    }

    own_from = if next_own < own.size { own[next_own].from } else { Int.max_value() }
    moved_from = if next_moved < moved.size {
      moved[next_moved].from + shift
    } else {
      Int.max_value()
    }

    from = min(own_from, moved_from)

    if next_own < own.size and own_from == from {
      own_order = own[next_own].order
      next_own += 1
    }

    if next_moved < moved.size and moved_from == from {
      moved_order = moved[next_moved].order
      next_moved += 1
    }

    order = min(own_order, moved_order + extra)
    if order != last_order {
      if merged.size == max_size { return none }
      merged.push(Step { from, order })
      last_order = order
    }
  }

  merged
}

// Each entry allows for every multiple of one more carrier, at that multiple's cost.
pub spec fn ExactTable.extends(self, shorter: ExactTable, carrier: Carrier) -> Bool {
  spreads(@steps, shorter.steps, carrier.frequency, carrier.drift, carrier.bound)
    and spreads(@steps, shorter.steps, -carrier.frequency, carrier.drift, carrier.bound)
}

pub proof fn extension_covers(
  longer: ExactTable,
  shorter: ExactTable,
  carriers: [Carrier],
  tolerance: Hertz,
) {
  require carriers.size > 0, shorter.covers(carriers[1..], tolerance)
  require longer.extends(shorter, carriers[0])
  claim longer.covers(carriers, tolerance)

  prove every target: Target {
    every combination: List<Int> {
      if fits(carriers, tolerance, target.hertz, combination) {
        order_at(longer.steps, target.hertz) <= order_of(combination)
      }
    }
  } by {
    extension_has(longer, shorter, carriers, tolerance, target, combination)
  }
}

// The table's lowest entry within the slack is no higher than a fit that needs that slack.
pub proof fn covers_with_slack(
  table: ExactTable,
  carriers: [Carrier],
  tolerance: Hertz,
  target: Int,
  slack: Int,
  combination: [Int],
) {
  require table.covers(carriers, tolerance), slack >= 0, carriers.size <= Size.max_items()
  require fits(carriers, tolerance + slack, target, combination)
  claim table.order_for(target, slack) <= order_of(combination)

  near = nearest(target, slack, frequency_of(carriers, combination))
  is_lowest_between(table.steps, target - slack, target + slack, near.hertz)
}
