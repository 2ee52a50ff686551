// A table of the lowest order at which some carriers fit each target.
//
// That's a step function of the target, so it's kept as a sorted list of the places where it
// changes. Combinations that land on or near one another share their steps. So the table stays
// small where a search is slowest, as when every carrier is a multiple of one reference.
import ./hertz { Hertz, PositiveHertz, max_hertz }
import ./mixing { Bound }

// The order of a target that nothing fits. It's above every real one.
const no_fit = max_hertz + 1

type Order = Int where 0 <= it <= no_fit

// The order holds from this target up to the next step. Before the first step, nothing fits.
data Step { from: Int, order: Order }

// A binary search of a whole table mostly waits for memory. So the targets are cut into buckets of
// equal width, and `edges` has the number of steps that start at or before each bucket's edge.
pub type OrderTable { steps: List<Step>, origin: Int, bucket_width: Width, edges: List<Size> }

type Width = Int where it >= 1

const steps_per_bucket = 4

// The table for no carriers, whose only combination lands on 0 Hz.
pub fn OrderTable.new(tolerance: Hertz) -> OrderTable {
  indexed([Step { from: -tolerance, order: 0 }, Step { from: tolerance + 1, order: no_fit }])
}

fn indexed(take steps: List<Step>) -> OrderTable {
  origin = steps[0].from
  buckets = steps.size.ceil_div(steps_per_bucket)
  bucket_width = (steps[steps.size - 1].from - origin) / buckets + 1
  edges = List.filled_by(buckets + 1, edge => steps_up_to(steps, origin + edge * bucket_width))
  OrderTable { steps, origin, bucket_width, edges }
}

fn steps_up_to(steps: [Step], target: Int) -> Size {
  steps.partition_point(step => step.from <= target)
}

pub fn OrderTable.size(self) -> Size { @steps.size }

pub fn OrderTable.lowest_order(self, target: Int) -> Int {
  if target < @origin { return no_fit }

  bucket = (target - @origin) / @bucket_width
  passed = if bucket < @edges.size - 1 {
    @edges[bucket] + steps_up_to(@steps[@edges[bucket]..@edges[bucket + 1]], target)
  } else {
    @steps.size
  }

  @steps[passed - 1].order
}

// Returns the table with one more carrier, or none if that would take more than max_size steps.
//
// Each round lets the new coefficient move by a stride either way. The strides are 1, 2, 4 and so
// on, and add up to the bound, so a large bound takes few rounds.
pub fn OrderTable.with_carrier(
  self,
  carrier: PositiveHertz,
  max_coefficient: Bound,
  max_size: Size,
) -> OrderTable? {
  claim if result is some(made) { made.size() <= max_size }

  if @steps.size > max_size { return none }

  var steps = copy @steps, covered: Bound = 0
  while covered < max_coefficient {
    stride = min(covered + 1, max_coefficient - covered)
    raised = try merge_shifted(steps, stride * carrier, stride, max_size)
    steps = try merge_shifted(raised, -stride * carrier, stride, max_size)
    covered += stride
  }

  indexed(steps)
}

// At each target, takes the lower of the table and a copy of it that's moved by `shift` and costs
// `extra` more orders. Returns none if that has more than max_size steps.
fn merge_shifted(steps: [Step], shift: Int, extra: Bound, max_size: Size) -> List<Step>? {
  var merged = List<Step>(), last_order = no_fit
  var next_own: Size = 0, next_moved: Size = 0, own_order = no_fit, moved_order = no_fit
  merged.reserve(min(2 * steps.size, max_size))

  while next_own < steps.size or next_moved < steps.size {
    own_from = if next_own < steps.size { steps[next_own].from } else { Int.max_value() }
    moved_from = if next_moved < steps.size {
      steps[next_moved].from + shift
    } else {
      Int.max_value()
    }

    from = min(own_from, moved_from)

    if next_own < steps.size and own_from == from {
      own_order = steps[next_own].order
      next_own += 1
    }

    if next_moved < steps.size and moved_from == from {
      moved_order = steps[next_moved].order
      next_moved += 1
    }

    order = min(own_order, moved_order + extra)
    if order != last_order {
      if merged.size == max_size { return none }
      merged.push(Step { from, order })
      last_order = order
    }
  }

  merged
}
