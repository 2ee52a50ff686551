// Guesses which reference most of the carriers are multiples of. It only affects speed and memory.
import ./grid_table { Ceiling }
import ./hertz { Hertz, PositiveHertz }
import ./mixing { Mixer, Source, count_combinations }

// The most times that one lookup may read its table.
const max_reads = 1 << 22

// Tables are built from the last carrier back, and can leave out only a few. So a reference that's
// of any use is shared by several of the last ones.
const sampled_carriers = 16

// How many carriers may be off a grid table's spacing.
type OddCount = Int where 0 <= it <= 3

// Few spurs need a higher order than this of the carriers that are on a grid, so holding it is as
// good as holding every order.
const ample_order = 64

// Returns the reference that lets tables of `room` steps in all hold the most carriers.
pub fn best(mixer: Mixer, room: Size) -> PositiveHertz {
  claim never panics
  claim terminates

  var reference: PositiveHertz = 1, most: Size = 0
  sample = mixer.carriers.last_items(sampled_carriers)
  for at, a in sample {
    for b in sample[..at] {
      shared = a.frequency.gcd(b.frequency)
      held = carriers_held(mixer, shared, room)
      if held > most { (reference, most) = (shared, held) }
    }
  }

  reference
}

pub fn can_leave_out(carriers: [Source]) -> Bool { count_combinations(carriers) <= max_reads }

// A table has at most two steps for each multiple of the reference that its carriers can reach.
fn carriers_held(mixer: Mixer, reference: PositiveHertz, room: Size) -> Size {
  var held: Size = 0, left_out = List<Source>(), multiples: i128 = 1, steps: i128 = 0
  for _, carrier in reverse mixer.carriers {
    if not carrier.is_on(reference) {
      left_out.push(carrier)
      if not can_leave_out(left_out) { break }
    } else {
      multiples += 2 * i128(carrier.bound) * i128(carrier.frequency / reference)
      steps += 2 * multiples
      if steps > room { break }
      held += 1
    }
  }

  held
}

// Returns the spacing and the ceiling for grid tables of `room` entries in all, or none if they
// couldn't even hold the first order.
//
// A wider spacing leaves room for higher orders, but each carrier that's off it multiplies the
// reads of a lookup. So leaving one out has to at least double the order that's held.
pub fn best_grid(mixer: Mixer, room: Size) -> (PositiveHertz, Ceiling)? {
  claim never panics
  claim terminates

  var best: (PositiveHertz, Ceiling)? = none, most = 0.0
  for shared, odd in spacings_of(mixer.carriers) {
    spacing = PositiveHertz.of(shared) else continue
    order = highest_order_held(mixer, spacing, room)
    held = if order == mixer.highest_order() { ample_order } else { min(order, ample_order) }
    merit = F64(held) / 2.0.powi(odd)
    if merit > most { (best, most) = ((spacing, order + 1), merit) }
  }

  best
}

// Returns each spacing that all but a few of the carriers share, with how many are off it.
fn spacings_of(carriers: [Source]) -> Map<Hertz, OddCount> {
  claim never panics
  claim terminates

  var spacings = Map<Hertz, OddCount>()
  spacings[0] = 0
  for carrier in carriers.filter(used => used.bound > 0) {
    var next = Map<Hertz, OddCount>()
    for spacing, odd in spacings {
      keep_fewest(edit next, spacing.gcd(carrier.frequency), odd)
      if OddCount.of(odd + 1) is some(more) { keep_fewest(edit next, spacing, more) }
    }

    spacings = next
  }

  spacings
}

fn keep_fewest(edit spacings: Map<Hertz, OddCount>, spacing: Hertz, odd: OddCount) {
  edit fewest = spacings.get_or_insert(spacing, odd)
  fewest = min(fewest, odd)
}

fn highest_order_held(mixer: Mixer, spacing: PositiveHertz, room: Size) -> u16 {
  claim result < u16.max_value()
  claim never panics
  claim terminates

  var order = min(mixer.highest_order(), Int(u16.max_value()) - 1)
  while order > 0 and not grids_fit(mixer.carriers, spacing, u16(order), room) {
    decreases order

    order = order * 7 / 8
  }

  u16(order)
}

// Each table runs from 0 Hz to as far as its carriers can reach within the order.
fn grids_fit(carriers: [Source], spacing: PositiveHertz, order: u16, room: Size) -> Bool {
  claim never panics

  var entries: i128 = 0, reach: i128 = 0, largest: Hertz = 0
  for _, carrier in reverse carriers {
    if carrier.bound == 0 or not carrier.is_on(spacing) { continue }

    step = carrier.frequency / spacing
    largest = max(largest, step)
    reach = min(reach + i128(step) * i128(carrier.bound), i128(largest) * i128(order))
    entries += reach + 1
    if entries > room { return false }
  }

  true
}
