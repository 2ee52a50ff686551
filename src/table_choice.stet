// Chooses which tail gets which table. That only affects speed and memory, and never an answer.
import ./grid_table { Ceiling }
import ./hertz { Hertz, PositiveHertz, max_hertz }
import ./lookup { Lookup }
import ./mixing { Bound, Mixer, Source, count_combinations }

// How many steps the whole tables may have in all, at 16 bytes each. Those on a reference may have
// as many again, and the rough ones as much memory. It only affects speed and memory.
pub const table_room = 1 << 22

pub type Room = Int where 0 <= it <= table_room

// A rough table's entries take 2 bytes each.
const entries_per_step = 8

// About the largest coefficient that a search usually gets to, however generous the bound is.
const usual_bound = 16

// The most times that one lookup may read its table.
const max_reads = 1 << 22

// Tables are built from the last carrier back, and can leave out only a few. So a reference that's
// of any use is shared by several of the last ones.
const sampled_carriers = 16

// How many carriers may be off a grid table's spacing.
type OddCount = Int where 0 <= it <= 3

// Few spurs need a higher order than this of the carriers that are on a grid, so holding it is as
// good as holding every order.
const ample_order = 64

// Returns the reference that lets tables of `room` steps in all hold the most carriers.
fn best(mixer: Mixer, room: Size) -> PositiveHertz {
  claim never panics
  claim terminates

  var reference: PositiveHertz = 1, most: Size = 0
  sample = mixer.carriers.last_items(sampled_carriers)
  for at, a in sample {
    for b in sample[..at] {
      shared = a.frequency.gcd(b.frequency)
      held = carriers_held(mixer, shared, room)
      if held > most { (reference, most) = (shared, held) }
    }
  }

  reference
}

fn can_leave_out(carriers: [Source]) -> Bool { count_combinations(carriers) <= max_reads }

// A table has at most two steps for each multiple of the reference that its carriers can reach.
fn carriers_held(mixer: Mixer, reference: PositiveHertz, room: Size) -> Size {
  var held: Size = 0, left_out = List<Source>(), multiples: i128 = 1, steps: i128 = 0
  for _, carrier in reverse mixer.carriers {
    if not carrier.is_on(reference) {
      left_out.push(carrier)
      if not can_leave_out(left_out) { break }
    } else {
      multiples += 2 * i128(carrier.bound) * i128(carrier.frequency / reference)
      steps += 2 * multiples
      if steps > room { break }
      held += 1
    }
  }

  held
}

// Returns the spacing and the ceiling for grid tables of `room` entries in all, or none if they
// couldn't even hold the first order.
//
// A wider spacing leaves room for higher orders, but each carrier that's off it multiplies the
// reads of a lookup. So leaving one out has to at least double the order that's held.
fn best_grid(mixer: Mixer, room: Size) -> (PositiveHertz, Ceiling)? {
  claim never panics
  claim terminates

  var best: (PositiveHertz, Ceiling)? = none, most = 0.0
  for shared, odd in spacings_of(mixer.carriers) {
    spacing = PositiveHertz.of(shared) else continue
    order = highest_order_held(mixer, spacing, room)
    held = if order == mixer.highest_order() { ample_order } else { min(order, ample_order) }
    merit = F64(held) / 2.0.powi(odd)
    if merit > most { (best, most) = ((spacing, order + 1), merit) }
  }

  best
}

// Returns each spacing that all but a few of the carriers share, with how many are off it.
fn spacings_of(carriers: [Source]) -> Map<Hertz, OddCount> {
  claim never panics
  claim terminates

  var spacings = Map<Hertz, OddCount>()
  spacings[0] = 0
  for carrier in carriers.filter(used => used.bound > 0) {
    var next = Map<Hertz, OddCount>()
    for spacing, odd in spacings {
      keep_fewest(edit next, spacing.gcd(carrier.frequency), odd)
      if OddCount.of(odd + 1) is some(more) { keep_fewest(edit next, spacing, more) }
    }

    spacings = next
  }

  spacings
}

fn keep_fewest(edit spacings: Map<Hertz, OddCount>, spacing: Hertz, odd: OddCount) {
  edit fewest = spacings.get_or_insert(spacing, odd)
  fewest = min(fewest, odd)
}

fn highest_order_held(mixer: Mixer, spacing: PositiveHertz, room: Size) -> u16 {
  claim result < u16.max_value()
  claim never panics
  claim terminates

  var order = min(mixer.highest_order(), Int(u16.max_value()) - 1)
  while order > 0 and not grids_fit(mixer.carriers, spacing, u16(order), room) {
    decreases order

    order = order * 7 / 8
  }

  u16(order)
}

// Each table runs from 0 Hz to as far as its carriers can reach within the order.
fn grids_fit(carriers: [Source], spacing: PositiveHertz, order: u16, room: Size) -> Bool {
  claim never panics

  var entries: i128 = 0, reach: i128 = 0, largest: Hertz = 0
  for _, carrier in reverse carriers {
    if carrier.bound == 0 or not carrier.is_on(spacing) { continue }

    step = carrier.frequency / spacing
    largest = max(largest, step)
    reach = min(reach + i128(step) * i128(carrier.bound), i128(largest) * i128(order))
    entries += reach + 1
    if entries > room { return false }
  }

  true
}

// Returns the best lookup for each size of tail, if it has one. The shortest tails get tables of
// all their carriers. Where those stop, a table of just the carriers on a reference may go further.
pub fn lookups_of(mixer: Mixer, spur_count: Size, room: Size) -> List<Lookup?> {
  claim result.size == mixer.carriers.size
  claim every size, found in result {
    if found is some(lookup) {
      lookup.covers(mixer.carriers[mixer.carriers.size - size..], mixer.tolerance)
    }
  }

  claim never panics

  count = mixer.carriers.size
  whole = lookups_on(1, mixer, spur_count, room)
  shared = best(mixer, room)
  is_spoiled = whole.size < count
    and mixer.carriers.last_items(whole.size).any(carrier => not carrier.is_on(shared))
  partial = if is_spoiled { lookups_on(shared, mixer, spur_count, room) } else { [] }

  List.filled_by(count, size => {
    if size < whole.size { return whole[size] }

    // The search would itself try the carriers that come before the last whole table. A lookup has
    // to try fewer combinations, and not begin with one of them, since the search is better at
    // skipping.
    lookup = try partial.get(size)
    untabled = mixer.carriers[count - size..count - whole.size + 1]
    saves_work = count_combinations(lookup.left_out) < count_combinations(untabled)
      and untabled[0].is_on(shared)
    if saves_work { lookup } else { none }
  })
}

// Returns a lookup for each size of tail from 0 up, as far as there's room for them, and they save
// more work on this many spurs than they take.
fn lookups_on(shared: PositiveHertz, mixer: Mixer, spur_count: Size, room: Size) -> List<Lookup> {
  claim 1 <= result.size <= max(mixer.carriers.size, 1)
  claim every size, lookup in result {
    lookup.covers(mixer.carriers[mixer.carriers.size - size..], mixer.tolerance)
  }

  claim never panics

  var lookups: List<Lookup> = [Lookup(mixer.tolerance, shared)], room_left = room
  while lookups.size < mixer.carriers.size {
    at = mixer.carriers.size - lookups.size
    shorter = lookups[lookups.size - 1]
    max_size = worthwhile_size(spur_count, mixer.carriers[..at + 1] + shorter.left_out, room_left)
    longer = shorter.lengthened(mixer.carriers[at..], max_size) else break
    if not can_leave_out(longer.left_out) { break }

    room_left -= longer.size()
    lookups.push(longer)
  }

  lookups
}

// Returns a rough lookup for each size of tail where it saves work, both on a spur that's soon
// explained and on one that takes the search to the bounds.
pub fn rough_lookups_of(
  mixer: Mixer,
  exact: [Lookup?],
  spur_count: Size,
  room: Room,
) -> List<Lookup?> {
  proved require exact.size == mixer.carriers.size + 1
  claim result.size == exact.size
  claim every size, found in result {
    if found is some(lookup) {
      lookup.covers(mixer.carriers[mixer.carriers.size - size..], mixer.tolerance)
    }
  }

  claim never panics

  whole_count = exact.count(found => found is some(lookup) and lookup.left_out.is_empty())
  untabled = mixer.carriers.first_items(exact.size - whole_count)
  entries = worthwhile_size(spur_count, untabled, room * entries_per_step)
  rough = lookups_on_grid(mixer, entries)

  usually = where_quicker(mixer.carriers, exact, rough, usual_bound)
  at_bounds = where_quicker(mixer.carriers, exact, rough, max_hertz)
  List.filled_by(exact.size, size => {
    if size < rough.size and usually[size] and at_bounds[size] { rough[size] } else { none }
  })
}

// For each rough lookup, whether it takes at most half the work that the search would otherwise do
// on its tail, with coefficients up to `most`. Then even one that rules nothing out costs little.
fn where_quicker(carriers: [Source], exact: [Lookup?], rough: [Lookup], most: Bound) -> List<Bool> {
  proved require rough.size <= exact.size == carriers.size + 1
  claim result.size == rough.size
  claim never panics

  var saves = List.filled(rough.size, false), work = 1.0, reach = 0.0
  for size in 1..rough.size {
    // The search only tries the coefficients that leave the later carriers a target in their reach.
    first = carriers[carriers.size - size]
    (bound, frequency) = (F64(min(first.bound, most)), F64(first.frequency))
    work *= 2.0 * min(bound, reach / frequency) + 1.0
    reach += bound * frequency

    if exact[size] is some(lookup) { work = reads(lookup, most) }
    saves[size] = 2.0 * reads(rough[size], most) <= work
    if saves[size] { work = reads(rough[size], most) }
  }

  saves
}

fn reads(lookup: Lookup, most: Bound) -> F64 {
  F64(count_combinations(lookup.left_out.map(odd => Source { ..odd, bound: min(odd.bound, most) })))
}

// Returns a rough lookup for each size of tail from 0 up, unless the carriers have no useful grid.
fn lookups_on_grid(mixer: Mixer, entries: Size) -> List<Lookup> {
  claim result.size <= mixer.carriers.size + 1
  claim every size, lookup in result {
    lookup.covers(mixer.carriers[mixer.carriers.size - size..], mixer.tolerance)
  }

  claim never panics

  (spacing, ceiling) = best_grid(mixer, entries) else return []
  var lookups: List<Lookup> = [Lookup.rough(mixer.tolerance, spacing, ceiling)]
  while lookups.size <= mixer.carriers.size {
    at = mixer.carriers.size - lookups.size
    longer = lookups[lookups.size - 1].lengthened(mixer.carriers[at..], entries) else break
    lookups.push(longer)
  }

  lookups
}

// A table is worth about as many entries as the lookups that it saves. Without it, each spur may
// take one for every combination of the carriers that have no table.
fn worthwhile_size(spur_count: Size, untabled: [Source], room: Size) -> Size {
  min(count_combinations(untabled).checked_mul(spur_count) else room, room)
}
