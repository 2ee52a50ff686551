// What the search knows about the carriers that come after the one that it's choosing for. It uses
// that to skip a coefficient that leaves them something they can't make up.
import ./drift_ceiling { DriftCeiling }
import ./grid { is_spacing_of }
import ./hertz { Hertz, PositiveHertz, max_hertz }
import ./lookup { Lookup }
import ./mixing {
  Bound, Mixer, Source, Window, count_combinations, fits, magnitude, nothing_fits, order_of,
  reach_of,
}
import ./reference

// How many steps the whole tables may have in all, at 16 bytes each. Those on a reference may have
// as many again, and the rough ones as much memory. It only affects speed and memory.
pub const table_room = 1 << 22

pub type Room = Int where 0 <= it <= table_room

// A rough table's entries take 2 bytes each.
const entries_per_step = 8

// About the largest coefficient that a search usually gets to, however generous the bound is.
const usual_bound = 16

pub type Tail {
  tolerance: Hertz,
  reach: Hertz,    // the highest frequency that any combination may really have
  largest: Hertz,  // the highest that any carrier may really be, unless its bound is 0
  most_drift: DriftCeiling,
  spacing: Hertz,         // what every carrier is a multiple of
  lookup: Lookup?,        // none if it's too large, or wouldn't pay for itself
  rough_lookup: Lookup?,  // none unless it saves work that the other one doesn't
}

// A tail serves for any window that's at least the tolerance.
pub spec fn Tail.describes(self, carriers: [Source], window: Int) -> Bool {
  @tolerance <= window
    and @reach == reach_of(carriers)
    and @most_drift.covers(carriers)
    and mixing.are_at_most(carriers, @largest)
    and is_spacing_of(@spacing, carriers)
    and (if @lookup is some(lookup) { lookup.covers(carriers, @tolerance) })
    and if @rough_lookup is some(rough) { rough.covers(carriers, @tolerance) }
}

pub spec fn are_tails(tails: [Tail], carriers: [Source], window: Int) -> Bool {
  tails.size == carriers.size + 1
    and every at, tail in tails { tail.describes(carriers[at..], window) }
}

// Returns a tail for all the carriers, one for all but the first, and so on down to none of them.
pub fn tails_of(mixer: Mixer, spur_count: Size, room: Room) -> List<Tail> {
  claim are_tails(result, mixer.carriers, mixer.tolerance)
  claim never panics
  claim terminates

  // The tail of all the carriers has no exact lookup, since its table would be the largest.
  lookups = lookups_of(mixer, spur_count, room) + [none]
  rough_lookups = rough_lookups_of(mixer, lookups, spur_count, room)

  (count, tolerance) = (mixer.carriers.size, mixer.tolerance)
  var tails = List<Tail>(), reach: Hertz = 0, largest: Hertz = 0, spacing: Hertz = 0
  for size in 0..count + 1 {
    spec shorter = mixer.carriers[count - max(size - 1, 0)..]

    invariant tails.size == size and reach == reach_of(shorter)
    invariant mixing.are_at_most(shorter, largest) and is_spacing_of(spacing, shorter)

    // The tails are made shortest first, so each one's place in the list is its size.
    invariant every at, tail in tails { tail.describes(mixer.carriers[count - at..], tolerance) }

    carriers = mixer.carriers[count - size..]
    if carriers.first() is some(first) {
      reach += first.bound * (first.frequency + first.drift)
      spacing = grid.narrowed(spacing, carriers)
      if first.bound > 0 { largest = max(largest, first.frequency + first.drift) }
    }

    most_drift = DriftCeiling(carriers)
    (lookup, rough_lookup) = (lookups[size], rough_lookups[size])
    tails.push(Tail { tolerance, reach, largest, most_drift, spacing, lookup, rough_lookup })
  }

  tails.reverse()
  tails
}

// Returns the best lookup for each size of tail, if it has one. The shortest tails get tables of
// all their carriers. Where those stop, a table of just the carriers on a reference may go further.
fn lookups_of(mixer: Mixer, spur_count: Size, room: Size) -> List<Lookup?> {
  claim result.size == mixer.carriers.size
  claim every size, found in result {
    if found is some(lookup) {
      lookup.covers(mixer.carriers[mixer.carriers.size - size..], mixer.tolerance)
    }
  }

  claim never panics

  count = mixer.carriers.size
  whole = lookups_on(1, mixer, spur_count, room)
  shared = reference.best(mixer, room)
  is_spoiled = whole.size < count
    and mixer.carriers.last_items(whole.size).any(carrier => not carrier.is_on(shared))
  partial = if is_spoiled { lookups_on(shared, mixer, spur_count, room) } else { [] }

  List.filled_by(count, size => {
    if size < whole.size { return whole[size] }

    // The search would itself try the carriers that come before the last whole table. A lookup has
    // to try fewer combinations, and not begin with one of them, since the search is better at
    // skipping.
    lookup = try partial.get(size)
    untabled = mixer.carriers[count - size..count - whole.size + 1]
    saves_work = count_combinations(lookup.left_out) < count_combinations(untabled)
      and untabled[0].is_on(shared)
    if saves_work { lookup } else { none }
  })
}

// Returns a lookup for each size of tail from 0 up, as far as there's room for them, and they save
// more work on this many spurs than they take.
fn lookups_on(shared: PositiveHertz, mixer: Mixer, spur_count: Size, room: Size) -> List<Lookup> {
  claim 1 <= result.size <= max(mixer.carriers.size, 1)
  claim every size, lookup in result {
    lookup.covers(mixer.carriers[mixer.carriers.size - size..], mixer.tolerance)
  }

  claim never panics

  var lookups: List<Lookup> = [Lookup(mixer.tolerance, shared)], room_left = room
  while lookups.size < mixer.carriers.size {
    at = mixer.carriers.size - lookups.size
    shorter = lookups[lookups.size - 1]
    max_size = worthwhile_size(spur_count, mixer.carriers[..at + 1] + shorter.left_out, room_left)
    longer = shorter.lengthened(mixer.carriers[at..], max_size) else break
    if not reference.can_leave_out(longer.left_out) { break }

    room_left -= longer.size()
    lookups.push(longer)
  }

  lookups
}

// Returns a rough lookup for each size of tail where it saves work, both on a spur that's soon
// explained and on one that takes the search to the bounds.
fn rough_lookups_of(mixer: Mixer, exact: [Lookup?], spur_count: Size, room: Room) -> List<Lookup?> {
  proved require exact.size == mixer.carriers.size + 1
  claim result.size == exact.size
  claim every size, found in result {
    if found is some(lookup) {
      lookup.covers(mixer.carriers[mixer.carriers.size - size..], mixer.tolerance)
    }
  }

  claim never panics

  whole_count = exact.count(found => found is some(lookup) and lookup.left_out.is_empty())
  untabled = mixer.carriers.first_items(exact.size - whole_count)
  entries = worthwhile_size(spur_count, untabled, room * entries_per_step)
  rough = lookups_on_grid(mixer, entries)

  usually = where_quicker(mixer.carriers, exact, rough, usual_bound)
  at_bounds = where_quicker(mixer.carriers, exact, rough, max_hertz)
  List.filled_by(exact.size, size => {
    if size < rough.size and usually[size] and at_bounds[size] { rough[size] } else { none }
  })
}

// For each rough lookup, whether it takes at most half the work that the search would otherwise do
// on its tail, with coefficients up to `most`. Then even one that rules nothing out costs little.
fn where_quicker(carriers: [Source], exact: [Lookup?], rough: [Lookup], most: Bound) -> List<Bool> {
  proved require rough.size <= exact.size == carriers.size + 1
  claim result.size == rough.size
  claim never panics

  var saves = List.filled(rough.size, false), work = 1.0, reach = 0.0
  for size in 1..rough.size {
    // The search only tries the coefficients that leave the later carriers a target in their reach.
    first = carriers[carriers.size - size]
    (bound, frequency) = (F64(min(first.bound, most)), F64(first.frequency))
    work *= 2.0 * min(bound, reach / frequency) + 1.0
    reach += bound * frequency

    if exact[size] is some(lookup) { work = reads(lookup, most) }
    saves[size] = 2.0 * reads(rough[size], most) <= work
    if saves[size] { work = reads(rough[size], most) }
  }

  saves
}

fn reads(lookup: Lookup, most: Bound) -> F64 {
  F64(count_combinations(lookup.left_out.map(odd => Source { ..odd, bound: min(odd.bound, most) })))
}

// Returns a rough lookup for each size of tail from 0 up, unless the carriers have no useful grid.
fn lookups_on_grid(mixer: Mixer, entries: Size) -> List<Lookup> {
  claim result.size <= mixer.carriers.size + 1
  claim every size, lookup in result {
    lookup.covers(mixer.carriers[mixer.carriers.size - size..], mixer.tolerance)
  }

  claim never panics

  (spacing, ceiling) = reference.best_grid(mixer, entries) else return []
  var lookups: List<Lookup> = [Lookup.rough(mixer.tolerance, spacing, ceiling)]
  while lookups.size <= mixer.carriers.size {
    at = mixer.carriers.size - lookups.size
    longer = lookups[lookups.size - 1].lengthened(mixer.carriers[at..], entries) else break
    lookups.push(longer)
  }

  lookups
}

// A table is worth about as many entries as the lookups that it saves. Without it, each spur may
// take one for every combination of the carriers that have no table.
fn worthwhile_size(spur_count: Size, untabled: [Source], room: Size) -> Size {
  min(count_combinations(untabled).checked_mul(spur_count) else room, room)
}

// No combination up to max_order fits a target that's further than this from 0 Hz.
pub fn Tail.furthest_target(self, window: Window, max_order: Bound) -> Int {
  window + min(@reach, max_order.checked_mul(@largest) else @reach)
}

// Returns false only if no combination up to max_order fits the target.
pub inline fn Tail.may_fit(self, window: Window, target: Int, max_order: Bound) -> Bool {
  proved require @tolerance <= window and magnitude(target) + window <= 3 * max_hertz
  claim never panics except ["deep recursion"]
  claim terminates

  if target.abs() > @furthest_target(window, max_order) { return false }
  if @lookup is none and not @is_near(window, target, max_order) { return false }

  slack = window - @tolerance
  if @rough_lookup is some(rough) and not rough.may_fit(target, slack, max_order) { return false }
  lookup = @lookup else return true
  lookup.may_fit(target, slack, max_order)
}

// Returns the lowest order at which the target may fit, or none if it can't up to the highest.
pub fn Tail.lowest_order(self, window: Window, target: Int, highest: Bound) -> Bound? {
  proved require @tolerance <= window and magnitude(target) + window <= 3 * max_hertz
  claim match result {
    none => not @may_fit(window, target, highest)
    some(order) => order <= highest and (order == 0 or not @may_fit(window, target, order - 1))
  }

  claim never panics except ["deep recursion"]
  claim terminates

  // A lookup takes more reads at a higher order, so this works up from 0.
  var low: Bound = 0, high: Bound = 0
  while not @may_fit(window, target, high) {
    invariant low <= high <= highest and (low == 0 or not @may_fit(window, target, low - 1))
    decreases highest - high

    if high == highest { return none }
    (low, high) = (high + 1, min(2 * high + 1, highest))
  }

  while low < high {
    middle = (low + high) / 2
    if @may_fit(window, target, middle) { high = middle } else { low = middle + 1 }
  }

  low
}

// Whether the target is within the widest window of a multiple of the spacing.
fn Tail.is_near(self, window: Window, target: Int, max_order: Bound) -> Bool {
  grid.is_near(target, @spacing, window + @most_drift.at(max_order))
}

pub proof fn nothing_fits_further(
  tail: Tail,
  carriers: [Source],
  window: Window,
  target: Int,
  max_order: Bound,
) {
  require tail.describes(carriers, window),
    magnitude(target) > tail.furthest_target(window, max_order)
  claim nothing_fits(carriers, window, target, max_order)

  prove every combination: List<Int> {
    if fits(carriers, window, target, combination) { order_of(combination) > max_order }
  } by {
    if fits(carriers, window, target, combination) {
      mixing.frequency_is_bounded(carriers, tail.largest, combination)
    }
  }
}

pub proof fn may_fit_is_safe(
  tail: Tail,
  carriers: [Source],
  window: Window,
  target: Int,
  max_order: Bound,
) {
  require tail.describes(carriers, window), magnitude(target) + window <= 3 * max_hertz
  claim tail.may_fit(window, target, max_order) or nothing_fits(carriers, window, target, max_order)

  if magnitude(target) > tail.furthest_target(window, max_order) {
    nothing_fits_further(tail, carriers, window, target, max_order)
  }

  slack = window - tail.tolerance
  if tail.lookup is some(exact) {
    lookup.may_fit_is_safe(exact, carriers, tail.tolerance, target, slack, max_order)
  }

  if tail.rough_lookup is some(rough) {
    lookup.may_fit_is_safe(rough, carriers, tail.tolerance, target, slack, max_order)
  }

  prove every combination: List<Int> {
    if fits(carriers, window, target, combination) and order_of(combination) <= max_order {
      tail.is_near(window, target, max_order)
    }
  } by {
    drift_ceiling.is_safe(tail.most_drift, carriers, max_order, combination)
    widest = window + tail.most_drift.at(max_order)
    grid.fit_is_near(tail.spacing, carriers, target, widest, combination)
  }
}
