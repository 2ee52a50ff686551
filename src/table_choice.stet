// Chooses which tail gets which table. That only affects speed and memory, and never an answer.
//
// A tail's table is made from that of the tail that's one carrier shorter, so they're built from
// the end of the list, until they run out of room or would cost more than they save.
//
// 1. The shortest tails get a whole table, which is an exact one of all their carriers. It rules
//    out every miss in one read.
// 2. Where those stop, an odd carrier may be to blame, since one that's off the others' spacing
//    makes a table many times larger. Then longer tails get a partial table, which is an exact one
//    that leaves the odd carriers out. A lookup reads it once for each combination of those, so a
//    tail only gets one if that's fewer than the search would try.
// 3. Any tail may get a rough table too, if that at least halves the work on it. Those hold far
//    more carriers, and let some misses through. They leave out up to three odd carriers.
//
// The tail of all the carriers never gets an exact table. That would be the largest, and each spur
// only asks it where to start.
import ./hertz { Hertz, PositiveHertz, max_hertz }
import ./lookup { Lookup }
import ./mixing { Bound, Carrier, Mixer }
import ./rough_table { OrderCeiling }
import ./spacing { is_on_spacing }

// How many steps the whole tables may have in all, at 16 bytes each. The partial ones may have
// as many again, and the rough ones as much memory. It only affects speed and memory.
pub const table_room = 1 << 22

pub type Room = Int where 0 <= it <= table_room

// A rough table's entries take 2 bytes each.
const entries_per_step = 8

// About the largest coefficient that a search usually gets to, however generous the bound is.
const usual_bound = 16

// The most times that one lookup may read its table.
const max_reads = 1 << 22

// Tables are built from the last carrier back, and can leave out only a few. So a spacing that's
// of any use is shared by several of the last ones.
const sampled_carriers = 16

// How many carriers may be off a rough table's spacing.
type OddCount = Int where 0 <= it <= 3

// Few spurs need a higher order than this of the carriers in a rough table, so holding it is as
// good as holding every order.
const ample_order = 64

// What one kind of lookup may cost. Exact tables use up their room as they're built. Rough ones
// don't have to, since their spacing and ceiling were chosen so that they all fit.
type Budget = exact(spur_count: Size, room_left: Size) | rough(room: Size)

// The list has a place for each size of tail, from no carriers to all of them. Any lookup there is
// for just that tail's carriers.
pub spec fn are_lookups_of(lookups: [Lookup?], mixer: Mixer) -> Bool {
  lookups.size == mixer.carriers.size + 1 and every size, found in lookups {
    if found is some(lookup) {
      lookup.covers(mixer.carriers[mixer.carriers.size - size..], mixer.tolerance)
    }
  }
}

// Gives tails their whole tables, and then their partial ones.
pub fn exact_lookups_of(mixer: Mixer, spur_count: Size, room: Room) -> List<Lookup?> {
  claim are_lookups_of(result, mixer)
  claim never panics

  count = mixer.carriers.size
  budget = Budget.exact(spur_count, room)
  var lookups = lookups_from(Lookup.exact(mixer.tolerance, 1), mixer, budget)
  whole_count = lookups.find_where(found => found is none) else return lookups

  spacing = best_exact_spacing(mixer, room)
  is_spoiled = whole_count < count
    and mixer.carriers.last_items(whole_count).any(carrier => not is_on_spacing(carrier, spacing))
  if not is_spoiled { return lookups }

  partial = lookups_from(Lookup.exact(mixer.tolerance, spacing), mixer, budget)
  for size in whole_count..count {
    // The search would itself try the carriers that come before the last whole table. A lookup has
    // to try fewer combinations, and not begin with one of them, since the search is better at
    // skipping.
    lookup = partial[size] else break
    untabled = mixer.carriers[count - size..count - whole_count + 1]
    saves_work = count_combinations(lookup.left_out) < count_combinations(untabled)
      and is_on_spacing(untabled[0], spacing)
    if saves_work { lookups[size] = lookup }
  }

  lookups
}

// Gives a tail a rough table if that saves work, both on a spur that's soon explained and on one
// that takes the search to the bounds.
pub fn rough_lookups_of(
  mixer: Mixer,
  exact: [Lookup?],
  spur_count: Size,
  room: Room,
) -> List<Lookup?> {
  proved require exact.size == mixer.carriers.size + 1
  claim are_lookups_of(result, mixer)
  claim never panics

  whole_count = exact.count(found => found is some(lookup) and lookup.left_out.is_empty())
  untabled = mixer.carriers.first_items(exact.size - whole_count)
  entries = worthwhile_size(spur_count, untabled, room * entries_per_step)
  (spacing, ceiling) = best_rough_spacing(mixer, entries) else return List.filled(exact.size, none)
  rough = lookups_from(Lookup.rough(mixer.tolerance, spacing, ceiling), mixer, :rough(entries))

  usually = where_quicker(mixer.carriers, exact, rough, usual_bound)
  at_bounds = where_quicker(mixer.carriers, exact, rough, max_hertz)
  List.filled_by(exact.size, size => {
    if usually[size] and at_bounds[size] { rough[size] } else { none }
  })
}

// Lengthens the lookup for no carriers by one carrier at a time, as far as the budget goes.
fn lookups_from(take empty: Lookup, mixer: Mixer, budget: Budget) -> List<Lookup?> {
  proved require empty.covers([], mixer.tolerance)
  claim are_lookups_of(result, mixer) and result[0] is not none
  claim never panics

  count = mixer.carriers.size
  var lookups = List<Lookup?>.filled(count + 1, none), unspent = budget
  lookups[0] = empty
  for size in 1..count + 1 {
    shorter = lookups[size - 1] else break
    max_size = unspent.max_size(mixer.carriers, count - size, shorter) else break
    longer = shorter.lengthened(mixer.carriers[count - size..], max_size) else break
    if unspent.spend(longer) { lookups[size] = longer }
  }

  lookups
}

// How large a table may be for the tail that starts at this carrier, or none if it gets no table.
fn Budget.max_size(self, carriers: [Carrier], at: Size, shorter: Lookup) -> Size? {
  proved require at < carriers.size <= mixing.max_carriers

  match self {
    :exact(_, _) if at == 0 => none
    :exact(spur_count, room_left) =>
      worthwhile_size(spur_count, carriers[..at + 1] + shorter.left_out, room_left)
    :rough(room) => room
  }
}

// Returns false if the lookup costs too much.
fn Budget.spend(edit self, lookup: Lookup) -> Bool {
  :exact(spur_count, room_left) = self else return true
  if lookup.size() > room_left or not can_leave_out(lookup.left_out) { return false }

  self = :exact(spur_count, room_left - lookup.size())
  true
}

// A table is worth about as many entries as the lookups that it saves. Without it, each spur may
// take one for every combination of the carriers that have no table.
fn worthwhile_size(spur_count: Size, untabled: [Carrier], room: Size) -> Size {
  min(count_combinations(untabled).checked_mul(spur_count) else room, room)
}

// How many combinations keep to these carriers' bounds, or the largest Int if there are more.
fn count_combinations(carriers: [Carrier]) -> Int {
  claim result >= 1
  claim never panics

  var count = 1
  for carrier in carriers {
    count = count.checked_mul(2 * carrier.bound + 1) else return Int.max_value()
  }

  count
}

fn can_leave_out(carriers: [Carrier]) -> Bool { count_combinations(carriers) <= max_reads }

// For each size of tail, whether its rough lookup takes at most half the work that the search would
// otherwise do, with coefficients up to `most`. Then even one that rules nothing out costs little.
fn where_quicker(
  carriers: [Carrier],
  exact: [Lookup?],
  rough: [Lookup?],
  most: Bound,
) -> List<Bool> {
  proved require rough.size == exact.size == carriers.size + 1
  claim result.size == rough.size
  claim never panics

  var saves = List.filled(rough.size, false), work = 1.0, reach = 0.0
  for size in 1..rough.size {
    candidate = rough[size] else break

    // The search only tries the coefficients that leave the later carriers a target in their reach.
    first = carriers[carriers.size - size]
    (bound, frequency) = (F64(min(first.bound, most)), F64(first.frequency))
    work *= 2.0 * min(bound, reach / frequency) + 1.0
    reach += bound * frequency

    if exact[size] is some(lookup) { work = reads(lookup, most) }
    saves[size] = 2.0 * reads(candidate, most) <= work
    if saves[size] { work = reads(candidate, most) }
  }

  saves
}

fn reads(lookup: Lookup, most: Bound) -> F64 {
  F64(count_combinations(lookup.left_out.map(odd => Carrier {
    ..odd,
    bound: min(odd.bound, most),
  })))
}

// Returns the spacing that lets exact tables of `room` steps in all hold the most carriers.
fn best_exact_spacing(mixer: Mixer, room: Size) -> PositiveHertz {
  claim never panics
  claim terminates

  var best: PositiveHertz = 1, most: Size = 0
  sample = mixer.carriers.last_items(sampled_carriers)
  for at, a in sample {
    for b in sample[..at] {
      spacing = a.frequency.gcd(b.frequency)
      held = carriers_held(mixer, spacing, room)
      if held > most { (best, most) = (spacing, held) }
    }
  }

  best
}

// An exact table has at most two steps for each multiple of the spacing within its carriers' reach.
fn carriers_held(mixer: Mixer, spacing: PositiveHertz, room: Size) -> Size {
  var held: Size = 0, left_out = List<Carrier>(), multiples: i128 = 1, steps: i128 = 0
  for _, carrier in reverse mixer.carriers {
    if not is_on_spacing(carrier, spacing) {
      left_out.push(carrier)
      if not can_leave_out(left_out) { break }
    } else {
      multiples += 2 * i128(carrier.bound) * i128(carrier.frequency / spacing)
      steps += 2 * multiples
      if steps > room { break }
      held += 1
    }
  }

  held
}

// Returns the spacing and the ceiling for rough tables of `room` entries in all, or none if they
// couldn't even hold the first order.
//
// A wider spacing leaves room for higher orders, but each carrier that's off it multiplies the
// reads of a lookup. So leaving one out has to at least double the order that's held.
fn best_rough_spacing(mixer: Mixer, room: Size) -> (PositiveHertz, OrderCeiling)? {
  claim never panics
  claim terminates

  var best: (PositiveHertz, OrderCeiling)? = none, most = 0.0
  for candidate, odd in spacings_of(mixer.carriers) {
    spacing = PositiveHertz.of(candidate) else continue
    order = highest_order_held(mixer, spacing, room)
    held = if order == mixer.highest_order() { ample_order } else { min(order, ample_order) }
    merit = F64(held) / 2.0.powi(odd)
    if merit > most { (best, most) = ((spacing, order + 1), merit) }
  }

  best
}

// Returns each spacing that all but a few of the carriers share, with how many are off it.
fn spacings_of(carriers: [Carrier]) -> Map<Hertz, OddCount> {
  claim never panics
  claim terminates

  var spacings = Map<Hertz, OddCount>()
  spacings[0] = 0
  for carrier in carriers.filter(used => used.bound > 0) {
    var next = Map<Hertz, OddCount>()
    for spacing, odd in spacings {
      keep_fewest(edit next, spacing.gcd(carrier.frequency), odd)
      if OddCount.of(odd + 1) is some(more) { keep_fewest(edit next, spacing, more) }
    }

    spacings = next
  }

  spacings
}

fn keep_fewest(edit spacings: Map<Hertz, OddCount>, spacing: Hertz, odd: OddCount) {
  edit fewest = spacings.get_or_insert(spacing, odd)
  fewest = min(fewest, odd)
}

fn highest_order_held(mixer: Mixer, spacing: PositiveHertz, room: Size) -> u16 {
  claim result < u16.max_value()
  claim never panics
  claim terminates

  var order = min(mixer.highest_order(), Int(u16.max_value()) - 1)
  while order > 0 and not is_room_for_order(mixer.carriers, spacing, u16(order), room) {
    decreases order

    order = order * 7 / 8
  }

  u16(order)
}

// Each rough table runs from 0 Hz to as far as its carriers can reach within the order.
fn is_room_for_order(carriers: [Carrier], spacing: PositiveHertz, order: u16, room: Size) -> Bool {
  claim never panics

  var entries: i128 = 0, reach: i128 = 0, largest: Hertz = 0
  for _, carrier in reverse carriers {
    if carrier.bound == 0 or not is_on_spacing(carrier, spacing) { continue }

    own_multiple = carrier.frequency / spacing
    largest = max(largest, own_multiple)
    reach = min(reach + i128(own_multiple) * i128(carrier.bound), i128(largest) * i128(order))
    entries += reach + 1
    if entries > room { return false }
  }

  true
}
