// Guesses which reference most of the carriers are multiples of. It only affects speed and memory.
import ./hertz { PositiveHertz }
import ./mixing { Mixer, Source, count_combinations }

// The most times that one lookup may read its table.
const max_reads = 1 << 22

// Tables are built from the last carrier back, and can leave out only a few. So a reference that's
// of any use is shared by several of the last ones.
const sampled_carriers = 16

// Returns the reference that lets tables of `room` steps in all hold the most carriers.
pub fn best(mixer: Mixer, room: Size) -> PositiveHertz {
  claim never panics
  claim terminates

  var reference: PositiveHertz = 1, most: Size = 0
  sample = mixer.carriers.last_items(sampled_carriers)
  for at, a in sample {
    for b in sample[..at] {
      shared = a.frequency.gcd(b.frequency)
      held = carriers_held(mixer, shared, room)
      if held > most { (reference, most) = (shared, held) }
    }
  }

  reference
}

pub fn can_leave_out(carriers: [Source]) -> Bool { count_combinations(carriers) <= max_reads }

// A table has at most two steps for each multiple of the reference that its carriers can reach.
fn carriers_held(mixer: Mixer, reference: PositiveHertz, room: Size) -> Size {
  var held: Size = 0, left_out = List<Source>(), multiples: i128 = 1, steps: i128 = 0
  for _, carrier in reverse mixer.carriers {
    if not carrier.is_on(reference) {
      left_out.push(carrier)
      if not can_leave_out(left_out) { break }
    } else {
      multiples += 2 * i128(carrier.bound) * i128(carrier.frequency / reference)
      steps += 2 * multiples
      if steps > room { break }
      held += 1
    }
  }

  held
}
