// Guesses which reference most of the carriers are multiples of. It only affects speed and memory.
import ./hertz { PositiveHertz }
import ./mixing { Bound, Mixer }

// The most times that one lookup may read its table.
const max_reads = 1 << 22

// Tables are built from the last carrier back, and can leave out only a few. So a reference that's
// of any use is shared by several of the last ones.
const sampled_carriers = 16

// Returns the reference that lets tables of `room` steps in all hold the most carriers.
pub fn best(mixer: Mixer, room: Size) -> PositiveHertz {
  claim never panics
  claim terminates

  var reference: PositiveHertz = 1, most: Size = 0
  sample = mixer.carriers.last_items(sampled_carriers)
  for at, a in sample {
    for b in sample[..at] {
      held = carriers_held(mixer, a.gcd(b), room)
      if held > most { (reference, most) = (a.gcd(b), held) }
    }
  }

  reference
}

pub fn can_leave_out(carriers: Size, max_coefficient: Bound) -> Bool {
  (2 * max_coefficient + 1).checked_pow(carriers) is some(reads) and reads <= max_reads
}

// A table has at most two steps for each multiple of the reference that its carriers can reach.
fn carriers_held(mixer: Mixer, reference: PositiveHertz, room: Size) -> Size {
  bound = mixer.limits.max_coefficient
  var held: Size = 0, left_out: Size = 0, multiples: i128 = 1, steps: i128 = 0
  for _, carrier in reverse mixer.carriers {
    if carrier % reference != 0 {
      left_out += 1
      if not can_leave_out(left_out, bound) { break }
    } else {
      multiples += 2 * i128(bound) * i128(carrier / reference)
      steps += 2 * multiples
      if steps > room { break }
      held += 1
    }
  }

  held
}
