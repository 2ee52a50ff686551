// Tells the peaks that get a line from the ripples on their skirts.
import ./hertz { Hertz }

// A peak, at the frequency that the report gives it.
pub data Tone { frequency: Hertz, level: F32 } where not level.is_nan()

fn Tone.is_stronger_than(self, other: Tone) -> Bool {
  @level > other.level or (@level == other.level and @frequency < other.frequency)
}

// For each tone, the place of the strongest one within the skirt of it, which may be itself. The
// tones are in order of frequency. That place never moves down, so one pass does for any skirt.
fn strongest_near_each(tones: [Tone], skirt: Hertz) -> List<Size> {
  next_stronger = next_stronger_of(tones)
  var places = List<Size>(), best: Size = 0
  for tone in tones {
    while tones[best].frequency < tone.frequency - skirt { best += 1 }
    while next_stronger[best] < tones.size
        and tones[next_stronger[best]].frequency <= tone.frequency + skirt {
      best = next_stronger[best]
    }

    places.push(best)
  }

  places
}

// For each tone, the place of the first stronger one after it, or the size if there's none.
fn next_stronger_of(tones: [Tone]) -> List<Size> {
  var places: List<Size> = List.filled(tones.size, tones.size)
  for at, tone in reverse tones {
    // No tone before this one will stop at those that it jumps, so the time is linear.
    var next: Size = at + 1
    while next < tones.size and not tones[next].is_stronger_than(tone) { next = places[next] }
    places[at] = next
  }

  places
}
