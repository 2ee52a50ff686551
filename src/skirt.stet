// Tells the peaks that get a line from the ripples on their skirts.
import ./hertz { Hertz }

// A peak, at the frequency that the report gives it.
pub data Tone { frequency: Hertz, level: F32 } where not level.is_nan()

fn Tone.is_stronger_than(self, other: Tone) -> Bool {
  @level > other.level or (@level == other.level and @frequency < other.frequency)
}

// A tone that isn't a ripple, by its place among the tones, and the ripples that are counted on it.
pub data Line { place: Size, ripples: Size }

// The tones are in order of frequency, and so are the lines.
pub fn lines_of(tones: [Tone], skirt: Hertz) -> List<Line> {
  owners = owners_of(strongest_near_each(tones, skirt))
  var counts: List<Size> = List.filled(tones.size, 0)
  for owner in owners { counts[owner] += 1 }

  var lines = List<Line>()
  for place, owner in owners {
    if owner == place { lines.push(Line { place, ripples: counts[place] - 1 }) }
  }

  lines
}

// For each tone, the place of the one whose line it's on. The strongest tone near a ripple may be
// a ripple too, and then both are on the same line. Such a chain never turns back, so a pass in
// each direction follows them all.
fn owners_of(strongest: [Size]) -> List<Size> {
  var owners = copy strongest
  for at, near in strongest {
    if near < at { owners[at] = owners[near] }
  }

  for at, near in reverse strongest {
    if near > at { owners[at] = owners[near] }
  }

  owners
}

// For each tone, the place of the strongest one within the skirt of it, which may be itself.
// That place never moves down, so one pass does for any skirt.
fn strongest_near_each(tones: [Tone], skirt: Hertz) -> List<Size> {
  next_stronger = next_stronger_of(tones)
  var places = List<Size>(), best: Size = 0
  for tone in tones {
    while tones[best].frequency < tone.frequency - skirt { best += 1 }
    while next_stronger[best] < tones.size
        and tones[next_stronger[best]].frequency <= tone.frequency + skirt {
      best = next_stronger[best]
    }

    places.push(best)
  }

  places
}

// For each tone, the place of the first stronger one after it, or the size if there's none.
fn next_stronger_of(tones: [Tone]) -> List<Size> {
  var places: List<Size> = List.filled(tones.size, tones.size)
  for at, tone in reverse tones {
    // No tone before this one will stop at those that it jumps, so the time is linear.
    var next: Size = at + 1
    while next < tones.size and not tones[next].is_stronger_than(tone) { next = places[next] }
    places[at] = next
  }

  places
}
