// Tells the peaks that get a line from the ripples on their skirts.
import ./hertz { Hertz }
import ./mixing { magnitude }

part proofs/skirt

// A peak, at the frequency that the report gives it.
pub data Tone { frequency: Hertz, level: F32 } where not level.is_nan()

fn Tone.is_stronger_than(self, other: Tone) -> Bool {
  @level > other.level or (@level == other.level and @frequency < other.frequency)
}

// A tone that isn't a ripple, by its place among the tones, and the ripples that are counted on it.
pub data Line { place: Size, ripples: Size }

pub fn lines_of(tones: [Tone], skirt: Hertz) -> List<Line> {
  proved require are_in_order(tones)
  claim are_lines_of(result, tones, skirt)
  claim never panics

  // No peak goes missing, and none is counted twice.
  claim result.sum(line => 1 + line.ripples) == tones.size

  claim if skirt == 0 {
    result.size == tones.size
      and every at, line in result { line.place == at and line.ripples == 0 }
  }

  // A run without the option doesn't pay for the passes below.
  if skirt == 0 {
    alone = List.filled_by(tones.size, place => Line { place, ripples: 0 })
    proof each_owns_itself(tones, alone)
    return alone
  }

  strongest = strongest_near_each(tones, skirt)
  owners = owners_of(strongest)
  proof chains_end_at_lines(tones, skirt, strongest, owners)

  var counts: List<Size> = List.filled(tones.size, 0)
  for at, owner in owners {
    invariant every place, count in counts { count == owned_by(place, owners[..at]) }

    counts[owner] += 1
  }

  var lines = List<Line>()
  for place, owner in owners {
    invariant every line in lines {
      line.place < place
        and owners[line.place] == line.place
        and 1 + line.ripples == owned_by(line.place, owners)
    }

    invariant every earlier in 0..place {
      if owners[earlier] == earlier { has_line(lines, earlier) }
    }

    invariant lines.sum(line => 1 + line.ripples) == owners.count(each => each < place)

    if owner == place { lines.push(Line { place, ripples: counts[place] - 1 }) }
  }

  lines
}

// For each tone, the place of the one whose line it's on. The strongest tone near a ripple may be
// a ripple too, and then both are on the same line. Such a chain never turns back, so a pass in
// each direction follows them all.
fn owners_of(strongest: [Size]) -> List<Size> {
  proved require are_one_way(strongest)
  claim are_ends_of(result, strongest)
  claim never panics

  var owners = copy strongest
  for at, near in strongest {
    invariant every place in 0..owners.size {
      if place < at and strongest[place] < place {
        is_followed(owners, strongest, place)
      } else {
        owners[place] == strongest[place]
      }
    }

    if near < at { owners[at] = owners[near] }
  }

  for at, near in reverse strongest {
    invariant every place in 0..owners.size {
      if place >= at or strongest[place] <= place { is_followed(owners, strongest, place) }
    }

    if near > at { owners[at] = owners[near] }
  }

  owners
}

// For each tone, the place of the strongest one within the skirt of it, which may be itself.
// That place never moves down, so one pass does for any skirt.
fn strongest_near_each(tones: [Tone], skirt: Hertz) -> List<Size> {
  proved require are_in_order(tones)
  claim result.size == tones.size
  claim every at, best in result { is_strongest_near(best, at, tones, skirt) }
  claim never panics

  next_stronger = next_stronger_of(tones)
  var places = List<Size>(), best: Size = 0
  for at, tone in tones {
    invariant at == tones.size or leads(best, at, tones, skirt)

    while tones[best].frequency < tone.frequency - skirt { best += 1 }

    while next_stronger[best] < tones.size
        and tones[next_stronger[best]].frequency <= tone.frequency + skirt {
      invariant leads(best, at, tones, skirt) and are_near(tones[best], tone, skirt)

      best = next_stronger[best]
    }

    places.push(best)
  }

  places
}

// For each tone, the place of the first stronger one after it, or the size if there's none.
fn next_stronger_of(tones: [Tone]) -> List<Size> {
  proved require are_in_order(tones)
  claim result.size == tones.size
  claim every at, next in result { is_next_stronger(next, at, tones) }
  claim never panics

  var places: List<Size> = List.filled(tones.size, tones.size)
  for at, tone in reverse tones {
    invariant every later in at..tones.size { is_next_stronger(places[later], later, tones) }

    // No tone before this one will stop at those that it jumps, so the time is linear.
    var next: Size = at + 1
    while next < tones.size and not tones[next].is_stronger_than(tone) {
      invariant at < next <= tones.size
      invariant every between in at + 1..next { outranks(tone, tones[between]) }

      next = places[next]
    }

    places[at] = next
  }

  places
}

pub spec fn are_in_order(tones: [Tone]) -> Bool {
  every high in 0..tones.size {
    every low in 0..high { tones[low].frequency < tones[high].frequency }
  }
}

// Each tone has one line unless it's a ripple, and they're in order. A line counts all the tones
// that it owns, apart from its own.
pub spec fn are_lines_of(lines: [Line], tones: [Tone], skirt: Hertz) -> Bool {
  (every line in lines {
    line.place < tones.size and not is_ripple(line.place, tones, skirt)
  })
    and (every place in 0..tones.size { is_ripple(place, tones, skirt) or has_line(lines, place) })
    and (every at in 1..lines.size { lines[at - 1].place < lines[at].place })
    and any owners: List<Size> {
      are_owners_of(owners, tones, skirt)
        and every line in lines { 1 + line.ripples == owned_by(line.place, owners) }
    }
}

spec fn has_line(lines: [Line], place: Int) -> Bool {
  any line in lines { line.place == place }
}

spec fn owned_by(place: Int, owners: [Size]) -> Int { owners.count(owner => owner == place) }

// A tone that has a line owns itself. A ripple has the same owner as the strongest tone near it.
spec fn are_owners_of(owners: [Size], tones: [Tone], skirt: Hertz) -> Bool {
  owners.size == tones.size and every at, owner in owners {
    if is_ripple(at, tones, skirt) {
      any best in 0..tones.size {
        is_strongest_near(best, at, tones, skirt) and owner == owners[best]
      }
    } else {
      owner == at
    }
  }
}

spec fn is_ripple(at: Int, tones: [Tone], skirt: Hertz) -> Bool {
  0 <= at < tones.size and any other in tones {
    are_near(other, tones[at], skirt) and outranks(other, tones[at])
  }
}

spec fn is_strongest_near(best: Int, at: Int, tones: [Tone], skirt: Hertz) -> Bool {
  0 <= best < tones.size
    and 0 <= at < tones.size
    and are_near(tones[best], tones[at], skirt)
    and every place, other in tones {
      if place != best and are_near(other, tones[at], skirt) { outranks(tones[best], other) }
    }
}

spec fn are_near(a: Tone, b: Tone, skirt: Hertz) -> Bool {
  magnitude(a.frequency - b.frequency) <= skirt
}

spec fn outranks(a: Tone, b: Tone) -> Bool {
  if a.level == b.level { a.frequency < b.frequency } else { a.level > b.level }
}
