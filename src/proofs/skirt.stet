// Why the passes over the tones find the right lines.
part of skirt

spec fn is_next_stronger(next: Int, at: Int, tones: [Tone]) -> Bool {
  0 <= at < next <= tones.size
    and (next == tones.size or outranks(tones[next], tones[at]))
    and every between in at + 1..next { outranks(tones[at], tones[between]) }
}

// The best isn't above this tone's skirt, and it outranks all the tones before it that aren't
// below.
spec fn leads(best: Int, at: Int, tones: [Tone], skirt: Hertz) -> Bool {
  0 <= best < tones.size
    and 0 <= at < tones.size
    and tones[best].frequency <= tones[at].frequency + skirt
    and every place in 0..best {
      tones[place].frequency < tones[at].frequency - skirt or outranks(tones[best], tones[place])
    }
}

// A chain that starts down never goes up, and one that starts up never goes down.
spec fn are_one_way(strongest: [Size]) -> Bool {
  every at, near in strongest {
    near < strongest.size
      and (if near < at { strongest[near] <= near })
      and if near > at { strongest[near] >= near }
  }
}

spec fn are_ends_of(owners: [Size], strongest: [Size]) -> Bool {
  owners.size == strongest.size
    and every at in 0..owners.size { is_followed(owners, strongest, at) }
}

// This tone's owner is where its chain ends.
spec fn is_followed(owners: [Size], strongest: [Size], at: Int) -> Bool {
  0 <= at < owners.size == strongest.size
    and owners[at] < owners.size
    and strongest[at] < owners.size
    and strongest[owners[at]] == owners[at]
    and owners[at] == if strongest[at] == at { at } else { owners[strongest[at]] }
}

proof fn chains_end_at_lines(tones: [Tone], skirt: Hertz, strongest: [Size], owners: [Size]) {
  require are_in_order(tones), strongest.size == tones.size, are_ends_of(owners, strongest)
  require every at, best in strongest { is_strongest_near(best, at, tones, skirt) }
  claim are_owners_of(owners, tones, skirt)
  claim every at, owner in owners { is_ripple(at, tones, skirt) == (owner != at) }
  claim every owner in owners { owner < owners.size and owners[owner] == owner }
}

proof fn each_owns_itself(tones: [Tone], lines: [Line]) {
  require are_in_order(tones), lines.size == tones.size
  require every at, line in lines { line.place == at and line.ripples == 0 }
  claim are_lines_of(lines, tones, 0)

  owners = lines.map(line => line.place)
  prove every at in 0..tones.size { not is_ripple(at, tones, 0) and has_line(lines, at) }
  prove every at in 0..tones.size { owned_by(at, owners) == 1 }
  prove are_owners_of(owners, tones, 0)
}
