// Puts the peaks and the search together: every spur of a sweep, with its explanation.
import parallel
import ./hertz { Hertz }
import ./mixing { Mixer }
import ./peaks { Peak }
import ./search
import ./skirt { Line, Tone, are_in_order, are_lines_of, lines_of }
import ./sweep { Sweep }
import ./table_choice
import ./tail

// The combination is none if the spur is unexplained.
pub data Spur { frequency: Hertz, level: F32, ripples: Size, combination: List<Int>? }

// With a skirt of 0, no peak is a ripple.
pub fn find_spurs(sweep: Sweep, floor: F64, skirt: Hertz, mixer: Mixer) -> List<Spur> {
  claim are_spurs_of(result, sweep, floor, skirt, mixer)

  tones = tones_of(sweep, floor)

  // The tables are sized for all the peaks, so a skirt only ever takes work away from the search.
  tight = mixer.tightened()
  tails = tail.tails_of(tight, tones.size, table_choice.table_room)
  parallel.map(lines_of(tones, skirt), line => {
    Tone { frequency, level } = tones[line.place]
    combination = search.explain(tight, frequency, tails)
    Spur { frequency, level, ripples: line.ripples, combination }
  })
}

fn tones_of(sweep: Sweep, floor: F64) -> List<Tone> {
  claim are_tones_of(result, sweep, floor) and are_in_order(result)
  claim never panics

  found = peaks.find(sweep.levels, floor)
  var tones = List<Tone>()
  for at, peak in found {
    invariant tones.size == at and are_in_order(tones)
    invariant every earlier, tone in tones { is_tone_of(tone, found[earlier], sweep) }

    bin = peak.middle()
    tones.push(Tone { frequency: sweep.frequency(bin), level: sweep.levels[bin] })
  }

  tones
}

// There's a spur for each line, with its peak's frequency and level, its count and the right
// answer. The lines and their counts add up to all the peaks.
pub spec fn are_spurs_of(
  spurs: [Spur],
  sweep: Sweep,
  floor: F64,
  skirt: Hertz,
  mixer: Mixer,
) -> Bool {
  (any tones: List<Tone> {
    are_tones_of(tones, sweep, floor) and any lines: List<Line> {
      are_lines_of(lines, tones, skirt) and are_spurs_for(spurs, tones, lines)
    }
  })
    and (every spur in spurs { mixer.is_answer(spur.frequency, spur.combination) })
    and spurs.sum(spur => 1 + spur.ripples) == peaks.find(sweep.levels, floor).size
    and if skirt == 0 { has_every_peak(spurs, sweep, floor) }
}

spec fn has_every_peak(spurs: [Spur], sweep: Sweep, floor: F64) -> Bool {
  found = peaks.find(sweep.levels, floor)
  spurs.size == found.size and every at, peak in found {
    spurs[at].frequency == sweep.start + peak.middle() * sweep.bin_width
      and identical(spurs[at].level, sweep.levels[peak.middle()])
      and spurs[at].ripples == 0
  }
}

spec fn are_tones_of(tones: [Tone], sweep: Sweep, floor: F64) -> Bool {
  found = peaks.find(sweep.levels, floor)
  tones.size == found.size and every at, peak in found { is_tone_of(tones[at], peak, sweep) }
}

spec fn is_tone_of(tone: Tone, peak: Peak, sweep: Sweep) -> Bool {
  peak.middle() < sweep.levels.size
    and tone.frequency == sweep.start + peak.middle() * sweep.bin_width
    and identical(tone.level, sweep.levels[peak.middle()])
}

spec fn are_spurs_for(spurs: [Spur], tones: [Tone], lines: [Line]) -> Bool {
  spurs.size == lines.size and every at, line in lines {
    line.place < tones.size
      and spurs[at].frequency == tones[line.place].frequency
      and identical(spurs[at].level, tones[line.place].level)
      and spurs[at].ripples == line.ripples
  }
}

// Apart from its count, a spur is just what it would have been with no skirt.
pub proof fn skirt_changes_no_spur(
  spurs: [Spur],
  plain: [Spur],
  sweep: Sweep,
  floor: F64,
  skirt: Hertz,
  mixer: Mixer,
) {
  require are_spurs_of(spurs, sweep, floor, skirt, mixer),
    are_spurs_of(plain, sweep, floor, 0, mixer)
  claim every spur in spurs {
    any other in plain {
      spur.frequency == other.frequency
        and identical(spur.level, other.level)
        and spur.combination == other.combination
    }
  }

  prove every spur in spurs {
    every other in plain {
      if spur.frequency == other.frequency { spur.combination == other.combination }
    }
  } by {
    mixing.answer_is_unique(mixer, spur.frequency, spur.combination, other.combination)
  }
}
