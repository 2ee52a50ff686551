// Puts the peaks and the search together: every spur of a sweep, with its explanation.
import parallel
import ./hertz { Hertz }
import ./mixing { Mixer }
import ./peaks
import ./search
import ./skirt { Line, Tone, lines_of }
import ./sweep { Sweep }
import ./tail

// The combination is none if the spur is unexplained.
pub data Spur { frequency: Hertz, level: F32, ripples: Size, combination: List<Int>? }

// With a skirt of 0, no peak is a ripple.
pub fn find_spurs(sweep: Sweep, floor: F64, skirt: Hertz, mixer: Mixer) -> List<Spur> {
  claim are_spurs_of(result, sweep, floor, skirt, mixer)

  tones = peaks.find(sweep.levels, floor).map(peak => {
    bin = peak.middle()
    Tone { frequency: sweep.frequency(bin), level: sweep.levels[bin] }
  })

  // The tables are sized for all the peaks, so a skirt only ever takes work away from the search.
  tight = mixer.tightened()
  tails = tail.tails_of(tight, tones.size, tail.table_room)
  parallel.map(lines_of(tones, skirt), line => {
    Tone { frequency, level } = tones[line.place]
    combination = search.explain(tight, frequency, tails)
    Spur { frequency, level, ripples: line.ripples, combination }
  })
}

// There's a spur for each line, with its peak's frequency and level, its count and the right
// answer.
pub spec fn are_spurs_of(
  spurs: [Spur],
  sweep: Sweep,
  floor: F64,
  skirt: Hertz,
  mixer: Mixer,
) -> Bool {
  (any tones: List<Tone> {
    are_tones_of(tones, sweep, floor) and are_spurs_for(spurs, tones, lines_of(tones, skirt))
  }) and every spur in spurs { mixer.is_answer(spur.frequency, spur.combination) }
}

spec fn are_tones_of(tones: [Tone], sweep: Sweep, floor: F64) -> Bool {
  found = peaks.find(sweep.levels, floor)
  tones.size == found.size and every at, peak in found {
    tones[at].frequency == sweep.start + peak.middle() * sweep.bin_width
      and identical(tones[at].level, sweep.levels[peak.middle()])
  }
}

spec fn are_spurs_for(spurs: [Spur], tones: [Tone], lines: [Line]) -> Bool {
  spurs.size == lines.size and every at, line in lines {
    line.place < tones.size
      and spurs[at].frequency == tones[line.place].frequency
      and identical(spurs[at].level, tones[line.place].level)
      and spurs[at].ripples == line.ripples
  }
}
