// Puts the peaks and the search together: every spur of a sweep, with its explanation.
import parallel
import ./hertz { Hertz }
import ./mixing { Mixer }
import ./peaks
import ./search
import ./sweep { Sweep }
import ./tail

// The combination is none if the spur is unexplained.
pub data Spur { frequency: Hertz, level: F32, combination: List<Int>? }

pub fn find_spurs(sweep: Sweep, floor: F64, mixer: Mixer) -> List<Spur> {
  // There's a spur for each peak, with that peak's frequency and level.
  claim result.size == peaks.find(sweep.levels, floor).size
  claim every at, peak in peaks.find(sweep.levels, floor) {
    result[at].frequency == sweep.start + peak.middle() * sweep.bin_width
      and identical(result[at].level, sweep.levels[peak.middle()])
  }

  claim every spur in result { mixer.is_answer(spur.frequency, spur.combination) }

  found = peaks.find(sweep.levels, floor)
  tails = tail.tails_of(mixer, found.size, tail.table_room)
  parallel.map(found, peak => {
    bin = peak.middle()
    frequency = sweep.frequency(bin)
    combination = search.explain(mixer, frequency, tails)
    Spur { frequency, level: sweep.levels[bin], combination }
  })
}
