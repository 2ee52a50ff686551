// Puts the peaks and the search together: every spur of a sweep, with its explanation.
import parallel
import ./hertz { Hertz }
import ./mixing { Mixer }
import ./peaks
import ./search
import ./sweep { Sweep }
import ./tail

// The combination is none if the spur is unexplained.
pub data Spur { frequency: Hertz, level: F32, combination: List<Int>? }

pub fn find_spurs(sweep: Sweep, floor: F64, mixer: Mixer) -> List<Spur> {
  claim are_spurs_of(result, sweep, floor, mixer)

  found = peaks.find(sweep.levels, floor)
  tight = mixer.tightened()
  tails = tail.tails_of(tight, found.size, tail.table_room)
  parallel.map(found, peak => {
    bin = peak.middle()
    frequency = sweep.frequency(bin)
    combination = search.explain(tight, frequency, tails)
    Spur { frequency, level: sweep.levels[bin], combination }
  })
}

// There's a spur for each peak, with that peak's frequency and level, and the right answer.
pub spec fn are_spurs_of(spurs: [Spur], sweep: Sweep, floor: F64, mixer: Mixer) -> Bool {
  found = peaks.find(sweep.levels, floor)
  spurs.size == found.size
    and (every at, peak in found {
      spurs[at].frequency == sweep.start + peak.middle() * sweep.bin_width
        and identical(spurs[at].level, sweep.levels[peak.middle()])
    })
    and every spur in spurs { mixer.is_answer(spur.frequency, spur.combination) }
}
