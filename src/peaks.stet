// Finds the local maxima of a sweep that are above the noise floor.
must only panic explicitly

// The bins at the top of a peak. A 16-bit level is coarse, so several of them often tie.
pub data Peak { first: Size, last: Size } where first <= last

// The bin at which the peak is reported. Of two middle bins, it's the lower.
pub fn Peak.middle(self) -> Size {
  claim @first <= result <= @last

  // As many bins of the top lie above it as below it, or else one more.
  claim (@last - result) - (result - @first) is 0 | 1

  (@first + @last) / 2
}

pub fn find(levels: [F32], floor: F64) -> List<Peak> {
  // It finds all the peaks and nothing else, and lists each once, from low to high.
  claim every peak in result { is_peak(levels, floor, peak.first, peak.last) }
  claim every peak: Peak {
    if is_peak(levels, floor, peak.first, peak.last) { result.has(peak) }
  }

  claim every i in 1..result.size { result[i - 1].last < result[i].first }

  // Nobody is sent after noise, or after a point on a slope.
  claim every peak in result { stands_out(levels, floor, peak.middle()) }

  var peaks = List<Peak>(), first: Size = 0
  for last, level in levels {
    invariant first <= last and (last < levels.size or first == last)
    invariant every bin in first..last { levels[bin] == levels[last] }
    invariant first == 0 or first == levels.size or levels[first - 1] != levels[first]
    invariant every peak in peaks {
      peak.last < first and is_peak(levels, floor, peak.first, peak.last)
    }

    invariant every peak: Peak {
      if peak.last < last and is_peak(levels, floor, peak.first, peak.last) { peaks.has(peak) }
    }

    is_at_end = last + 1 == levels.size
    if not is_at_end and levels[last + 1] == level { continue }

    if F64(level) > floor
        and (first == 0 or levels[first - 1] < level)
        and (is_at_end or levels[last + 1] < level) {
      peaks.push(Peak { first, last })
    }

    first = last + 1
  }

  peaks
}

// The bins from first to last share one level, which is above the floor and the bin on each side.
spec fn is_peak(levels: [F32], floor: F64, first: Int, last: Int) -> Bool {
  0 <= first <= last < levels.size
    and F64(levels[last]) > floor
    and (every bin in first..last { levels[bin] == levels[last] })
    and (first == 0 or levels[first - 1] < levels[last])
    and (last == levels.size - 1 or levels[last + 1] < levels[last])
}

spec fn stands_out(levels: [F32], floor: F64, bin: Int) -> Bool {
  0 <= bin < levels.size
    and F64(levels[bin]) > floor
    and (bin == 0 or levels[bin - 1] <= levels[bin])
    and (bin == levels.size - 1 or levels[bin + 1] <= levels[bin])
}
