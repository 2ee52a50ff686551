// Reads a sweep file. Every number in it is little-endian:
//
//   4 bytes       "SWP1"
//   8 bytes       the frequency of the first bin, in hertz
//   8 bytes       the width of a bin, in hertz, which is at least 1
//   4 bytes       the number of bins
//   2 bytes each  the bins' levels, as IEEE 754 half-precision floats, none of which is a NaN
must not panic

import half { F16 }
import ./hertz { Hertz, PositiveHertz, max_hertz }

const magic = "SWP1"
pub const header_size = 24

pub data Sweep { start: Hertz, bin_width: PositiveHertz, levels: List<F32> }
  where last_frequency(start, bin_width, levels.size) <= max_hertz

fn last_frequency(start: Hertz, bin_width: PositiveHertz, bins: Size) -> i128 {
  i128(start) + i128(bins - 1) * i128(bin_width)
}

pub fn Sweep.frequency(self, bin: Size) -> Hertz {
  require bin < @levels.size
  proved require bin < @levels.size

  @start + bin * @bin_width
}

pub fn Sweep.half_bin(self) -> Hertz { @bin_width / 2 }

// So a tolerance of half a bin is enough, even though that's rounded down.
pub proof fn a_bin_is_near(sweep: Sweep, tone: Hertz) {
  require sweep.levels.size > 0, sweep.start <= tone <= sweep.frequency(sweep.levels.size - 1)
  claim any bin in 0..sweep.levels.size { (sweep.frequency(bin) - tone).abs() <= sweep.half_bin() }

  nearest = (tone - sweep.start + sweep.half_bin()) / sweep.bin_width
  prove (sweep.frequency(nearest) - tone).abs() <= sweep.half_bin()
}

pub type Malformed =
  | not_a_sweep
  | short_header
  | wrong_size(bins: u32, level_bytes: Size)
  | too_long(bins: u32)  // for a stream, whose size isn't known
  | zero_bin_width
  | frequency_too_high
  | level_is_nan(bin: Int)

pub Malformed is Shown {
  fn text(self) -> Text {
    match self {
      :not_a_sweep => "it isn't a sweep file, since it doesn't start with {magic}"
      :short_header => "its header is cut short"
      :wrong_size(bins, level_bytes) =>
        "its header calls for {2 * Int(bins)} bytes of levels, but it has {level_bytes}"
      :too_long(bins) => "its header calls for {2 * Int(bins)} bytes of levels, but it has more"
      :zero_bin_width => "its bin width is 0"
      :frequency_too_high => "its frequencies go above 10^15 kHz"
      :level_is_nan(bin) => "the level of bin {bin} isn't a number"
    }
  }
}

// The number of bins that the header gives. It only looks at the first header_size bytes.
pub fn stated_bins(file: [u8]) -> u32 fails Malformed {
  if not file.starts_with(magic) { fail :not_a_sweep }
  if file.size < header_size { fail :short_header }

  file.load_le32(20)
}

pub fn decode(file: [u8]) -> Sweep fails Malformed {
  claim succeeds == is_well_formed(file)
  claim if succeeds { result.is_stored_in(file) }

  bins = stated_bins(file)
  level_bytes = file[header_size..]
  if level_bytes.size != 2 * Int(bins) { fail :wrong_size(bins, level_bytes.size) }

  if file.load_le64(12) == 0 { fail :zero_bin_width }
  start = Hertz.of(file.load_le64(4)) else fail :frequency_too_high
  bin_width = PositiveHertz.of(file.load_le64(12)) else fail :frequency_too_high
  if last_frequency(start, bin_width, bins) > max_hertz { fail :frequency_too_high }

  levels = List.filled_by(bins, bin => F16.from_bits(level_bytes.load_le16(2 * bin)).to_f32())
  if levels.find_where(level => level.is_nan()) is some(bin) { fail :level_is_nan(bin) }

  Sweep { start, bin_width, levels }
}

pub spec fn Sweep.is_stored_in(self, file: [u8]) -> Bool {
  file.size == 24 + 2 * @levels.size
    and @start == file.load_le64(4)
    and @bin_width == file.load_le64(12)
    and @levels.size == file.load_le32(20)
    and every bin, level in @levels { identical(level, stored_level(file, bin)) }
}

pub spec fn is_well_formed(file: [u8]) -> Bool {
  if file.size < 24 or file[..4] != "SWP1".bytes { return false }

  start = little_endian(file[4..12])
  bin_width = little_endian(file[12..20])
  bins = little_endian(file[20..24])
  file.size == 24 + 2 * bins
    and start <= max_hertz
    and 1 <= bin_width <= max_hertz
    and start + (bins - 1) * bin_width <= max_hertz
    and every bin in 0..bins { not stored_level(file, bin).is_nan() }
}

spec fn stored_level(file: [u8], bin: Int) -> F32 {
  require 0 <= bin, 24 + 2 * bin + 2 <= file.size

  F16.from_bits(u16(file[24 + 2 * bin] + 256 * file[25 + 2 * bin])).to_f32()
}
