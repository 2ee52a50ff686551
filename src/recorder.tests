// Stands in for the sweep recorder in tests.
import half { F16 }

pub fn file_of_bits(start: u64, bin_width: u64, levels: [u16]) -> List<u8> {
  var file = copy "SWP1".bytes
  file.put_le64(start)
  file.put_le64(bin_width)
  file.put_le32(u32(levels.size))
  for bits in levels { file.put_le16(bits) }
  file
}

pub fn file_of(start: u64, bin_width: u64, levels: [F32]) -> List<u8> {
  file_of_bits(start, bin_width, levels.map(level => F16.from_f32(level).bits()))
}
