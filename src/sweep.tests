import ./recorder { file_of, file_of_bits }

test "the format, worked by hand" {
  sweep = decode(concat([
    "SWP1",
    [0x40, 0x42, 0x0f, 0, 0, 0, 0, 0],
    [0xf4, 0x01, 0, 0, 0, 0, 0, 0],
    [2, 0, 0, 0],
    [0x40, 0xd6, 0x00, 0x3e],
  ]))

  expect sweep.levels == [-100.0, 1.5]
  expect sweep.frequency(0) == 1_000_000 and sweep.frequency(1) == 1_000_500
}

test "every 16-bit float decodes to the value that IEEE 754 gives it" {
  for bits in 0..1 << 16 {
    file = file_of_bits(0, 1, [u16(bits)])
    (exponent, fraction) = ((bits >> 10) & 31, bits & 1023)
    if exponent == 31 and fraction != 0 {
      expect decode(file) fails :level_is_nan(0)
      continue
    }

    size = match exponent {
      0 => F64(fraction) * F64(2).powi(-24)
      31 => F64.infinity()
      else => F64(1024 + fraction) * F64(2).powi(exponent - 25)
    }

    expect F64(decode(file).levels[0]) == if bits >> 15 == 1 { -size } else { size }
  }
}

test "a sweep may have no bins" { expect decode(file_of(5, 5, [])).levels.is_empty() }

test "a file that's cut short anywhere, or has more after its levels, is refused" {
  file = file_of(1000, 10, [-90.0, -40.0, -90.0])
  for size in 0..4 { expect decode(file[..size]) fails :not_a_sweep }
  for size in 4..24 { expect decode(file[..size]) fails :short_header }
  for size in 24..file.size { expect decode(file[..size]) fails :wrong_size(3, _) }
  expect decode(file + [0]) fails :wrong_size(3, 7)
}

test "impossible frequencies are refused" {
  expect decode(file_of(0, 0, [0.0])) fails :zero_bin_width
  expect decode(file_of(u64.max_value(), 1, [0.0])) fails :frequency_too_high
  expect decode(file_of(0, u64.max_value(), [0.0])) fails :frequency_too_high
  expect decode(file_of(max_hertz - 9, 5, [0.0, 0.0, 0.0])) fails :frequency_too_high
  expect decode(file_of(max_hertz - 10, 5, [0.0, 0.0, 0.0])).frequency(2) == max_hertz
}
