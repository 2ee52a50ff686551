import ./hertz { max_hertz }

fn hertz_of(text: Str, frequency: PositiveHertz) -> i128? { (try read(text)).hertz(frequency) }

test "a drift is in kHz, or a share of its carrier" {
  expect hertz_of("43", 2_150_000) == 43_000 and hertz_of("0.001", 2_150_000) == 1
  expect hertz_of("2%", 2_150_000) == 43_000
  expect hertz_of("20ppm", 915_000_000) == 18_300
  for zero in ["0", "0ppm", "0.000%"] { expect hertz_of(zero, 915_000_000) == 0 }
}

test "a share is worked out exactly, and rounded up" {
  expect hertz_of("0.1ppm", 12_500_000) == 2
  expect hertz_of("0.001ppm", 1) == 1
  expect hertz_of("7%", 100) == 7 and hertz_of("7%", 101) == 8
  expect hertz_of("1ppm", max_hertz - 999_999) == max_hertz / 1_000_000
  expect hertz_of("9000000000000000%", max_hertz) == i128(max_hertz) * 90_000_000_000_000
}

test "a malformed drift isn't read" {
  for number in ["", "-1", "0.0005", "x", "1,5", "5 ", "nan", "5%%", "5ppm%"] {
    for unit in ["", "ppm", "%"] { expect read("{number}{unit}") is none }
  }

  for text in ["5PPM", "5kHz", "5ppb", "%5"] { expect read(text) is none }
}
