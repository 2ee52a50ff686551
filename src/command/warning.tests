// The warning that the tolerance is less than half a bin.
import server/scenarios { run_command }
import /src/hertz { to_kilohertz }
import /src/main { expect_output, sweep_with, warning, with_sweep }
import /src/recorder { file_of }

test "a tolerance below half a bin gets a warning, and the same report" with scenarios {
  expected = """
     spur kHz  level  order  offset kHz  combination
    70454.096  64.00      -           -  unexplained
    """
  file = sweep_with(70_404_096, 10_000, 8, [(5, 64.0)])
  expect_output(file, "-c RF=915000 -c LO=844550 -t 3 -f 30 -m 3", expected, warning("5.000"))
}

test "half a bin is rounded down, and drift and a lack of bins make no difference" with scenarios {
  cases: List<(u64, Str, Text)> = [
    (10_000, "-t 5", ""),
    (10_000, "-t 4.999", warning("5.000")),
    (10_000, "-t 4.999 -d f1=20 --skirt 100", warning("5.000")),
    (10_001, "-t 5", ""),
    (1, "-t 0", ""),
    (3, "-t 0", warning("0.001")),
  ]

  for (bin_width, options, stderr) in cases {
    file = file_of(0, bin_width, [])
    expect_output(file, "-c 100 -f 30 -m 1 {options}", "No peak is above the floor.", stderr)
  }
}

test "a true product is explained, or I'm warned that it may not be" (
  width: u8,
  tolerance: u8,
  offset: u8,
) with scenarios {
  // The recorder puts the tone at 70,450 kHz in the nearest bin.
  bin_width = u64(width) + 1
  above_bin = u64(offset) % bin_width
  bin = if 2 * above_bin > bin_width { 2 } else { 1 }
  file = sweep_with(70_450_000 - above_bin - bin_width, bin_width, 4, [(bin, 64.0)])
  with_sweep(file, () => {
    kilohertz = to_kilohertz(tolerance)
    outcome = run_command("in -c RF=915000 -c LO=844550 -t {kilohertz} -f 30 -m 3")
    expect outcome.stdout.contains("RF - LO") or outcome.stderr.contains("may be missed")
  })
}
