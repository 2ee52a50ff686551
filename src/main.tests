// These tests run the real main on a simulated machine.
import server/scenarios { CommandResult, run_command, start_command, write_file }
import ./recorder { file_of }

const two_carriers = "-c LO=30000 -c 2150 -t 10 -f 30 -m 2"

// Runs a test's commands on a machine that has this sweep in the file "in".
fn with_sweep(file: [u8], scene: fn()) {
  scenarios.run(main, autostart: false, () => {
    write_file("in", file)
    scene()
  })
}

// It has peaks at 0, 20, 50 and 80 kHz.
fn small_sweep() -> List<u8> {
  file_of(0, 10_000, [-20.0, -99.0, -40.5, -99.0, -99.0, -61.25, -99.0, -99.0, -70.0, -99.0])
}

// A sweep at the level 20, apart from these bins.
fn sweep_with(start: u64, bin_width: u64, bins: Size, peaks: [(Size, F32)]) -> List<u8> {
  var levels = List.filled(bins, F32(20.0))
  for (bin, level) in peaks { levels[bin] = level }
  file_of(start, bin_width, levels)
}

fn warning(half_bin: Str) -> Text {
  "spurs: warning: true products may be missed, "
    + "since the tolerance is less than half a bin, which is {half_bin} kHz\n"
}

// The warning that these options call for on this sweep, or "" if they call for none.
fn due_warning(file: [u8], options: Str) -> Text {
  words = options.words().list()
  at = words.find_where(word => word is "-t" | "--tolerance") else panic("it's required")
  tolerance = Kilohertz.read(words[at + 1]) else panic("it's a number")
  half_bin = Int(file.load_le64(12) / 2)
  if tolerance.units < half_bin { warning(to_kilohertz(half_bin).text()) } else { "" }
}

fn expect_output(file: [u8], options: Str, report: Str, stderr: Str) {
  with_sweep(file, () => {
    expect run_command("in {options}") == CommandResult { stdout: "{report}\n", stderr }
  })
}

// For tests that aren't about the warning, which many of their coarse sweeps get.
fn expect_report(file: [u8], options: Str, report: Str) {
  expect_output(file, options, report, due_warning(file, options))
}

// Each case is some more options, and a part of their refusal. There's no sweep, so a command that
// got as far as reading it would exit with 1.
fn expect_refusals(options: Str, cases: [(Str, Str)]) {
  scenarios.run(main, autostart: false, () => {
    for (more, message) in cases {
      outcome = run_command("in {options} {more}")
      expect outcome.exit_code == 2 and outcome.stdout == ""
      expect outcome.stderr.contains(message)
    }
  })
}

test "each spur is explained, or reported as unexplained" with scenarios {
  expected = """
    spur kHz   level  order  offset kHz  combination
       0.000  -20.00      0       0.000  DC
      20.000  -40.50      2      -0.250  f2 - LO
      50.000  -61.25      -           -  unexplained
      80.000  -70.00      3       0.250  2*LO - f2
    """
  expect_report(small_sweep(), "-c LO=100 -c 120.25 -t 0.25 -f -80 -m 3", expected)
}

test "an overloaded bin is a spur like any other" with scenarios {
  with_sweep(file_of(5000, 1, [F32.infinity(), -F32.infinity()]), () => {
    expect run_command("in -c 5 -t 0 -f -80 -m 1").stdout
      .ends_with("Infinity      1       0.000  f1\n")
  })
}

test "a quiet sweep says so" with scenarios {
  options = "--carrier 100 --tolerance 1 --floor -20 --max-coefficient 3"
  expect_report(small_sweep(), options, "No peak is above the floor.")
}

test "a missing or malformed file is refused" with scenarios {
  with_sweep(file_of(1000, 500, [-90.0, -40.5])[..27], () => {
    expect run_command("x -c 1 -t 0 -f -80 -m 1")
      == CommandResult { exit_code: 1, stderr: "spurs: \"x\": no such file or folder\n" }
    expect run_command("in -c 1 -t 0 -f -80 -m 1") == CommandResult {
      exit_code: 1,
      stderr: "spurs: in: its header calls for 4 bytes of levels, but it has 3\n",
    }
  })
}

test "each kind of malformed file has its reason, and no part of a report" with scenarios {
  cases = [
    (copy "SWP2".bytes, "it isn't a sweep file, since it doesn't start with SWP1"),
    (copy "SWP1".bytes, "its header is cut short"),
    (small_sweep() + [0], "its header calls for 20 bytes of levels, but it has 21"),
    (file_of(0, 0, [-20.0]), "its bin width is 0"),
    (file_of(1_000_000_000_000_000_000, 1, [-20.0, -99.0]), "its frequencies go above 10^15 kHz"),
    (file_of(0, 1, [-20.0, -99.0, F32.nan()]), "the level of bin 2 isn't a number"),
  ]

  for (file, reason) in cases {
    with_sweep(file, () => {
      expect run_command("in -c 1 -t 0 -f -80 -m 1")
        == CommandResult { exit_code: 1, stderr: "spurs: in: {reason}\n" }
    })
  }
}

test "a wrong option is refused, with a message that names it" with scenarios {
  expect_refusals("", [
    ("-t 1 -f -80 -m 3", "--carrier"),
    ("-c 0 -t 1 -f -80 -m 3", "--carrier"),
    ("-c 5 -f -80 -m 3", "--tolerance"),
    ("-c 5 -t -1 -f -80 -m 3", "--tolerance"),
    ("-c 5 -t 0.0005 -f -80 -m 3", "--tolerance"),
    ("-c 5 -t 1000000000000000.001 -f -80 -m 3", "--tolerance"),
    ("-c 5 -t 1 -f nan -m 3", "--floor"),
    ("-c 5 -t 1 -f -80 -m -1", "--max-coefficient"),
    ("-c a=5 -c a=6 -t 1 -f -80 -m 3", "two carriers are called a"),
    ("-c DC=20 -t 1 -f -80 -m 3", "a carrier can't be called DC"),
    ("-c unexplained=20 -t 1 -f -80 -m 3", "a carrier can't be called unexplained"),
    ("-c 1000000000 -t 1 -f -80 -m 1000001", "above 10^15 kHz"),
  ])
}

test "a report that can't be written isn't taken for a success" with scenarios {
  with_sweep(small_sweep(), () => {
    process = start_command("in -c 100 -t 0 -f -80 -m 3")
    process.close_output()
    expect process.wait_for_exit(1m) == 3
  })
}

test "a carrier's own bound may be higher or lower than -m" with scenarios {
  peaks: List<(Size, F32)> = [(3, 40.0), (9, 64.0), (11, 42.0), (15, 35.0), (35, 51.0)]
  expected = """
     spur kHz  level  order  offset kHz  combination
    28000.000  40.00      7       0.000  7*f2
    34000.000  64.00      2       0.000  LO + f2
    36000.000  42.00      9       0.000  9*f2
    40000.000  35.00      -           -  unexplained
    60000.000  51.00      -           -  unexplained
    """
  options = "-c LO=30000 -c 4000 -t 10 -f 30 -m 2 -b f2=9 --bound LO=1"
  expect_report(sweep_with(25_000_000, 1_000_000, 38, peaks), options, expected)
}

test "a bound may have a sign or leading zeros, but no point or exponent" with scenarios {
  with_sweep(small_sweep(), () => {
    options = "in -c LO=1 -t 5 -f -80 -m 1 -b LO="
    for bound in ["+5", "-0", "00000000000000000000000000005"] {
      expect run_command("{options}{bound}").exit_code == 0
    }

    for bound in ["5.0", "1e1", "1_0", "0x10", "+", "+-1"] {
      expect run_command("{options}{bound}").exit_code == 2
    }
  })
}

test "the limit of 10^15 kHz counts each carrier's own bound" with scenarios {
  with_sweep(small_sweep(), () => {
    options = "in -c LO=1000000 -c 1 -t 0 -f -80 -m 1000000000000000000 -b LO=1000000000"
    expect run_command("{options} -b f2=0").exit_code == 0
    expect run_command("{options} -b f2=1").exit_code == 2
  })
}

test "a wrong bound is refused before the sweep is read" with scenarios {
  expect_refusals(two_carriers, [
    ("-b LO", "--bound"),
    ("-b =1", "--bound"),
    ("-b LO=", "--bound"),
    ("-b LO=-1", "--bound"),
    ("-b LO=1.5", "--bound"),
    ("-b LO=1000000000000000001", "--bound"),
    ("-b f1=1", "--bound names f1, but no carrier is called that"),
    ("-b lo=1", "--bound names lo"),
    ("-b f2=1 -b LO=1 -b f2=1", "--bound is given twice for f2"),
    ("-b LO=100000000000", "above 10^15 kHz"),
  ])
}

test "a wrong frequency or bound is refused with its carrier's name" with scenarios {
  expect_refusals(two_carriers, [
    ("-c SYNTH=26000 -b LO=2 -b SYNTH=1.5", "SYNTH"),
    ("-c SYNTH=26000 -b SYNTH=-1", "SYNTH"),
    ("-c SYNTH=26000 -c CLK=32.7681", "CLK"),
    ("-c SYNTH=26000 -c 0", "f4"),
    ("-c 1X=5", "1X=5"),
  ])
}

type Place = Int where 0 <= it <= 3

test "whatever is wrong with one carrier, the refusal names it and no other" (
  wrong: Place,
  are_named: [Bool; 4],
) with scenarios {
  given = ["LO", "RF", "SYNTH", "x_9"]
  names = List.filled_by(4, at => if are_named[at] { given[at] } else { "f{at + 1}" })
  name = names[wrong]
  values = ["", "-1", "1.0005", "x", "1=2", "99999999999999999999"]

  // Each mistake is the carrier's frequency, and any other options.
  var mistakes: List<(Text, Text)> = [("0", ""), ("1e15", ""), ("5", "-b {name}=1000000000000000")]
  for value in values.filter(typed => not typed.has('=') or are_named[wrong]) {
    mistakes.push((value, ""))
  }

  for option in ["-b", "-d"] {
    mistakes.extend([("5", "{option} {name}"), ("5", "{option} {name}=1 {option} {name}=1")])
    for value in values { mistakes.push(("5", "{option} {name}={value}")) }
  }

  scenarios.run(main, autostart: false, () => {
    for (frequency, options) in mistakes {
      var command = "in -t 1 -f 30 -m 2"
      for at in 0..4 {
        prefix = if are_named[at] { "{given[at]}=" } else { "" }
        command.add(" --carrier={prefix}{if at == wrong { frequency } else { "7" }}")
      }

      outcome = run_command("{command} {options}")
      expect outcome.exit_code == 2 and outcome.stdout == ""
      expect names.filter(known => outcome.stderr.contains(known)) == [name]
    }
  })
}

test "nothing above the highest order is shown, and the last one that's given counts"
    with scenarios {
  peaks: List<(Size, F32)> = [(1, 64.0), (13, 48.0), (17, 42.0), (27, 35.0), (31, 51.0)]
  expected = """
     spur kHz  level  order  offset kHz  combination
    26000.000  64.00      2       0.000  LO - REF
    38000.000  48.00      3       0.000  LO + 2*REF
    42000.000  42.00      -           -  unexplained
    52000.000  35.00      -           -  unexplained
    56000.000  51.00      3       0.000  2*LO - REF
    """
  for earlier in ["", "--max-order 0 ", "--max-order 9 "] {
    options = "{earlier}-c LO=30000 -c REF=4000 -t 10 -f 30 -m 5 --max-order 3"
    expect_report(sweep_with(25_000_000, 1_000_000, 38, peaks), options, expected)
  }
}

test "a wrong highest order is refused, and a right one doesn't relax the limit" with scenarios {
  expect_refusals(two_carriers, [
    ("--max-order -1", "--max-order"),
    ("--max-order 1.5", "--max-order"),
    ("--max-order 1000000000000000001", "--max-order"),
    ("--max-order 1 -b LO=100000000000", "above 10^15 kHz"),
  ])
}

test "each combination has its own window" with scenarios {
  expected = """
     spur kHz  level  order  offset kHz  window kHz  combination
    72520.000  48.00      3     -80.000      88.191  RF + DCDC - LO
    72640.000  56.00      3      40.000      88.191  RF + DCDC - LO
    72690.000  40.00      -           -           -  unexplained
    """
  carriers = "-c RF=915000 -c LO=844550 -c DCDC=2150"
  options = "{carriers} -t 10 -f 30 -m 5 -d RF=20ppm -d LO=20ppm -d DCDC=2% --max-order 5"
  file = sweep_with(72_490_000, 10_000, 23, [(3, 48.0), (15, 56.0), (20, 40.0)])
  expect_report(file, options, expected)
}

test "a drift is rounded up before it's multiplied, and may come before its carrier"
    with scenarios {
  expected = """
     spur kHz  level  order  offset kHz  window kHz  combination
    24999.995  50.00      2      -0.005       0.005  2*CLK
    25000.006  41.00      -           -           -  unexplained
    """
  options = "--drift CLK=0.1ppm -c CLK=12500 -t 0.001 -f 30 -m 3"
  expect_report(sweep_with(24_999_992, 1, 16, [(3, 50.0), (14, 41.0)]), options, expected)
}

test "a wide drift and a bound of 0 together" with scenarios {
  peaks: List<(Size, F32)> = [(0, 68.0), (7, 50.0), (9, 48.0), (13, 43.0), (20, 41.0), (23, 33.0)]
  expected = """
     spur kHz  level  order  offset kHz  window kHz  combination
        0.000  68.00      0       0.000       5.000  DC
     7000.000  50.00      2       0.000    1005.000  SW - REF
     9000.000  48.00      1   -1000.000    1005.000  SW
    13000.000  43.00      2       0.000    1005.000  SW + REF
    20000.000  41.00      2       0.000    2005.000  2*SW
    23000.000  33.00      3       0.000    2005.000  2*SW + REF
    """
  options = "-c SW=10000 -c REF=3000 -c USB=7000 -t 5 -f 30 -m 3 -d SW=1000 -d REF=0 -b USB=0"
  expect_report(sweep_with(0, 1_000_000, 24, peaks), options, expected)
}

test "a drift of 0 is enough to show the windows" with scenarios {
  expected = """
    spur kHz  level  order  offset kHz  window kHz  combination
       5.000  40.00      1       0.000       1.000  f1
    """
  expect_report(sweep_with(5000, 1, 1, [(0, 40.0)]), "-c 5 -t 1 -f 30 -m 1 -d f1=0", expected)
}

test "a drift may be a hertz less than its carrier, and counts towards the limit" with scenarios {
  with_sweep(small_sweep(), () => {
    options = "in -c LO=1000000 -t 10 -f -80 -m 2"
    expect run_command("{options} -d LO=999999.999").exit_code == 0
    expect run_command("{options} -b LO=1000000000 -d LO=0").exit_code == 0

    outcome = run_command("{options} -b LO=1000000000 -d LO=0.001")
    expect outcome.exit_code == 2 and outcome.stdout == ""
    expect outcome.stderr.contains("above 10^15 kHz")
  })
}

test "a wrong drift is refused before the sweep is read" with scenarios {
  expect_refusals(two_carriers, [
    ("-d LO", "--drift"),
    ("-d =5", "--drift"),
    ("-d LO=", "--drift for LO must be like"),
    ("-d LO=-1", "--drift for LO must be like"),
    ("-d LO=0.0005ppm", "--drift for LO must be like"),
    ("-d LO=99999999999999999999", "--drift for LO must be like"),
    ("-d f1=20ppm", "--drift names f1, but no carrier is called that"),
    ("-d LO=1 -d f2=1 -d LO=1", "--drift is given twice for LO"),
    ("-d f2=2150", "--drift for f2 must be less than its frequency"),
    ("-d f2=1000000ppm -b f2=0", "--drift for f2 must be less"),
    ("-d f2=9000000000000000%", "--drift for f2 must be less"),
    ("-c DCDC=2150 -d DCDC=100%", "--drift for DCDC must be less"),
    ("-c slow=0.001 -d slow=0.001ppm", "--drift for slow must be less"),
  ])
}

test "a tone and its skirt get one line, and an unexplained spur has its count too" with scenarios {
  peaks: List<(Size, F32)> = [
    (1, 33.0),
    (3, 40.0),
    (4, 35.0),
    (5, 64.0),
    (7, 41.0),
    (9, 35.0),
    (14, 42.0),
    (16, 33.0),
  ]
  expected = """
     spur kHz  level  ripples  order  offset kHz  combination
    70450.000  64.00        4      2       0.000  RF - LO
    70540.000  42.00        1      -           -  unexplained
    """
  options = "-c RF=915000 -c LO=844550 -t 10 -f 30 -m 3 --skirt 40"
  expect_report(sweep_with(70_400_000, 10_000, 21, peaks), options, expected)
}

test "the last skirt counts, and a peak that's a hertz beyond it keeps its line" with scenarios {
  peaks: List<(Size, F32)> = [(1, 33.0), (5, 64.0), (9, 35.0), (14, 42.0), (16, 33.0)]
  expected = """
     spur kHz  level  ripples  order  offset kHz  combination
    70410.000  33.00        0      -           -  unexplained
    70450.000  64.00        0      2       0.000  RF - LO
    70490.000  35.00        0      -           -  unexplained
    70540.000  42.00        1      -           -  unexplained
    """
  options = "-c RF=915000 -c LO=844550 -t 10 -f 30 -m 3 --skirt 500 --skirt 39.999"
  expect_report(sweep_with(70_400_000, 10_000, 21, peaks), options, expected)
}

test "a ripple is counted on the strongest peak near it, or the lower of two that tie"
    with scenarios {
  peaks: List<(Size, F32)> = [(1, 48.0), (3, 33.0), (6, 56.0), (13, 50.0), (17, 33.0), (19, 50.0)]
  expected = """
     spur kHz  level  ripples  order  offset kHz  combination
    26000.000  48.00        0      1       0.000  REF
    31000.000  56.00        1      2       0.000  REF + X
    38000.000  50.00        1      -           -  unexplained
    44000.000  50.00        0      -           -  unexplained
    """
  options = "-c REF=26000 -c X=5000 -t 0 -f 30 -m 2 --skirt 4000"
  expect_report(sweep_with(25_000_000, 1_000_000, 24, peaks), options, expected)
}

test "a flat top is measured from its middle, and levels are compared in full precision"
    with scenarios {
  peaks: List<(Size, F32)> = [
    (1, 40.0),
    (3, 40.0),
    (9, 56.0),
    (10, 56.0),
    (11, 56.0),
    (12, 56.0),
    (14, 33.0),
    (20, 48.0),
    (22, 48.03125),
  ]
  expected = """
     spur kHz  level  ripples  order  offset kHz  combination
    26000.000  40.00        1      1       0.000  REF
    35000.000  56.00        0      2       0.000  REF + X
    39000.000  33.00        0      -           -  unexplained
    47000.000  48.03        1      -           -  unexplained
    """
  options = "-c REF=26000 -c X=9000 -t 0 -f 30 -m 3 --skirt 3000"
  expect_report(sweep_with(25_000_000, 1_000_000, 26, peaks), options, expected)
}

test "a skirt changes no window, and a ripple gets no line even if it has a formula"
    with scenarios {
  peaks: List<(Size, F32)> = [(3, 48.0), (5, 33.0), (15, 40.0), (20, 56.0)]
  expected = """
     spur kHz  level  ripples  order  offset kHz  window kHz  combination
    72520.000  48.00        1      3     -80.000      88.191  RF + DCDC - LO
    72690.000  56.00        1      -           -           -  unexplained
    """
  options = "-c RF=915000 -c LO=844550 -c DCDC=2150 -t 10 -f 30 -m 5 "
    + "-d RF=20ppm -d LO=20ppm -d DCDC=2% --max-order 5 --skirt 50"
  expect_report(sweep_with(72_490_000, 10_000, 23, peaks), options, expected)
}

test "a skirt of 0 is enough to show the counts" with scenarios {
  peaks: List<(Size, F32)> = [(1, 40.0), (3, 50.0)]
  expected = """
     spur kHz  level  ripples  order  offset kHz  combination
    26000.000  40.00        0      1       0.000  REF
    28000.000  50.00        0      -           -  unexplained
    """
  options = "-c REF=26000 -t 0 -f 30 -m 1 --skirt 0"
  expect_report(sweep_with(25_000_000, 1_000_000, 5, peaks), options, expected)
}

test "a quiet sweep says so with a skirt too" with scenarios {
  file = sweep_with(25_000_000, 1_000_000, 5, [(1, 40.0), (3, 50.0)])
  expect_report(file, "-c REF=26000 -t 0 -f 50 -m 1 --skirt 5000", "No peak is above the floor.")
}

test "a skirt may be as wide as a tolerance, and span the widest sweep" with scenarios {
  expected = """
                spur kHz  level  ripples  order  offset kHz  combination
    1000000000000000.000  50.00        1      -           -  unexplained
    """
  file = sweep_with(0, 500_000_000_000_000_000, 3, [(0, 40.0), (2, 50.0)])
  expect_report(file, "-c 5 -t 0 -f 30 -m 1 --skirt 1e15", expected)
}

test "a wrong skirt is refused before the sweep is read" with scenarios {
  expect_refusals(two_carriers, [
    ("--skirt", "--skirt"),
    ("--skirt=", "--skirt"),
    ("--skirt 0.0005", "--skirt"),
    ("--skirt -1", "--skirt"),
    ("--skirt 2%", "--skirt"),
    ("--skirt 1000000000000000.001", "--skirt"),
  ])
}

test "a tolerance below half a bin gets a warning, and the same report" with scenarios {
  expected = """
     spur kHz  level  order  offset kHz  combination
    70454.096  64.00      -           -  unexplained
    """
  file = sweep_with(70_404_096, 10_000, 8, [(5, 64.0)])
  expect_output(file, "-c RF=915000 -c LO=844550 -t 3 -f 30 -m 3", expected, warning("5.000"))
}

test "half a bin is rounded down, and drift and a lack of bins make no difference" with scenarios {
  cases: List<(u64, Str, Text)> = [
    (10_000, "-t 5", ""),
    (10_000, "-t 4.999", warning("5.000")),
    (10_000, "-t 4.999 -d f1=20 --skirt 100", warning("5.000")),
    (10_001, "-t 5", ""),
    (1, "-t 0", ""),
    (3, "-t 0", warning("0.001")),
  ]

  for (bin_width, options, stderr) in cases {
    file = file_of(0, bin_width, [])
    expect_output(file, "-c 100 -f 30 -m 1 {options}", "No peak is above the floor.", stderr)
  }
}

test "a true product is explained, or I'm warned that it may not be" (
  width: u8,
  tolerance: u8,
  offset: u8,
) with scenarios {
  // The recorder puts the tone at 70,450 kHz in the nearest bin.
  bin_width = u64(width) + 1
  above_bin = u64(offset) % bin_width
  bin = if 2 * above_bin > bin_width { 2 } else { 1 }
  file = sweep_with(70_450_000 - above_bin - bin_width, bin_width, 4, [(bin, 64.0)])
  with_sweep(file, () => {
    kilohertz = to_kilohertz(tolerance)
    outcome = run_command("in -c RF=915000 -c LO=844550 -t {kilohertz} -f 30 -m 3")
    expect outcome.stdout.contains("RF - LO") or outcome.stderr.contains("may be missed")
  })
}
