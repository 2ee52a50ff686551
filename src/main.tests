// These tests run the real main on a simulated machine. Those in src/command/ do too, with a file
// for each subject, and share the helpers here.
import server/scenarios { CommandResult, run_command, start_command, write_file }
import ./recorder { file_of }

pub fn with_no_sweep(scene: fn()) { scenarios.run(main, autostart: false, scene) }

// Runs a test's commands on a machine that has this sweep in the file "in".
pub fn with_sweep(file: [u8], scene: fn()) {
  with_no_sweep(() => {
    write_file("in", file)
    scene()
  })
}

// It has peaks at 0, 20, 50 and 80 kHz.
pub fn small_sweep() -> List<u8> {
  file_of(0, 10_000, [-20.0, -99.0, -40.5, -99.0, -99.0, -61.25, -99.0, -99.0, -70.0, -99.0])
}

// A sweep at the level 20, apart from these bins.
pub fn sweep_with(start: u64, bin_width: u64, bins: Size, peaks: [(Size, F32)]) -> List<u8> {
  var levels = List.filled(bins, F32(20.0))
  for (bin, level) in peaks { levels[bin] = level }
  file_of(start, bin_width, levels)
}

pub fn warning(half_bin: Str) -> Text {
  "spurs: warning: true products may be missed, "
    + "since the tolerance is less than half a bin, which is {half_bin} kHz\n"
}

// The warning that these options call for on this sweep, or "" if they call for none.
fn due_warning(file: [u8], options: Str) -> Text {
  words = options.words().list()
  at = words.find_where(word => word is "-t" | "--tolerance") else panic("it's required")
  tolerance = Kilohertz.read(words[at + 1]) else panic("it's a number")
  half_bin = Int(file.load_le64(12) / 2)
  if tolerance.units < half_bin { warning(to_kilohertz(half_bin).text()) } else { "" }
}

pub fn expect_output(file: [u8], options: Str, report: Str, stderr: Str) {
  with_sweep(file, () => {
    expect run_command("in {options}") == CommandResult { stdout: "{report}\n", stderr }
  })
}

// For tests that aren't about the warning, which many of their coarse sweeps get.
pub fn expect_report(file: [u8], options: Str, report: Str) {
  expect_output(file, options, report, due_warning(file, options))
}

test "each spur is explained, or reported as unexplained" with scenarios {
  expected = """
    spur kHz   level  order  offset kHz  combination
       0.000  -20.00      0       0.000  DC
      20.000  -40.50      2      -0.250  f2 - LO
      50.000  -61.25      -           -  unexplained
      80.000  -70.00      3       0.250  2*LO - f2
    """
  expect_report(small_sweep(), "-c LO=100 -c 120.25 -t 0.25 -f -80 -m 3", expected)
}

test "a tie goes to the carrier that's listed first, even if another is closer" with scenarios {
  expected = """
     spur kHz  level  order  offset kHz  combination
    26000.000  50.00      1    -400.000  FAR
    52000.000  42.00      2    -400.000  FAR + NEAR
    """
  file = sweep_with(25_000_000, 1_000_000, 30, [(1, 50.0), (27, 42.0)])
  expect_report(file, "-c FAR=26400 -c NEAR=26000 -t 500 -f 30 -m 2", expected)
}

test "a flat top of any width is one spur, and a ledge is none" with scenarios {
  var peaks: List<(Size, F32)> = [(1, 40.125), (53, 41.0), (54, 41.0), (55, 51.0)]
  for bin in 4..=51 { peaks.push((bin, 35.0)) }

  expected = """
     spur kHz  level  order  offset kHz  combination
    26000.000  40.13      1       0.000  REF
    52000.000  35.00      2       0.000  2*REF
    80000.000  51.00      -           -  unexplained
    """
  file = sweep_with(25_000_000, 1_000_000, 58, peaks)
  expect_report(file, "-c REF=26000 -t 500 -f 30 -m 3", expected)
}

test "an overloaded bin is a spur like any other" with scenarios {
  with_sweep(file_of(5000, 1, [F32.infinity(), -F32.infinity()]), () => {
    expect run_command("in -c 5 -t 0 -f -80 -m 1").stdout
      .ends_with("Infinity      1       0.000  f1\n")
  })
}

test "a quiet sweep says so" with scenarios {
  options = "--carrier 100 --tolerance 1 --floor -20 --max-coefficient 3"
  expect_report(small_sweep(), options, "No peak is above the floor.")
}

test "a missing or malformed file is refused" with scenarios {
  with_sweep(file_of(1000, 500, [-90.0, -40.5])[..27], () => {
    expect run_command("x -c 1 -t 0 -f -80 -m 1")
      == CommandResult { exit_code: 1, stderr: "spurs: \"x\": no such file or folder\n" }
    expect run_command("in -c 1 -t 0 -f -80 -m 1") == CommandResult {
      exit_code: 1,
      stderr: "spurs: in: its header calls for 4 bytes of levels, but it has 3\n",
    }
  })
}

test "each kind of malformed file has its reason, and no part of a report" with scenarios {
  cases = [
    (copy "SWP2".bytes, "it isn't a sweep file, since it doesn't start with SWP1"),
    (copy "SWP1".bytes, "its header is cut short"),
    (small_sweep() + [0], "its header calls for 20 bytes of levels, but it has 21"),
    (file_of(0, 0, [-20.0]), "its bin width is 0"),
    (file_of(1_000_000_000_000_000_000, 1, [-20.0, -99.0]), "its frequencies go above 10^15 kHz"),
    (file_of(0, 1, [-20.0, -99.0, F32.nan()]), "the level of bin 2 isn't a number"),
  ]

  for (file, reason) in cases {
    with_sweep(file, () => {
      expect run_command("in -c 1 -t 0 -f -80 -m 1")
        == CommandResult { exit_code: 1, stderr: "spurs: in: {reason}\n" }
    })
  }
}

test "a malformed file gets only its refusal, even if the tolerance is too tight" with scenarios {
  with_sweep(sweep_with(25_000_000, 1_000_000, 5, [(1, 40.0)])[..33], () => {
    expect run_command("in -c REF=26000 -t 0 -f 30 -m 1") == CommandResult {
      exit_code: 1,
      stderr: "spurs: in: its header calls for 10 bytes of levels, but it has 9\n",
    }
  })
}

test "a report that can't be written isn't taken for a success" with scenarios {
  with_sweep(small_sweep(), () => {
    process = start_command("in -c 100 -t 0 -f -80 -m 3")
    process.close_output()
    expect process.wait_for_exit(1m) == 3
  })
}
