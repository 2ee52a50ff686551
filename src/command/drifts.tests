// Drifts, and the windows that they give.
import server/scenarios { run_command }
import /src/main { expect_report, small_sweep, sweep_with, with_sweep }

test "each combination has its own window" with scenarios {
  expected = """
     spur kHz  level  order  offset kHz  window kHz  combination
    72520.000  48.00      3     -80.000      88.191  RF + DCDC - LO
    72640.000  56.00      3      40.000      88.191  RF + DCDC - LO
    72690.000  40.00      -           -           -  unexplained
    """
  carriers = "-c RF=915000 -c LO=844550 -c DCDC=2150"
  options = "{carriers} -t 10 -f 30 -m 5 -d RF=20ppm -d LO=20ppm -d DCDC=2% --max-order 5"
  file = sweep_with(72_490_000, 10_000, 23, [(3, 48.0), (15, 56.0), (20, 40.0)])
  expect_report(file, options, expected)
}

test "a drift is rounded up before it's multiplied, and may come before its carrier"
    with scenarios {
  expected = """
     spur kHz  level  order  offset kHz  window kHz  combination
    24999.995  50.00      2      -0.005       0.005  2*CLK
    25000.006  41.00      -           -           -  unexplained
    """
  options = "--drift CLK=0.1ppm -c CLK=12500 -t 0.001 -f 30 -m 3"
  expect_report(sweep_with(24_999_992, 1, 16, [(3, 50.0), (14, 41.0)]), options, expected)
}

test "a wide drift and a bound of 0 together" with scenarios {
  peaks: List<(Size, F32)> = [(0, 68.0), (7, 50.0), (9, 48.0), (13, 43.0), (20, 41.0), (23, 33.0)]
  expected = """
     spur kHz  level  order  offset kHz  window kHz  combination
        0.000  68.00      0       0.000       5.000  DC
     7000.000  50.00      2       0.000    1005.000  SW - REF
     9000.000  48.00      1   -1000.000    1005.000  SW
    13000.000  43.00      2       0.000    1005.000  SW + REF
    20000.000  41.00      2       0.000    2005.000  2*SW
    23000.000  33.00      3       0.000    2005.000  2*SW + REF
    """
  options = "-c SW=10000 -c REF=3000 -c USB=7000 -t 5 -f 30 -m 3 -d SW=1000 -d REF=0 -b USB=0"
  expect_report(sweep_with(0, 1_000_000, 24, peaks), options, expected)
}

test "a combination that's stated to be below 0 Hz may drift above it" with scenarios {
  expected = """
    spur kHz  level  order  offset kHz  window kHz  combination
    1000.000  48.00      2    1200.000    1400.000  SW - CLK
    4000.000  40.00      -           -           -  unexplained
    """
  options = "-c SW=10000 -c CLK=10200 -t 500 -f 30 -m 1 -d SW=900"
  expect_report(sweep_with(0, 1_000_000, 6, [(1, 48.0), (4, 40.0)]), options, expected)
}

test "a drift of 0 is enough to show the windows" with scenarios {
  expected = """
    spur kHz  level  order  offset kHz  window kHz  combination
       5.000  40.00      1       0.000       1.000  f1
    """
  expect_report(sweep_with(5000, 1, 1, [(0, 40.0)]), "-c 5 -t 1 -f 30 -m 1 -d f1=0", expected)
}

test "a drift may be a hertz less than its carrier, and counts towards the limit" with scenarios {
  with_sweep(small_sweep(), () => {
    options = "in -c LO=1000000 -t 10 -f -80 -m 2"
    expect run_command("{options} -d LO=999999.999").exit_code == 0
    expect run_command("{options} -b LO=1000000000 -d LO=0").exit_code == 0

    outcome = run_command("{options} -b LO=1000000000 -d LO=0.001")
    expect outcome.exit_code == 2 and outcome.stdout == ""
    expect outcome.stderr.contains("above 10^15 kHz")
  })
}
