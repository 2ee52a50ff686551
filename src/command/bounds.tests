// Each carrier's own bound, and the highest order.
import server/scenarios { run_command }
import /src/main { expect_report, small_sweep, sweep_with, with_sweep }

test "a carrier's own bound may be higher or lower than -m" with scenarios {
  peaks: List<(Size, F32)> = [(3, 40.0), (9, 64.0), (11, 42.0), (15, 35.0), (35, 51.0)]
  expected = """
     spur kHz  level  order  offset kHz  combination
    28000.000  40.00      7       0.000  7*f2
    34000.000  64.00      2       0.000  LO + f2
    36000.000  42.00      9       0.000  9*f2
    40000.000  35.00      -           -  unexplained
    60000.000  51.00      -           -  unexplained
    """
  options = "-c LO=30000 -c 4000 -t 10 -f 30 -m 2 -b f2=9 --bound LO=1"
  expect_report(sweep_with(25_000_000, 1_000_000, 38, peaks), options, expected)
}

test "a bound may have a sign or leading zeros, but no point or exponent" with scenarios {
  with_sweep(small_sweep(), () => {
    options = "in -c LO=1 -t 5 -f -80 -m 1 -b LO="
    for bound in ["+5", "-0", "00000000000000000000000000005"] {
      expect run_command("{options}{bound}").exit_code == 0
    }

    for bound in ["5.0", "1e1", "1_0", "0x10", "+", "+-1"] {
      expect run_command("{options}{bound}").exit_code == 2
    }
  })
}

test "the limit of 10^15 kHz counts each carrier's own bound" with scenarios {
  with_sweep(small_sweep(), () => {
    options = "in -c LO=1000000 -c 1 -t 0 -f -80 -m 1000000000000000000 -b LO=1000000000"
    expect run_command("{options} -b f2=0").exit_code == 0
    expect run_command("{options} -b f2=1").exit_code == 2
  })
}

test "nothing above the highest order is shown, and the last one that's given counts"
    with scenarios {
  peaks: List<(Size, F32)> = [(1, 64.0), (13, 48.0), (17, 42.0), (27, 35.0), (31, 51.0)]
  expected = """
     spur kHz  level  order  offset kHz  combination
    26000.000  64.00      2       0.000  LO - REF
    38000.000  48.00      3       0.000  LO + 2*REF
    42000.000  42.00      -           -  unexplained
    52000.000  35.00      -           -  unexplained
    56000.000  51.00      3       0.000  2*LO - REF
    """
  for earlier in ["", "--max-order 0 ", "--max-order 9 "] {
    options = "{earlier}-c LO=30000 -c REF=4000 -t 10 -f 30 -m 5 --max-order 3"
    expect_report(sweep_with(25_000_000, 1_000_000, 38, peaks), options, expected)
  }
}
