// The option --skirt.
import server/scenarios
import /src/main { expect_report, sweep_with }

test "a tone and its skirt get one line, and an unexplained spur has its count too" with scenarios {
  peaks: List<(Size, F32)> = [
    (1, 33.0),
    (3, 40.0),
    (4, 35.0),
    (5, 64.0),
    (7, 41.0),
    (9, 35.0),
    (14, 42.0),
    (16, 33.0),
  ]
  expected = """
     spur kHz  level  ripples  order  offset kHz  combination
    70450.000  64.00        4      2       0.000  RF - LO
    70540.000  42.00        1      -           -  unexplained
    """
  options = "-c RF=915000 -c LO=844550 -t 10 -f 30 -m 3 --skirt 40"
  expect_report(sweep_with(70_400_000, 10_000, 21, peaks), options, expected)
}

test "the last skirt counts, and a peak that's a hertz beyond it keeps its line" with scenarios {
  peaks: List<(Size, F32)> = [(1, 33.0), (5, 64.0), (9, 35.0), (14, 42.0), (16, 33.0)]
  expected = """
     spur kHz  level  ripples  order  offset kHz  combination
    70410.000  33.00        0      -           -  unexplained
    70450.000  64.00        0      2       0.000  RF - LO
    70490.000  35.00        0      -           -  unexplained
    70540.000  42.00        1      -           -  unexplained
    """
  options = "-c RF=915000 -c LO=844550 -t 10 -f 30 -m 3 --skirt 500 --skirt 39.999"
  expect_report(sweep_with(70_400_000, 10_000, 21, peaks), options, expected)
}

test "a ripple is counted on the strongest peak near it, or the lower of two that tie"
    with scenarios {
  peaks: List<(Size, F32)> = [(1, 48.0), (3, 33.0), (6, 56.0), (13, 50.0), (17, 33.0), (19, 50.0)]
  expected = """
     spur kHz  level  ripples  order  offset kHz  combination
    26000.000  48.00        0      1       0.000  REF
    31000.000  56.00        1      2       0.000  REF + X
    38000.000  50.00        1      -           -  unexplained
    44000.000  50.00        0      -           -  unexplained
    """
  options = "-c REF=26000 -c X=5000 -t 0 -f 30 -m 2 --skirt 4000"
  expect_report(sweep_with(25_000_000, 1_000_000, 24, peaks), options, expected)
}

test "a ripple of a ripple is counted on the same line, however far off that is" with scenarios {
  peaks: List<(Size, F32)> = [(5, 68.0), (7, 56.0), (9, 50.0), (11, 42.0), (13, 35.0), (16, 33.0)]
  expected = """
     spur kHz  level  ripples  order  offset kHz  combination
    70450.000  68.00        4      2       0.000  RF - LO
    70560.000  33.00        0      -           -  unexplained
    """
  options = "-c RF=915000 -c LO=844550 -t 5 -f 30 -m 3 --skirt 20"
  expect_report(sweep_with(70_400_000, 10_000, 20, peaks), options, expected)
}

test "an end bin can be the stronger peak that makes a real spur a ripple" with scenarios {
  expected = """
     spur kHz  level  ripples  order  offset kHz  combination
    25000.000  56.00        0      -           -  unexplained
    54000.000  64.00        1      -           -  unexplained
    """
  file = sweep_with(25_000_000, 1_000_000, 30, [(0, 56.0), (27, 40.0), (29, 64.0)])
  expect_report(file, "-c REF=26000 -t 500 -f 30 -m 2 --skirt 3000", expected)
}

test "a flat top is measured from its middle, and levels are compared in full precision"
    with scenarios {
  peaks: List<(Size, F32)> = [
    (1, 40.0),
    (3, 40.0),
    (9, 56.0),
    (10, 56.0),
    (11, 56.0),
    (12, 56.0),
    (14, 33.0),
    (20, 48.0),
    (22, 48.03125),
  ]
  expected = """
     spur kHz  level  ripples  order  offset kHz  combination
    26000.000  40.00        1      1       0.000  REF
    35000.000  56.00        0      2       0.000  REF + X
    39000.000  33.00        0      -           -  unexplained
    47000.000  48.03        1      -           -  unexplained
    """
  options = "-c REF=26000 -c X=9000 -t 0 -f 30 -m 3 --skirt 3000"
  expect_report(sweep_with(25_000_000, 1_000_000, 26, peaks), options, expected)
}

test "a skirt changes no window, and a ripple gets no line even if it has a formula"
    with scenarios {
  peaks: List<(Size, F32)> = [(3, 48.0), (5, 33.0), (15, 40.0), (20, 56.0)]
  expected = """
     spur kHz  level  ripples  order  offset kHz  window kHz  combination
    72520.000  48.00        1      3     -80.000      88.191  RF + DCDC - LO
    72690.000  56.00        1      -           -           -  unexplained
    """
  options = "-c RF=915000 -c LO=844550 -c DCDC=2150 -t 10 -f 30 -m 5 "
    + "-d RF=20ppm -d LO=20ppm -d DCDC=2% --max-order 5 --skirt 50"
  expect_report(sweep_with(72_490_000, 10_000, 23, peaks), options, expected)
}

test "a skirt of 0 is enough to show the counts" with scenarios {
  peaks: List<(Size, F32)> = [(1, 40.0), (3, 50.0)]
  expected = """
     spur kHz  level  ripples  order  offset kHz  combination
    26000.000  40.00        0      1       0.000  REF
    28000.000  50.00        0      -           -  unexplained
    """
  options = "-c REF=26000 -t 0 -f 30 -m 1 --skirt 0"
  expect_report(sweep_with(25_000_000, 1_000_000, 5, peaks), options, expected)
}

test "a quiet sweep says so with a skirt too" with scenarios {
  file = sweep_with(25_000_000, 1_000_000, 5, [(1, 40.0), (3, 50.0)])
  expect_report(file, "-c REF=26000 -t 0 -f 50 -m 1 --skirt 5000", "No peak is above the floor.")
}

test "a skirt may be as wide as a tolerance, and span the widest sweep" with scenarios {
  expected = """
                spur kHz  level  ripples  order  offset kHz  combination
    1000000000000000.000  50.00        1      -           -  unexplained
    """
  file = sweep_with(0, 500_000_000_000_000_000, 3, [(0, 40.0), (2, 50.0)])
  expect_report(file, "-c 5 -t 0 -f 30 -m 1 --skirt 1e15", expected)
}
