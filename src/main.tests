// These tests run the real main on a simulated machine.
import server/scenarios { CommandResult, run_command, start_command, write_file }
import ./recorder { file_of }

// Runs a test's commands on a machine that has this sweep in the file "in".
fn with_sweep(file: [u8], scene: fn()) {
  scenarios.run(main, autostart: false, () => {
    write_file("in", file)
    scene()
  })
}

// It has peaks at 0, 20, 50 and 80 kHz.
fn small_sweep() -> List<u8> {
  file_of(0, 10_000, [-20.0, -99.0, -40.5, -99.0, -99.0, -61.25, -99.0, -99.0, -70.0, -99.0])
}

test "each spur is explained, or reported as unexplained" with scenarios {
  expected = """
    spur kHz   level  order  offset kHz  combination
       0.000  -20.00      0       0.000  DC
      20.000  -40.50      2      -0.250  f2 - LO
      50.000  -61.25      -           -  unexplained
      80.000  -70.00      3       0.250  2*LO - f2
    """
  with_sweep(small_sweep(), () => {
    expect run_command("in -c LO=100 -c 120.25 -t 0.25 -f -80 -m 3")
      == CommandResult { stdout: "{expected}\n" }
  })
}

test "an overloaded bin is a spur like any other" with scenarios {
  with_sweep(file_of(5000, 1, [F32.infinity(), -F32.infinity()]), () => {
    expect run_command("in -c 5 -t 0 -f -80 -m 1").stdout
      .ends_with("Infinity      1       0.000  f1\n")
  })
}

test "a quiet sweep says so" with scenarios {
  with_sweep(small_sweep(), () => {
    expect run_command("in --carrier 100 --tolerance 1 --floor -20 --max-coefficient 3")
      == CommandResult { stdout: "No peak is above the floor.\n" }
  })
}

test "a missing or malformed file is refused" with scenarios {
  with_sweep(file_of(1000, 500, [-90.0, -40.5])[..27], () => {
    expect run_command("x -c 1 -t 0 -f -80 -m 1")
      == CommandResult { exit_code: 1, stderr: "spurs: \"x\": no such file or folder\n" }
    expect run_command("in -c 1 -t 0 -f -80 -m 1") == CommandResult {
      exit_code: 1,
      stderr: "spurs: in: its header calls for 4 bytes of levels, but it has 3\n",
    }
  })
}

test "each kind of malformed file has its reason, and no part of a report" with scenarios {
  cases = [
    (copy "SWP2".bytes, "it isn't a sweep file, since it doesn't start with SWP1"),
    (copy "SWP1".bytes, "its header is cut short"),
    (small_sweep() + [0], "its header calls for 20 bytes of levels, but it has 21"),
    (file_of(0, 0, [-20.0]), "its bin width is 0"),
    (file_of(1_000_000_000_000_000_000, 1, [-20.0, -99.0]), "its frequencies go above 10^15 kHz"),
    (file_of(0, 1, [-20.0, -99.0, F32.nan()]), "the level of bin 2 isn't a number"),
  ]

  for (file, reason) in cases {
    with_sweep(file, () => {
      expect run_command("in -c 1 -t 0 -f -80 -m 1")
        == CommandResult { exit_code: 1, stderr: "spurs: in: {reason}\n" }
    })
  }
}

test "a wrong option is refused, with a message that names it" with scenarios {
  cases = [
    ("-t 1 -f -80 -m 3", "--carrier"),
    ("-c 0 -t 1 -f -80 -m 3", "--carrier"),
    ("-c 5 -f -80 -m 3", "--tolerance"),
    ("-c 5 -t -1 -f -80 -m 3", "--tolerance"),
    ("-c 5 -t 0.0005 -f -80 -m 3", "--tolerance"),
    ("-c 5 -t 1000000000000000.001 -f -80 -m 3", "--tolerance"),
    ("-c 5 -t 1 -f nan -m 3", "--floor"),
    ("-c 5 -t 1 -f -80 -m -1", "--max-coefficient"),
    ("-c a=5 -c a=6 -t 1 -f -80 -m 3", "two carriers are called a"),
    ("-c DC=20 -t 1 -f -80 -m 3", "a carrier can't be called DC"),
    ("-c unexplained=20 -t 1 -f -80 -m 3", "a carrier can't be called unexplained"),
    ("-c 1000000000 -t 1 -f -80 -m 1000001", "above 10^15 kHz"),
  ]

  with_sweep(small_sweep(), () => {
    for (options, message) in cases {
      outcome = run_command("in {options}")
      expect outcome.exit_code == 2 and outcome.stdout == ""
      expect outcome.stderr.contains(message)
    }
  })
}

test "a report that can't be written isn't taken for a success" with scenarios {
  with_sweep(small_sweep(), () => {
    process = start_command("in -c 100 -t 0 -f -80 -m 3")
    process.close_output()
    expect process.wait_for_exit(1m) == 3
  })
}
