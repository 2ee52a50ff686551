// These tests run the real main on a simulated machine.
import server/scenarios { CommandResult, run_command, write_file }
import ./recorder { file_of }

// Runs a test's commands on a machine that has this sweep in the file "in".
fn with_sweep(file: [u8], scene: fn()) {
  scenarios.run(main, autostart: false, () => {
    write_file("in", file)
    scene()
  })
}

test "the peaks are listed" with scenarios {
  with_sweep(file_of(1000, 500, [-90.0, -40.5]), () => {
    expect run_command("in -f -80") == CommandResult { stdout: "1.500 -40.5\n" }
  })
}

test "a missing or malformed file is refused" with scenarios {
  with_sweep(file_of(1000, 500, [-90.0, -40.5])[..27], () => {
    expect run_command("x -f -80")
      == CommandResult { exit_code: 1, stderr: "spurs: \"x\": no such file or folder\n" }
    expect run_command("in -f -80") == CommandResult {
      exit_code: 1,
      stderr: "spurs: in: its header calls for 4 bytes of levels, but it has 3\n",
    }
  })
}
