// The command: it reads the options and the sweep file, and prints the report.
import cli
import io
import system
import ./hertz { to_kilohertz }
import ./peaks
import ./sweep

// Lists the spurs in a sweep.
data Options {
  file: cli.File,
  floor: F64,  // ignore peaks at or below this level
}

Options is cli.Cli { file as "SWEEP", floor as "-f --floor LEVEL" }

fn report_error(exit_code: u8, message: Str) -> u8 {
  io.report(exit_code, "spurs: {system.unquoted_line(message)}")
}

fn main() -> u8 {
  options = cli.read<Options>("spurs") catch e { return cli.report(e) }
  recorded = sweep.decode(io.read(options.file.path())) catch e {
    return match e {
      io.Error(reason) => report_error(1, "{reason}")
      sweep.Malformed(reason) => report_error(1, "{options.file}: {reason}")
    }
  }

  for peak in peaks.find(recorded.levels, options.floor) {
    bin = peak.middle()
    Console.print("{to_kilohertz(recorded.frequency(bin))} {recorded.levels[bin]}")
  }

  0
}
