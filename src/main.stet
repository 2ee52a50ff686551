// The command: it reads the options and the sweep file, and prints the report.
import cli
import io
import system
import ./carrier { Carrier }
import ./hertz { Kilohertz }
import ./mixing { Limits, Mixer }
import ./report
import ./survey
import ./sweep

// Explains each spur in a sweep as the lowest-order combination of known carriers.
data Options {
  file: cli.File,
  carriers: Carriers,             // a known carrier in kHz, as in LO=2400000 or 32.768
  tolerance: Tolerance,           // how far a combination may be from its spur, in kHz
  floor: Floor,                   // ignore peaks at or below this level
  max_coefficient: mixing.Bound,  // the largest multiple of any one carrier
}

type Carriers = List<Carrier> where it.size > 0
type Tolerance = Kilohertz where 0 <= it.units <= hertz.max_hertz, "must be from 0 to 10^15"
type Floor = F64 where not it.is_nan(), "must be a number"

Options is cli.Cli {
  file as "SWEEP",
  carriers as "-c --carrier CARRIER",
  tolerance as "-t --tolerance KHZ",
  floor as "-f --floor LEVEL",
  max_coefficient as "-m --max-coefficient N"
}

fn run(options: Options) -> Text {
  names = carrier.names_of(options.carriers)
  limits = Limits { max_coefficient: options.max_coefficient, tolerance: options.tolerance.units }
  mixer = Mixer(options.carriers.map(given => given.frequency), limits)

  recorded = sweep.decode(io.read(options.file.path()))
  report.table_of(survey.find_spurs(recorded, options.floor, mixer), mixer, names)
}

fn report_error(exit_code: u8, message: Str) -> u8 {
  io.report(exit_code, "spurs: {system.unquoted_line(message)}")
}

fn main() -> u8 {
  options = cli.read<Options>("spurs") catch e { return cli.report(e) }
  text = run(options) catch e {
    return match e {
      carrier.RepeatedName(repeated) => report_error(2, "two carriers are called {repeated.name}")
      mixing.Unsearchable(reason) => report_error(2, reason.message)
      io.Error(reason) => report_error(1, "{reason}")
      sweep.Malformed(reason) => report_error(1, "{options.file}: {reason}")
    }
  }

  io.write_stdout(text) catch e { return report_error(3, "the report is incomplete: {e}") }
  0
}
