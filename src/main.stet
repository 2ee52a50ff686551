// The command: it reads the options and the sweep file, and prints the report.
import cli
import io
import system
import ./carrier { Name }
import ./hertz { Hertz, Kilohertz, to_kilohertz }
import ./mixing { Bound, Mixer, Order }
import ./refusal { Refusal }
import ./report { Layout }
import ./setup { Choices, Setup, is_mixer_of, is_searchable, name_and_value }
import ./survey { Spur }
import ./sweep { Sweep }
import ./sweep_file

// Explains each spur in a sweep as the lowest-order combination of known carriers.
//
// A combination fits if the spur is within its window: the tolerance, plus each carrier's drift
// times its absolute coefficient. NAME is what the report calls a carrier, as in LO or f2.
//
// Drift without --max-order finds a formula for almost anything, since windows grow with the order.
//
// With --skirt, a peak within KHZ of a stronger one is a ripple, even if it's a real sideband. It
// gets no line, and is counted with the strongest peak within KHZ of it.
data Options {
  file: cli.File,
  carriers: Carriers,      // a known carrier in kHz, as in LO=2400000 or 32.768
  tolerance: Distance,     // how far a combination may be from its spur before drift, in kHz
  floor: Floor,            // ignore peaks at or below this level
  max_coefficient: Bound,  // the largest multiple of any one carrier
  bounds: List<Text>,      // one carrier's own -m, higher or lower; 0 leaves it out
  drifts: List<Text>,      // how far one carrier may be off, as in 43 (kHz), 20ppm or 2%
  max_order: Order?,       // the highest order of any combination, even a plain harmonic
  skirt: Distance?,        // count a peak this near a stronger one as a ripple, in kHz
}

// std/cli's refusals only name the option, so all that's about one carrier is taken as text.
type Carriers = List<Text> where it.size > 0
type Distance = Kilohertz where 0 <= it.units <= hertz.max_hertz, "must be from 0 to 10^15"
type Floor = F64 where not it.is_nan(), "must be a number"

Options is cli.Cli {
  file as "SWEEP",
  carriers as "-c --carrier CARRIER",
  tolerance as "-t --tolerance KHZ",
  floor as "-f --floor LEVEL",
  max_coefficient as "-m --max-coefficient N",
  bounds as "-b --bound NAME=N",
  drifts as "-d --drift NAME=AMOUNT",
  max_order as "--max-order N",
  skirt as "--skirt KHZ"
}

fn Options.choices(self) -> Choices {
  claim result.carriers == @carriers and result.max_coefficient == @max_coefficient
  claim result.bounds == @bounds.map(name_and_value)
  claim result.drifts == @drifts.map(name_and_value)
  claim result.tolerance == @tolerance.units and result.max_order == @max_order

  Choices {
    carriers: @carriers,
    max_coefficient: @max_coefficient,
    bounds: @bounds.map(name_and_value),
    drifts: @drifts.map(name_and_value),
    tolerance: @tolerance.units,
    max_order: @max_order,
  }
}

data Output { report: Text, warning: Text? }

fn run(options: Options) -> Output {
  claim before sweep_file.read(path) { path == options.file.path() }
  claim if succeeds {
    any sweep_file.read(_) returned file {
      is_report(result.report, options, file) and is_warning(result.warning, options, file)
    }
  }

  // Nothing is refused without cause.
  claim sweep_file.read.calls.size == if is_searchable(options.choices()) { 1 } else { 0 }
  claim succeeds
    == (is_searchable(options.choices())
      and any sweep_file.read(_) returned file { sweep.is_well_formed(file) })

  Setup { mixer, names } = setup.read(options.choices())
  recorded = sweep.decode(sweep_file.read(options.file.path()))
  spurs = survey.find_spurs(recorded, options.floor, options.skirt?.units else 0, mixer)
  layout = Layout {
    has_ripples: options.skirt is not none,
    has_windows: not options.drifts.is_empty(),
  }

  is_too_tight = mixer.tolerance < recorded.half_bin()
  Output {
    report: report.table_of(spurs, mixer, names, layout),
    warning: if is_too_tight { tolerance_warning(recorded.half_bin()) } else { none },
  }
}

fn tolerance_warning(half_bin: Hertz) -> Text {
  "spurs: warning: true products may be missed, "
    + "since the tolerance is less than half a bin, which is {to_kilohertz(half_bin)} kHz"
}

// There's a warning exactly if the tolerance is less than half of this file's bin width.
spec fn is_warning(warning: Text?, options: Options, file: [u8]) -> Bool {
  any recorded: Sweep {
    half = recorded.bin_width / 2
    recorded.is_stored_in(file)
      and (warning is not none) == (options.tolerance.units < half)
      and if warning is some(text) { text == tolerance_warning(half) }
  }
}

// Whether the text is the table of this file's spurs, for exactly the options that were given.
spec fn is_report(text: Str, options: Options, file: [u8]) -> Bool {
  skirt = if options.skirt is some(given) { given.units } else { 0 }
  layout = Layout { has_ripples: options.skirt is not none, has_windows: options.drifts.size > 0 }
  any mixer: Mixer {
    any names: List<Name> {
      is_mixer_of(mixer, options.choices(), names) and any recorded: Sweep {
        recorded.is_stored_in(file) and any spurs: List<Spur> {
          survey.are_spurs_of(spurs, recorded, options.floor, skirt, mixer)
            and report.is_table_of(text, spurs, mixer, names, layout)
        }
      }
    }
  }
}

fn report_error(exit_code: u8, message: Str) -> u8 {
  io.report(exit_code, "spurs: {system.unquoted_line(message)}")
}

fn main() -> u8 {
  // All that's printed, apart from the help, is one whole report for the command line's options.
  claim never uses Stdout except [io.write_stdout, cli.read, cli.report]
  claim cli.read<Options>.calls.size == 1
  claim before cli.report(_) { cli.read<Options> failed _ }
  claim io.write_stdout.calls.size <= 1
  claim before io.write_stdout(bytes) {
    any cli.read<Options>(_, _, _, _, _) returned options {
      any run(given) returned output { identical(given, options) and bytes == output.report.bytes }
    }
  }

  // Once the options are read, the exit code is 0 exactly if the report was written.
  claim after cli.read<Options>(_, _, _, _, _) returned _ {
    run called and (result == 0) == io.write_stdout returned _
  }

  claim after run(_) returned _ { io.write_stdout called }
  claim if sweep.decode failed _ or sweep_file.read failed _ { result == 1 }
  claim if setup.read failed _ { result == 2 }
  claim if io.write_stdout failed _ { result == 3 }

  // A warning is written once, and only by a run that has a report.
  claim before io.print_error(text) {
    any run(_) returned output { output.warning == text }
  }

  claim after run(_) returned output {
    io.print_error.calls.size == if output.warning is none { 0 } else { 1 }
  }

  options = cli.read<Options>("spurs") catch e { return cli.report(e) }
  output = run(options) catch e {
    return match e {
      Refusal(reason) => report_error(2, reason.text())
      io.Error(reason) => report_error(1, "{reason}")
      sweep.Malformed(reason) => report_error(1, "{options.file}: {reason}")
    }
  }

  if output.warning is some(warning) { io.print_error(warning) }
  io.write_stdout(output.report) catch e { return report_error(3, "the report is incomplete: {e}") }
  0
}
