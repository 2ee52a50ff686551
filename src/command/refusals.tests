// Wrong options, which are refused before the sweep is read.
import server/scenarios { run_command }
import /src/main { with_no_sweep }

const two_carriers = "-c LO=30000 -c 2150 -t 10 -f 30 -m 2"

type Place = Int where 0 <= it <= 3

// Each case is some more options, and a part of their refusal. There's no sweep, so a command that
// got as far as reading it would exit with 1.
fn expect_refusals(options: Str, cases: [(Str, Str)]) {
  with_no_sweep(() => {
    for (more, message) in cases {
      outcome = run_command("in {options} {more}")
      expect outcome.exit_code == 2 and outcome.stdout == ""
      expect outcome.stderr.contains(message)
    }
  })
}

test "a wrong option is refused, with a message that names it" with scenarios {
  expect_refusals("", [
    ("-t 1 -f -80 -m 3", "--carrier"),
    ("-c 0 -t 1 -f -80 -m 3", "--carrier"),
    ("-c 5 -f -80 -m 3", "--tolerance"),
    ("-c 5 -t -1 -f -80 -m 3", "--tolerance"),
    ("-c 5 -t 0.0005 -f -80 -m 3", "--tolerance"),
    ("-c 5 -t 1000000000000000.001 -f -80 -m 3", "--tolerance"),
    ("-c 5 -t 1 -f nan -m 3", "--floor"),
    ("-c 5 -t 1 -f -80 -m -1", "--max-coefficient"),
    ("-c a=5 -c a=6 -t 1 -f -80 -m 3", "two carriers are called a"),
    ("-c DC=20 -t 1 -f -80 -m 3", "a carrier can't be called DC"),
    ("-c unexplained=20 -t 1 -f -80 -m 3", "a carrier can't be called unexplained"),
    ("-c 1000000000 -t 1 -f -80 -m 1000001", "above 10^15 kHz"),
  ])
}

test "a wrong frequency or bound is refused with its carrier's name" with scenarios {
  expect_refusals(two_carriers, [
    ("-c SYNTH=26000 -b LO=2 -b SYNTH=1.5", "SYNTH"),
    ("-c SYNTH=26000 -b SYNTH=-1", "SYNTH"),
    ("-c SYNTH=26000 -c CLK=32.7681", "CLK"),
    ("-c SYNTH=26000 -c 0", "f4"),
    ("-c 1X=5", "1X=5"),
  ])
}

test "a name can't be the one that another carrier has from its place" with scenarios {
  expect_refusals("-t 500 -f 30 -m 1", [("-c f2=26000 -c 2150", "two carriers are called f2")])
}

test "a total that's too high is blamed on the carrier that adds the most" with scenarios {
  expect_refusals("-c LO=400000000000000 -c SYNTH=100000000000000 -t 500 -f 30 -m 1", [
    ("-b SYNTH=7", "SYNTH adds the most"),
  ])
}

test "a wrong bound is refused before the sweep is read" with scenarios {
  expect_refusals(two_carriers, [
    ("-b LO", "--bound"),
    ("-b =1", "--bound"),
    ("-b LO=", "--bound"),
    ("-b LO=-1", "--bound"),
    ("-b LO=1.5", "--bound"),
    ("-b LO=1000000000000000001", "--bound"),
    ("-b f1=1", "--bound names f1, but no carrier is called that"),
    ("-b lo=1", "--bound names lo"),
    ("-b f2=1 -b LO=1 -b f2=1", "--bound is given twice for f2"),
    ("-b LO=100000000000", "above 10^15 kHz"),
  ])
}

test "a wrong drift is refused before the sweep is read" with scenarios {
  expect_refusals(two_carriers, [
    ("-d LO", "--drift"),
    ("-d =5", "--drift"),
    ("-d LO=", "--drift for LO must be like"),
    ("-d LO=-1", "--drift for LO must be like"),
    ("-d LO=0.0005ppm", "--drift for LO must be like"),
    ("-d LO=99999999999999999999", "--drift for LO must be like"),
    ("-d f1=20ppm", "--drift names f1, but no carrier is called that"),
    ("-d LO=1 -d f2=1 -d LO=1", "--drift is given twice for LO"),
    ("-d f2=2150", "--drift for f2 must be less than its frequency"),
    ("-d f2=1000000ppm -b f2=0", "--drift for f2 must be less"),
    ("-d f2=9000000000000000%", "--drift for f2 must be less"),
    ("-c DCDC=2150 -d DCDC=100%", "--drift for DCDC must be less"),
    ("-c slow=0.001 -d slow=0.001ppm", "--drift for slow must be less"),
  ])
}

test "a wrong highest order is refused, and a right one doesn't relax the limit" with scenarios {
  expect_refusals(two_carriers, [
    ("--max-order -1", "--max-order"),
    ("--max-order 1.5", "--max-order"),
    ("--max-order 1000000000000000001", "--max-order"),
    ("--max-order 1 -b LO=100000000000", "above 10^15 kHz"),
  ])
}

test "a wrong skirt is refused before the sweep is read" with scenarios {
  expect_refusals(two_carriers, [
    ("--skirt", "--skirt"),
    ("--skirt=", "--skirt"),
    ("--skirt 0.0005", "--skirt"),
    ("--skirt -1", "--skirt"),
    ("--skirt 2%", "--skirt"),
    ("--skirt 1000000000000000.001", "--skirt"),
  ])
}

test "whatever is wrong with one carrier, the refusal names it and no other" (
  wrong: Place,
  are_named: [Bool; 4],
) with scenarios {
  given = ["LO", "RF", "SYNTH", "x_9"]
  names = List.filled_by(4, at => if are_named[at] { given[at] } else { "f{at + 1}" })
  name = names[wrong]
  values = ["", "-1", "1.0005", "x", "1=2", "99999999999999999999"]

  // Each mistake is the carrier's frequency, and any other options.
  var mistakes: List<(Text, Text)> = [("0", ""), ("1e15", ""), ("5", "-b {name}=1000000000000000")]
  for value in values.filter(typed => not typed.has('=') or are_named[wrong]) {
    mistakes.push((value, ""))
  }

  for option in ["-b", "-d"] {
    mistakes.extend([("5", "{option} {name}"), ("5", "{option} {name}=1 {option} {name}=1")])
    for value in values { mistakes.push(("5", "{option} {name}={value}")) }
  }

  with_no_sweep(() => {
    for (frequency, options) in mistakes {
      var command = "in -t 1 -f 30 -m 2"
      for at in 0..4 {
        prefix = if are_named[at] { "{given[at]}=" } else { "" }
        command.add(" --carrier={prefix}{if at == wrong { frequency } else { "7" }}")
      }

      outcome = run_command("{command} {options}")
      expect outcome.exit_code == 2 and outcome.stdout == ""
      expect names.filter(known => outcome.stderr.contains(known)) == [name]
    }
  })
}
