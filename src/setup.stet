// Gives each carrier what the options say about it by name.
import ./carrier { Carrier, Name }
import ./drift
import ./hertz { Hertz, PositiveHertz }
import ./mixing { Bound, Source, Unsearchable }

// Bounds and drifts are still text here, so that a refusal can name its carrier.
pub data Choices { max_coefficient: Bound, bounds: List<(Text, Text)>, drifts: List<(Text, Text)> }

pub type Refusal =
  | unknown_name(option: Text, name: Text)
  | repeated(option: Text, name: Text)
  | unreadable_bound(name: Text)
  | unreadable_drift(name: Text)
  | drift_too_large(name: Text)
  | total_too_high(largest: Text)

pub Refusal is Shown {
  fn text(self) -> Text {
    match self {
      :unknown_name(option, "") => "{option} takes NAME=VALUE"
      :unknown_name(option, name) => "{option} names {name}, but no carrier is called that"
      :repeated(option, name) => "{option} is given twice for {name}"
      :unreadable_bound(name) => "--bound for {name} must be an integer from 0 to 10^18"
      :unreadable_drift(name) => "--drift for {name} must be like 43, 20ppm or 2%, "
        + "with at most 3 decimals, from 0 to less than its frequency"
      :drift_too_large(name) => "--drift for {name} must be less than its frequency"
      :total_too_high(largest) => "{Unsearchable.too_high.message}, and {largest} adds the most"
    }
  }
}

// Splits NAME=VALUE. A name by itself has an empty value, which is no bound or drift.
pub fn name_and_value(typed: Str) -> (Text, Text) {
  claim not result.0.has('=')
  claim typed == "{result.0}={result.1}" or (typed == result.0 and result.1 == "")

  (name, value) = typed.cut('=')
  (name, value else "")
}

pub fn sources_of(carriers: [Carrier], names: [Name], choices: Choices) -> List<Source>
    fails Refusal {
  proved require names.size == carriers.size
  claim succeeds == are_usable(choices, carriers, names)
  claim if succeeds { are_sources_of(result, carriers, names, choices) }
  claim never panics

  check_names("--bound", choices.bounds.map(given => given.0), names)
  check_names("--drift", choices.drifts.map(given => given.0), names)

  var sources = List<Source>()
  for at, carrier in carriers {
    bound = bound_for(names[at], choices)
    hertz = drift_for(names[at], carrier.frequency, choices)
    sources.push(Source { frequency: carrier.frequency, bound, drift: hertz })
  }

  sources
}

// Blames the carrier that adds the most, since it's often too high all by itself.
pub fn refusal_of_total(sources: [Source], names: [Name]) -> Refusal {
  proved require names.size == sources.size > 0

  at = sources.find_max_by(source => i128(source.bound) * i128(source.frequency + source.drift))
    else panic("there's a carrier")
  :total_too_high(names[at])
}

fn bound_for(name: Name, choices: Choices) -> Bound fails Refusal {
  (_, text) =
    choices.bounds.first_where(given => given.0 == name) else return choices.max_coefficient
  number = text.to_int() else fail :unreadable_bound(name)
  Bound.of(number) else fail :unreadable_bound(name)
}

fn drift_for(name: Name, frequency: PositiveHertz, choices: Choices) -> Hertz fails Refusal {
  (_, text) = choices.drifts.first_where(given => given.0 == name) else return 0
  amount = drift.read(text) else fail :unreadable_drift(name)
  hertz = amount.hertz(frequency)
  if hertz >= frequency { fail :drift_too_large(name) }
  Int(hertz)
}

fn check_names(option: Str, given: [Text], names: [Name]) fails Refusal {
  claim succeeds == are_known_and_distinct(given, names)

  for at, name in given {
    if not names.any(known => known == name) { fail :unknown_name(option, name) }
    if given[..at].has(name) { fail :repeated(option, name) }
  }
}

pub spec fn are_usable(choices: Choices, carriers: [Carrier], names: [Name]) -> Bool {
  names.size == carriers.size
    and are_known_and_distinct(choices.bounds.map(given => given.0), names)
    and are_known_and_distinct(choices.drifts.map(given => given.0), names)
    and (every given in choices.bounds { given.1.to_int() is some(n) and 0 <= n <= 10.power(18) })
    and every at, carrier in carriers {
      every given in choices.drifts {
        if given.0 == names[at] {
          drift.read(given.1) is some(amount)
            and amount.hertz(carrier.frequency) < carrier.frequency
        }
      }
    }
}

spec fn are_known_and_distinct(given: [Text], names: [Name]) -> Bool {
  every at, name in given {
    (any known in names { known == name }) and not given[..at].has(name)
  }
}

pub spec fn are_sources_of(
  sources: [Source],
  carriers: [Carrier],
  names: [Name],
  choices: Choices,
) -> Bool {
  sources.size == carriers.size == names.size and every at, source in sources {
    source.frequency == carriers[at].frequency
      and is_bound_of(source.bound, names[at], choices)
      and has_given_drift(source, names[at], choices)
  }
}

spec fn is_bound_of(bound: Int, name: Name, choices: Choices) -> Bool {
  if any given in choices.bounds { given.0 == name } {
    every given in choices.bounds {
      if given.0 == name { given.1.to_int() is some(number) and bound == number }
    }
  } else {
    bound == choices.max_coefficient
  }
}

spec fn has_given_drift(source: Source, name: Name, choices: Choices) -> Bool {
  if any given in choices.drifts { given.0 == name } {
    every given in choices.drifts {
      if given.0 == name {
        drift.read(given.1) is some(amount) and amount.rounds_up_to(source.drift, source.frequency)
      }
    }
  } else {
    source.drift == 0
  }
}
