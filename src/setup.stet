// Gives each carrier what the options say about it by name.
import ./carrier { Given, Name }
import ./drift
import ./hertz { Hertz, PositiveHertz }
import ./mixing { Bound, Carrier, Unsearchable }

// Bounds and drifts are still text here, so that a refusal can name its carrier.
pub data Choices { max_coefficient: Bound, bounds: List<(Text, Text)>, drifts: List<(Text, Text)> }

pub type Refusal =
  | unknown_name(option: Text, name: Text)
  | repeated(option: Text, name: Text)
  | unreadable_bound(name: Text)
  | unreadable_drift(name: Text)
  | drift_too_large(name: Text)
  | total_too_high(largest: Text)

pub Refusal is Shown {
  fn text(self) -> Text {
    match self {
      :unknown_name(option, "") => "{option} takes NAME=VALUE"
      :unknown_name(option, name) => "{option} names {name}, but no carrier is called that"
      :repeated(option, name) => "{option} is given twice for {name}"
      :unreadable_bound(name) => "--bound for {name} must be an integer from 0 to 10^18"
      :unreadable_drift(name) => "--drift for {name} must be like 43, 20ppm or 2%, "
        + "with at most 3 decimals, from 0 to less than its frequency"
      :drift_too_large(name) => "--drift for {name} must be less than its frequency"
      :total_too_high(largest) => "{Unsearchable.too_high.message}, and {largest} adds the most"
    }
  }
}

// Splits NAME=VALUE. A name by itself has an empty value, which is no bound or drift.
pub fn name_and_value(typed: Str) -> (Text, Text) {
  claim not result.0.has('=')
  claim typed == "{result.0}={result.1}" or (typed == result.0 and result.1 == "")

  (name, value) = typed.cut('=')
  (name, value else "")
}

pub fn carriers_of(given: [Given], names: [Name], choices: Choices) -> List<Carrier> fails Refusal {
  proved require names.size == given.size
  claim succeeds == are_usable(choices, given, names)
  claim if succeeds { are_carriers_of(result, given, names, choices) }
  claim never panics

  check_names("--bound", choices.bounds.map(typed => typed.0), names)
  check_names("--drift", choices.drifts.map(typed => typed.0), names)

  var carriers = List<Carrier>()
  for at, stated in given {
    bound = bound_for(names[at], choices)
    hertz = drift_for(names[at], stated.frequency, choices)
    carriers.push(Carrier { frequency: stated.frequency, bound, drift: hertz })
  }

  carriers
}

// Blames the carrier that adds the most, since it's often too high all by itself.
pub fn refusal_of_total(carriers: [Carrier], names: [Name]) -> Refusal {
  proved require names.size == carriers.size > 0

  at = carriers.find_max_by(
    carrier => i128(carrier.bound) * i128(carrier.frequency + carrier.drift)
  ) else panic("there's a carrier")
  :total_too_high(names[at])
}

fn bound_for(name: Name, choices: Choices) -> Bound fails Refusal {
  (_, text) =
    choices.bounds.first_where(typed => typed.0 == name) else return choices.max_coefficient
  number = text.to_int() else fail :unreadable_bound(name)
  Bound.of(number) else fail :unreadable_bound(name)
}

fn drift_for(name: Name, frequency: PositiveHertz, choices: Choices) -> Hertz fails Refusal {
  (_, text) = choices.drifts.first_where(typed => typed.0 == name) else return 0
  amount = drift.read(text) else fail :unreadable_drift(name)
  hertz = amount.hertz(frequency)
  if hertz >= frequency { fail :drift_too_large(name) }
  Int(hertz)
}

fn check_names(option: Str, typed: [Text], names: [Name]) fails Refusal {
  claim succeeds == are_known_and_distinct(typed, names)

  for at, name in typed {
    if not names.any(known => known == name) { fail :unknown_name(option, name) }
    if typed[..at].has(name) { fail :repeated(option, name) }
  }
}

pub spec fn are_usable(choices: Choices, given: [Given], names: [Name]) -> Bool {
  names.size == given.size
    and are_known_and_distinct(choices.bounds.map(typed => typed.0), names)
    and are_known_and_distinct(choices.drifts.map(typed => typed.0), names)
    and (every typed in choices.bounds { typed.1.to_int() is some(n) and 0 <= n <= 10.power(18) })
    and every at, stated in given {
      every typed in choices.drifts {
        if typed.0 == names[at] {
          drift.read(typed.1) is some(amount) and amount.hertz(stated.frequency) < stated.frequency
        }
      }
    }
}

spec fn are_known_and_distinct(typed: [Text], names: [Name]) -> Bool {
  every at, name in typed {
    (any known in names { known == name }) and not typed[..at].has(name)
  }
}

pub spec fn are_carriers_of(
  carriers: [Carrier],
  given: [Given],
  names: [Name],
  choices: Choices,
) -> Bool {
  carriers.size == given.size == names.size and every at, carrier in carriers {
    carrier.frequency == given[at].frequency
      and is_bound_of(carrier.bound, names[at], choices)
      and has_given_drift(carrier, names[at], choices)
  }
}

spec fn is_bound_of(bound: Int, name: Name, choices: Choices) -> Bool {
  if any typed in choices.bounds { typed.0 == name } {
    every typed in choices.bounds {
      if typed.0 == name { typed.1.to_int() is some(number) and bound == number }
    }
  } else {
    bound == choices.max_coefficient
  }
}

spec fn has_given_drift(carrier: Carrier, name: Name, choices: Choices) -> Bool {
  if any typed in choices.drifts { typed.0 == name } {
    every typed in choices.drifts {
      if typed.0 == name {
        drift.read(typed.1) is some(amount)
          and amount.rounds_up_to(carrier.drift, carrier.frequency)
      }
    }
  } else {
    carrier.drift == 0
  }
}
