// Turns what the options say about the carriers into a mixer, or refuses it.
import ./carrier { Given, Name, are_unambiguous }
import ./drift
import ./hertz { Hertz, PositiveHertz }
import ./mixing { Bound, Carrier, Mixer, Order, max_carriers }
import ./refusal { Refusal }

// All that's about one carrier is still text here, so that a refusal can name it.
pub data Choices {
  carriers: List<Text>,
  max_coefficient: Bound,
  bounds: List<NamedValue>,
  drifts: List<NamedValue>,
  tolerance: Hertz,
  max_order: Order?,
}

pub data NamedValue { name: Text, value: Text }

// There's a name for each of the mixer's carriers.
pub data Setup { mixer: Mixer, names: List<Name> }

// Splits NAME=VALUE. A name by itself has an empty value, which is no bound or drift.
pub fn name_and_value(typed: Str) -> NamedValue {
  claim not result.name.has('=')
  claim typed == "{result.name}={result.value}" or (typed == result.name and result.value == "")

  (name, value) = typed.cut('=')
  NamedValue { name, value: value else "" }
}

pub fn read(choices: Choices) -> Setup fails Refusal {
  claim succeeds == is_searchable(choices)
  claim if succeeds { is_mixer_of(result.mixer, choices, result.names) }
  claim if succeeds { are_unambiguous(result.names) }

  given = carrier.read_all(choices.carriers)
  names = carrier.names_of(given)
  carriers = carriers_of(given, names, choices)
  if carriers.size > max_carriers { fail :too_many_carriers }

  mixer = Mixer.of(carriers, choices.tolerance, choices.max_order)
    else fail :total_too_high(names[adds_most(carriers)])
  Setup { mixer, names }
}

fn carriers_of(given: [Given], names: [Name], choices: Choices) -> List<Carrier> fails Refusal {
  proved require names.size == given.size
  claim succeeds == are_usable(choices, given, names)
  claim if succeeds { are_carriers_of(result, given, names, choices) }
  claim every carriers: List<Carrier> {
    if succeeds and are_carriers_of(carriers, given, names, choices) { result == carriers }
  }

  claim never panics

  check_names("--bound", choices.bounds.map(typed => typed.name), names)
  check_names("--drift", choices.drifts.map(typed => typed.name), names)

  var carriers = List<Carrier>()
  for at, stated in given {
    bound = bound_for(names[at], choices)
    hertz = drift_for(names[at], stated.frequency, choices)
    carriers.push(Carrier { frequency: stated.frequency, bound, drift: hertz })
  }

  carriers
}

// The place of the carrier to blame for the total, since it's often too high all by itself.
fn adds_most(carriers: [Carrier]) -> Size {
  carriers.find_max_by(carrier => i128(carrier.bound) * i128(carrier.frequency + carrier.drift))
    else panic("there's a carrier")
}

fn bound_for(name: Name, choices: Choices) -> Bound fails Refusal {
  own = choices.bounds.first_where(typed => typed.name == name) else return choices.max_coefficient
  number = own.value.to_int() else fail :wrong_bound(name)
  Bound.of(number) else fail :wrong_bound(name)
}

fn drift_for(name: Name, frequency: PositiveHertz, choices: Choices) -> Hertz fails Refusal {
  own = choices.drifts.first_where(typed => typed.name == name) else return 0
  amount = drift.read(own.value) else fail :wrong_drift(name)
  hertz = amount.hertz(frequency)
  if hertz >= frequency { fail :drift_too_large(name) }
  Int(hertz)
}

fn check_names(option: Str, typed: [Text], names: [Name]) fails Refusal {
  claim succeeds == are_known_and_distinct(typed, names)

  for at, name in typed {
    if not names.any(known => known == name) { fail :unknown_name(option, name) }
    if typed[..at].has(name) { fail :repeated_option(option, name) }
  }
}

pub spec fn is_mixer_of(mixer: Mixer, choices: Choices, names: [Name]) -> Bool {
  given = carrier.spelled_by(choices.carriers)
  carrier.are_names_of(names, given)
    and are_carriers_of(mixer.carriers, given, names, choices)
    and mixer.tolerance == choices.tolerance
    and mixer.max_order == choices.max_order
}

pub spec fn is_searchable(choices: Choices) -> Bool {
  given = carrier.spelled_by(choices.carriers)
  (every text in choices.carriers { Given.read(text) is not none })
    and carrier.has_usable_names(given)
    and given.size <= 1000
    and any names: List<Name> {
      carrier.are_names_of(names, given)
        and are_usable(choices, given, names)
        and any carriers: List<Carrier> {
          are_carriers_of(carriers, given, names, choices)
            and carriers.sum(carrier => carrier.bound * (carrier.frequency + carrier.drift))
              <= 10.power(18)
        }
    }
}

spec fn are_usable(choices: Choices, given: [Given], names: [Name]) -> Bool {
  names.size == given.size
    and are_known_and_distinct(choices.bounds.map(typed => typed.name), names)
    and are_known_and_distinct(choices.drifts.map(typed => typed.name), names)
    and (every typed in choices.bounds {
      typed.value.to_int() is some(n) and 0 <= n <= 10.power(18)
    })
    and every at, stated in given {
      every typed in choices.drifts {
        if typed.name == names[at] {
          drift.read(typed.value) is some(amount)
            and amount.hertz(stated.frequency) < stated.frequency
        }
      }
    }
}

spec fn are_known_and_distinct(typed: [Text], names: [Name]) -> Bool {
  every at, name in typed {
    (any known in names { known == name }) and not typed[..at].has(name)
  }
}

spec fn are_carriers_of(
  carriers: [Carrier],
  given: [Given],
  names: [Name],
  choices: Choices,
) -> Bool {
  carriers.size == given.size == names.size and every at, carrier in carriers {
    carrier.frequency == given[at].frequency
      and is_bound_of(carrier.bound, names[at], choices)
      and has_given_drift(carrier, names[at], choices)
  }
}

spec fn is_bound_of(bound: Int, name: Name, choices: Choices) -> Bool {
  if any typed in choices.bounds { typed.name == name } {
    every typed in choices.bounds {
      if typed.name == name { typed.value.to_int() is some(number) and bound == number }
    }
  } else {
    bound == choices.max_coefficient
  }
}

spec fn has_given_drift(carrier: Carrier, name: Name, choices: Choices) -> Bool {
  if any typed in choices.drifts { typed.name == name } {
    every typed in choices.drifts {
      if typed.name == name {
        drift.read(typed.value) is some(amount)
          and amount.rounds_up_to(carrier.drift, carrier.frequency)
      }
    }
  } else {
    carrier.drift == 0
  }
}
