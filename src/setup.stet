// Turns what the options say about the carriers into a mixer, or refuses it.
import ./carrier { Given, Name, are_unambiguous }
import ./drift
import ./hertz { Hertz }
import ./mixing { Bound, Carrier, Mixer, Order, max_carriers }
import ./refusal { Refusal }

// All that's about one carrier is still text here, so that a refusal can name it.
pub data Choices {
  carriers: List<Text>,
  max_coefficient: Bound,
  bounds: List<NamedValue>,
  drifts: List<NamedValue>,
  tolerance: Hertz,
  max_order: Order?,
}

pub data NamedValue { name: Text, value: Text }

// There's a name for each of the mixer's carriers.
pub data Setup { mixer: Mixer, names: List<Name> }

// Splits NAME=VALUE. A name by itself has an empty value, which is no bound or drift.
pub fn name_and_value(typed: Str) -> NamedValue {
  claim not result.name.has('=')
  claim typed == "{result.name}={result.value}" or (typed == result.name and result.value == "")

  (name, value) = typed.cut('=')
  NamedValue { name, value: value else "" }
}

pub fn read(choices: Choices) -> Setup fails Refusal {
  claim succeeds == is_searchable(choices)
  claim if succeeds { is_mixer_of(result.mixer, choices, result.names) }
  claim if succeeds { are_unambiguous(result.names) }

  given = carrier.read_all(choices.carriers)
  names = given.map(stated => stated.name)
  carrier.check_unambiguous(names)
  check_known("--bound", choices.bounds, names)
  check_known("--drift", choices.drifts, names)

  carriers = carriers_of(given, choices)
  if carriers.size > max_carriers { fail :too_many_carriers }

  mixer = Mixer.of(carriers, choices.tolerance, choices.max_order)
    else fail :total_too_high(names[adds_most(carriers)])
  Setup { mixer, names }
}

fn carriers_of(given: [Given], choices: Choices) -> List<Carrier> fails Refusal {
  proved require are_known_and_distinct(choices.bounds, given.map(stated => stated.name))
  proved require are_known_and_distinct(choices.drifts, given.map(stated => stated.name))
  claim succeeds == are_usable(choices, given)
  claim if succeeds { are_carriers_of(result, given, choices) }
  claim every carriers: List<Carrier> {
    if succeeds and are_carriers_of(carriers, given, choices) { result == carriers }
  }

  claim never panics

  var carriers = List<Carrier>()
  for stated in given {
    bound = bound_for(stated, choices)
    carriers.push(Carrier { frequency: stated.frequency, bound, drift: drift_for(stated, choices) })
  }

  carriers
}

// The place of the carrier to blame for the total, since it's often too high all by itself.
fn adds_most(carriers: [Carrier]) -> Size {
  proved require carriers.size > 0

  carriers.find_max_by(carrier => i128(carrier.bound) * i128(carrier.frequency + carrier.drift))
    else panic("there's a carrier")
}

fn bound_for(given: Given, choices: Choices) -> Bound fails Refusal {
  own = choices.bounds.first_where(typed => typed.name == given.name)
    else return choices.max_coefficient
  number = own.value.to_int() else fail :wrong_bound(given.name)
  Bound.of(number) else fail :wrong_bound(given.name)
}

fn drift_for(given: Given, choices: Choices) -> Hertz fails Refusal {
  own = choices.drifts.first_where(typed => typed.name == given.name) else return 0
  amount = drift.read(own.value) else fail :wrong_drift(given.name)
  hertz = amount.hertz(given.frequency)
  if hertz >= given.frequency { fail :drift_too_large(given.name) }
  Int(hertz)
}

// Each value has to be for some carrier, and no carrier may have two.
fn check_known(option: Str, values: [NamedValue], names: [Name]) fails Refusal {
  claim succeeds == are_known_and_distinct(values, names)

  for at, typed in values {
    if not names.any(known => known == typed.name) { fail :unknown_name(option, typed.name) }
    if values[..at].any(earlier => earlier.name == typed.name) {
      fail :repeated_option(option, typed.name)
    }
  }
}

// Whether there's no cause to refuse these choices.
pub spec fn is_searchable(choices: Choices) -> Bool {
  any given: List<Given> {
    names = given.map(stated => stated.name)
    carrier.are_spelled_by(given, choices.carriers)
      and are_unambiguous(names)
      and are_known_and_distinct(choices.bounds, names)
      and are_known_and_distinct(choices.drifts, names)
      and are_usable(choices, given)
      and given.size <= 1000
      and any carriers: List<Carrier> {
        are_carriers_of(carriers, given, choices)
          and carriers.sum(carrier => carrier.bound * (carrier.frequency + carrier.drift))
            <= 10.power(18)
      }
  }
}

// Whether the mixer and the names are just what was chosen.
pub spec fn is_mixer_of(mixer: Mixer, choices: Choices, names: [Name]) -> Bool {
  mixer.tolerance == choices.tolerance
    and mixer.max_order == choices.max_order
    and any given: List<Given> {
      carrier.are_spelled_by(given, choices.carriers)
        and names == given.map(stated => stated.name)
        and are_carriers_of(mixer.carriers, given, choices)
    }
}

spec fn are_known_and_distinct(values: [NamedValue], names: [Name]) -> Bool {
  every at, typed in values {
    (any known in names { known == typed.name })
      and every earlier in values[..at] { earlier.name != typed.name }
  }
}

spec fn are_usable(choices: Choices, given: [Given]) -> Bool {
  (every typed in choices.bounds { typed.value.to_int() is some(n) and 0 <= n <= 10.power(18) })
    and every stated in given {
      every typed in choices.drifts {
        if typed.name == stated.name {
          drift.read(typed.value) is some(amount)
            and amount.hertz(stated.frequency) < stated.frequency
        }
      }
    }
}

spec fn are_carriers_of(carriers: [Carrier], given: [Given], choices: Choices) -> Bool {
  carriers.size == given.size and every at, carrier in carriers {
    carrier.frequency == given[at].frequency
      and is_bound_of(carrier.bound, given[at].name, choices)
      and has_given_drift(carrier, given[at].name, choices)
  }
}

spec fn is_bound_of(bound: Int, name: Name, choices: Choices) -> Bool {
  if any typed in choices.bounds { typed.name == name } {
    every typed in choices.bounds {
      if typed.name == name { typed.value.to_int() is some(number) and bound == number }
    }
  } else {
    bound == choices.max_coefficient
  }
}

spec fn has_given_drift(carrier: Carrier, name: Name, choices: Choices) -> Bool {
  if any typed in choices.drifts { typed.name == name } {
    every typed in choices.drifts {
      if typed.name == name {
        drift.read(typed.value) is some(amount)
          and amount.rounds_up_to(carrier.drift, carrier.frequency)
      }
    }
  } else {
    carrier.drift == 0
  }
}
