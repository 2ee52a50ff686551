// Gives each carrier what the options say about it by name.
import ./carrier { Carrier, Name }
import ./mixing { Bound, Source }

pub data Choices { max_coefficient: Bound, bounds: List<(Text, Bound)> }

pub type Refusal = unknown_name(option: Text, name: Text) | repeated(option: Text, name: Text)

pub Refusal is Shown {
  fn text(self) -> Text {
    match self {
      :unknown_name(option, name) => "{option} names {name}, but no carrier is called that"
      :repeated(option, name) => "{option} is given twice for {name}"
    }
  }
}

pub fn sources_of(carriers: [Carrier], names: [Name], choices: Choices) -> List<Source>
    fails Refusal {
  proved require names.size == carriers.size
  claim succeeds == are_usable(choices, names)
  claim if succeeds { are_sources_of(result, carriers, names, choices) }
  claim never panics

  check_names("--bound", choices.bounds.map(given => given.0), names)

  var sources = List<Source>()
  for at, carrier in carriers {
    bound =
      choices.bounds.first_where(given => given.0 == names[at])?.1 else choices.max_coefficient
    sources.push(Source { frequency: carrier.frequency, bound })
  }

  sources
}

fn check_names(option: Str, given: [Text], names: [Name]) fails Refusal {
  claim succeeds == are_known_and_distinct(given, names)

  for at, name in given {
    if not names.any(known => known == name) { fail :unknown_name(option, name) }
    if given[..at].has(name) { fail :repeated(option, name) }
  }
}

pub spec fn are_usable(choices: Choices, names: [Name]) -> Bool {
  are_known_and_distinct(choices.bounds.map(given => given.0), names)
}

spec fn are_known_and_distinct(given: [Text], names: [Name]) -> Bool {
  every at, name in given {
    (any known in names { known == name }) and not given[..at].has(name)
  }
}

pub spec fn are_sources_of(
  sources: [Source],
  carriers: [Carrier],
  names: [Name],
  choices: Choices,
) -> Bool {
  sources.size == carriers.size == names.size and every at, source in sources {
    source.frequency == carriers[at].frequency and is_bound_of(source.bound, names[at], choices)
  }
}

spec fn is_bound_of(bound: Int, name: Name, choices: Choices) -> Bool {
  if any given in choices.bounds { given.0 == name } {
    every given in choices.bounds {
      if given.0 == name { bound == given.1 }
    }
  } else {
    bound == choices.max_coefficient
  }
}
