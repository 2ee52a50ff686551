// A carrier as the user gives it: "LO=2400000", or just "32.768".
import ./hertz { Kilohertz, PositiveHertz, to_kilohertz }
import ./refusal { Refusal }

pub type Name = Text where is_name(it)

pub data Given { name: Name?, frequency: PositiveHertz }

const name_characters = ascii_set_where(c => c is 'a'..='z' | 'A'..='Z' | '0'..='9' | '_')

// A name can't look like a number or an operator, since it's printed inside a sum.
fn is_name(text: Str) -> Bool {
  claim result == is_identifier(text)

  text.size > 0 and text[0].is_letter() and text.skip(0, name_characters) == text.size
}

pub spec fn is_identifier(text: [u8]) -> Bool {
  text.size > 0
    and text[0] is 'a'..='z' | 'A'..='Z'
    and every c in text { c is 'a'..='z' | 'A'..='Z' | '0'..='9' | '_' }
}

// Whether the text is KHZ or NAME=KHZ for this carrier.
spec fn spells(text: Str, carrier: Given) -> Bool {
  match text.cut('=') {
    (kilohertz, none) => carrier.name is none and is_exactly(kilohertz, carrier.frequency)
    (typed_name, some(kilohertz)) =>
      carrier.name is some(name) and name == typed_name and is_exactly(kilohertz, carrier.frequency)
  }
}

spec fn is_exactly(kilohertz: Str, hertz: Int) -> Bool {
  Kilohertz.read(kilohertz) is some(number) and number.units == hertz
}

fn read_frequency(text: Str) -> PositiveHertz? {
  PositiveHertz.of((try Kilohertz.read(text)).units)
}

pub Given is Shown {
  fn text(self) -> Text {
    kilohertz = to_kilohertz(@frequency)
    if @name is some(name) { "{name}={kilohertz}" } else { "{kilohertz}" }
  }
}

pub Given is FromText {
  fn read(text: Str) -> Given? {
    claim if result is some(carrier) { spells(text, carrier) }
    claim every carrier: Given {
      if spells(text, carrier) { result == carrier }
    }

    claim never panics

    (name, some(kilohertz)) = text.cut('=')
      else return Given { name: none, frequency: try read_frequency(text) }

    if not is_name(name) { return none }
    Given { name, frequency: try read_frequency(kilohertz) }
  }
}

// A frequency that's typed as the report prints it, in kHz with three decimals, is read to the
// hertz.
pub proof fn printed_frequency_reads_back(text: Str, hertz: PositiveHertz) {
  require text == fixed_point_text(hertz, 3)
  claim read_frequency(text) == hertz
}

pub fn read_all(typed: [Text]) -> List<Given> fails Refusal {
  claim succeeds == every text in typed { Given.read(text) is not none }
  claim if succeeds { result == spelled_by(typed) and result.size == typed.size }
  claim never panics

  var carriers = List<Given>()
  for at, text in typed {
    carriers.push(Given.read(text) else fail mistake_in(text, at))
  }

  carriers
}

fn mistake_in(text: Str, at: Size) -> Refusal {
  (name, some(_)) = text.cut('=') else return :wrong_frequency(default_name(at))
  if is_name(name) { :wrong_frequency(name) } else { :wrong_name(text) }
}

fn default_name(at: Size) -> Name { "f{at + 1}" }

pub spec fn spelled_by(typed: [Text]) -> [Given] { typed.filter_map(text => Given.read(text)) }

// Returns each carrier's name. One that wasn't given a name is called by its place, as in f2.
pub fn names_of(carriers: [Given]) -> List<Name> fails Refusal {
  claim succeeds == has_usable_names(carriers)
  claim if succeeds { are_names_of(result, carriers) and are_unambiguous(result) }
  claim every names: List<Name> {
    if succeeds and are_names_of(names, carriers) { result == names }
  }

  claim never panics

  var names = Set<Name>()
  for at, carrier in carriers {
    invariant names.size == at
    invariant every i in 0..at { names.keys()[i] == name_at(carriers, i) }

    name = carrier.name else default_name(at)
    if name is "DC" | "unexplained" { fail :reserved_name(name) }
    if names.has(name) { fail :repeated_name(name) }
    names.add(name)
  }

  names.keys()
}

pub spec fn are_names_of(names: [Name], carriers: [Given]) -> Bool {
  names.size == carriers.size and every at, name in names { name == name_at(carriers, at) }
}

pub spec fn has_usable_names(carriers: [Given]) -> Bool {
  every j in 0..carriers.size {
    not is_reserved(name_at(carriers, j))
      and every i in 0..j { name_at(carriers, i) != name_at(carriers, j) }
  }
}

// No name can be taken for another, or for one of the report's own words.
pub spec fn are_unambiguous(names: [Name]) -> Bool {
  every j, name in names {
    not is_reserved(name) and every i in 0..j { names[i] != name }
  }
}

spec fn is_reserved(name: [u8]) -> Bool { name == "DC" or name == "unexplained" }

spec fn name_at(carriers: [Given], at: Int) -> [u8] {
  require 0 <= at < carriers.size

  if carriers[at].name is some(name) { name.bytes } else { "f" + signed_decimal(at + 1) }
}
