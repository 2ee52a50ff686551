// A carrier as the user gives it: "LO=2400000", or just "32.768".
import ./hertz { Kilohertz, PositiveHertz }
import ./refusal { Refusal }

pub type Name = Text where is_name(it)

// One that's typed without a name is called by its place, as in f2.
pub data Given { name: Name, frequency: PositiveHertz }

const name_characters = ascii_set_where(c => c is 'a'..='z' | 'A'..='Z' | '0'..='9' | '_')

// A name can't look like a number or an operator, since it's printed inside a sum.
fn is_name(text: Str) -> Bool {
  claim result == is_identifier(text)

  text.size > 0 and text[0].is_letter() and text.skip(0, name_characters) == text.size
}

pub fn read_all(typed: [Text]) -> List<Given> fails Refusal {
  claim if succeeds { are_spelled_by(result, typed) }
  claim every given: List<Given> {
    if are_spelled_by(given, typed) { succeeds and result == given }
  }

  claim never panics

  var given = List<Given>()
  for at, text in typed { given.push(read(text, at)) }

  given
}

fn read(text: Str, at: Size) -> Given fails Refusal {
  claim if succeeds { spells(text, at, result) }
  claim every given: Given {
    if spells(text, at, given) { succeeds and result == given }
  }

  claim never panics

  (name, kilohertz) = match text.cut('=') {
    (kilohertz, none) => (default_name(at), kilohertz)
    (typed_name, some(kilohertz)) => (Name.of(typed_name) else fail :wrong_name(text), kilohertz)
  }

  frequency = read_frequency(kilohertz) else fail :wrong_frequency(name)
  Given { name, frequency }
}

fn default_name(at: Size) -> Name { "f{at + 1}" }

fn read_frequency(text: Str) -> PositiveHertz? {
  PositiveHertz.of((try Kilohertz.read(text)).units)
}

pub fn check_unambiguous(names: [Name]) fails Refusal {
  claim succeeds == are_unambiguous(names)
  claim never panics

  var earlier = Set<Name>()
  for at, name in names {
    invariant earlier.keys() == names[..at] and are_unambiguous(names[..at])

    if name is "DC" | "unexplained" { fail :reserved_name(name) }
    if earlier.has(name) { fail :repeated_name(name) }
    earlier.add(name)
  }
}

pub spec fn are_spelled_by(given: [Given], typed: [Text]) -> Bool {
  given.size == typed.size and every at, text in typed { spells(text, at, given[at]) }
}

// Whether the text is KHZ or NAME=KHZ for this carrier, at this place in the list.
spec fn spells(text: Str, at: Int, given: Given) -> Bool {
  match text.cut('=') {
    (kilohertz, none) =>
      given.name.bytes == "f" + signed_decimal(at + 1) and is_exactly(kilohertz, given.frequency)
    (name, some(kilohertz)) => given.name == name and is_exactly(kilohertz, given.frequency)
  }
}

spec fn is_exactly(kilohertz: Str, hertz: Int) -> Bool {
  Kilohertz.read(kilohertz) is some(number) and number.units == hertz
}

pub spec fn is_identifier(text: [u8]) -> Bool {
  text.size > 0
    and text[0] is 'a'..='z' | 'A'..='Z'
    and every c in text { c is 'a'..='z' | 'A'..='Z' | '0'..='9' | '_' }
}

// No name can be taken for another, or for one of the report's own words.
pub spec fn are_unambiguous(names: [Name]) -> Bool {
  every j, name in names {
    not is_reserved(name) and every i in 0..j { names[i] != name }
  }
}

spec fn is_reserved(name: [u8]) -> Bool { name == "DC" or name == "unexplained" }

// A frequency that's typed as the report prints it, in kHz with three decimals, is read to the
// hertz.
pub proof fn printed_frequency_reads_back(text: Str, hertz: PositiveHertz) {
  require text == fixed_point_text(hertz, 3)
  claim read_frequency(text) == hertz
}
