// A carrier as the user gives it: "LO=2400000", or just "32.768".
import ./hertz { Kilohertz, PositiveHertz, to_kilohertz }

pub data Carrier { name: Text?, frequency: PositiveHertz }

const name_characters = ascii_set_where(c => c is 'a'..='z' | 'A'..='Z' | '0'..='9' | '_')

// A name can't look like a number or an operator, since it's printed inside a sum.
fn is_name(text: Str) -> Bool {
  text.size > 0 and text[0].is_letter() and text.skip(0, name_characters) == text.size
}

fn read_frequency(text: Str) -> PositiveHertz? {
  PositiveHertz.of((try Kilohertz.read(text)).units)
}

pub Carrier is Shown {
  fn text(self) -> Text {
    kilohertz = to_kilohertz(@frequency)
    if @name is some(name) { "{name}={kilohertz}" } else { "{kilohertz}" }
  }
}

pub Carrier is FromText {
  misfit = "must be KHZ or NAME=KHZ, above 0 with at most 3 decimals, as in LO=32.768"

  fn read(text: Str) -> Carrier? {
    (name, some(kilohertz)) = text.cut('=')
      else return Carrier { name: none, frequency: try read_frequency(text) }

    if not is_name(name) { return none }
    Carrier { name, frequency: try read_frequency(kilohertz) }
  }
}

pub data RepeatedName { name: Text }

// Returns each carrier's name. One that wasn't given a name is called by its place, as in f2.
pub fn names_of(carriers: [Carrier]) -> List<Text> fails RepeatedName {
  var names = Set<Text>()
  for at, carrier in carriers {
    name = carrier.name else "f{at + 1}"
    if names.has(name) { fail RepeatedName { name } }
    names.add(name)
  }

  names.keys()
}
