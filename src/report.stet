// Lays the spurs out as a table.
import unicode
import ./hertz { PositiveHertz, to_kilohertz }
import ./survey { Spur }

pub fn table_of(spurs: [Spur], carriers: [PositiveHertz], names: [Text]) -> Text {
  if spurs.is_empty() { return "No peak is above the floor.\n" }

  var rows: List<List<Text>> = [["spur kHz", "level", "order", "offset kHz", "combination"]]
  for spur in spurs { rows.push(row_of(spur, carriers, names)) }
  unicode.format_table(rows, [:right, :right, :right, :right])
}

fn row_of(spur: Spur, carriers: [PositiveHertz], names: [Text]) -> List<Text> {
  kilohertz = to_kilohertz(spur.frequency).text()
  level = F64(spur.level).to_fixed(2)
  combination = spur.combination else return [kilohertz, level, "-", "-", "unexplained"]

  var offset = Int(spur.frequency)
  for at, coefficient in combination { offset -= coefficient * carriers[at] }

  order = combination.sum(coefficient => coefficient.abs())
  [kilohertz, level, "{order}", to_kilohertz(offset).text(), formula(combination, names)]
}

// Writes what's added and then what's subtracted, as in "2*RF - LO". A combination that's the best
// for a spur always adds something, unless it's all zeros.
fn formula(combination: [Int], names: [Text]) -> Text {
  var added = List<Text>(), subtracted = ""
  for at, coefficient in combination {
    if coefficient > 0 { added.push(term(coefficient, names[at])) }
    if coefficient < 0 { subtracted.add(" - {term(-coefficient, names[at])}") }
  }

  if added.is_empty() and subtracted.is_empty() { "DC" } else { added.join(" + ") + subtracted }
}

fn term(multiple: Int, name: Str) -> Text {
  if multiple == 1 { name } else { "{multiple}*{name}" }
}

expect formula([-1, 2, 0, 1], ["LO", "RF", "a", "b"]) == "2*RF + b - LO"
expect formula([1, -3], ["LO", "RF"]) == "LO - 3*RF"
expect formula([0, 0], ["LO", "RF"]) == "DC"
