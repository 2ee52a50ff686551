// Writes a combination as a sum of its carriers' names.
import ./carrier { Name, are_unambiguous, is_identifier }
import ./hertz { max_hertz }
import ./mixing { magnitude }

part proofs/formula

// Writes what's added and then what's subtracted, as in "2*RF - LO". A combination that's the best
// for a spur always adds something, unless it's all zeros.
pub fn write(combination: [Int], names: [Name]) -> Text {
  proved require names.size == combination.size and are_unambiguous(names)
  proved require every coefficient in combination { magnitude(coefficient) <= max_hertz }
  claim result == written(combination, names)
  claim never panics

  // Whoever reads it finds each carrier's own coefficient there, sign and all.
  claim every at, name in names { coefficient_in(result, name) == combination[at] } by {
    reads_back(combination, names, at)
  }

  var added = List<Text>(), subtracted = ""
  for at, coefficient in combination {
    invariant added == added_terms(combination[..at], names)
    invariant subtracted == subtracted_text(combination[..at], names)
    invariant (added.size == 0 and subtracted.size == 0) == is_all_zeros(combination[..at])

    if coefficient > 0 { added.push(term(coefficient, names[at])) }
    if coefficient < 0 { subtracted.add(" - {term(-coefficient, names[at])}") }
  }

  if added.is_empty() and subtracted.is_empty() { "DC" } else { added.join(" + ") + subtracted }
}

fn term(multiple: Int, name: Str) -> Text {
  claim result == term_text(multiple, name)

  if multiple == 1 { name } else { "{multiple}*{name}" }
}

// Reads a formula as a person would, and adds up the multiples of one name in it.
spec fn coefficient_in(formula: [u8], name: [u8]) -> Int {
  decreases formula.size

  space = formula.find_last_where(c => c == ' ') else return multiple_in(formula, name)
  if space < 2 { return 0 }

  earlier = coefficient_in(formula[..space - 2], name)
  multiple = multiple_in(formula[space + 1..], name)
  if formula[space - 1] == '-' { earlier - multiple } else { earlier + multiple }
}

spec fn multiple_in(text: [u8], name: [u8]) -> Int {
  match text.cut('*') {
    (named, none) => if named == name { 1 } else { 0 }
    (digits, some(named)) => if named == name { parsed_int(digits) else 0 } else { 0 }
  }
}

pub spec fn written(combination: [Int], names: [Name]) -> [u8] {
  if is_all_zeros(combination) { return "DC" }
  added_terms(combination, names).join(" + ") + subtracted_text(combination, names)
}

spec fn is_all_zeros(combination: [Int]) -> Bool {
  every coefficient in combination { coefficient == 0 }
}

spec fn added_terms(combination: [Int], names: [Name]) -> [[u8]] {
  at = combination.size - 1
  if not 0 <= at < names.size { return [] }

  earlier = added_terms(combination[..at], names)
  if combination[at] > 0 { earlier + [term_text(combination[at], names[at])] } else { earlier }
}

spec fn subtracted_text(combination: [Int], names: [Name]) -> [u8] {
  at = combination.size - 1
  if not 0 <= at < names.size { return "" }

  earlier = subtracted_text(combination[..at], names)
  if combination[at] < 0 {
    earlier + " - " + term_text(-combination[at], names[at])
  } else {
    earlier
  }
}

spec fn term_text(multiple: Int, name: [u8]) -> [u8] {
  if multiple == 1 { name } else { signed_decimal(multiple) + "*" + name }
}

expect write([-1, 2, 0, 1], ["LO", "RF", "a", "b"]) == "2*RF + b - LO"
expect write([1, -3], ["LO", "RF"]) == "LO - 3*RF"
expect write([0, 0], ["LO", "RF"]) == "DC"
