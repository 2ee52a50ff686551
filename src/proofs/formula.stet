// Why a formula reads back, one term at a time.
part of formula

proof fn reads_back(combination: [Int], names: [Name], at: Size) {
  require at < names.size == combination.size and are_unambiguous(names)
  require every coefficient in combination { magnitude(coefficient) <= max_hertz }
  claim coefficient_in(written(combination, names), names[at]) == combination[at]

  added_reads_back(combination, names, at)
  subtracted_reads_back(added_terms(combination, names).join(" + "), combination, names, at)
}

proof fn term_reads_back(multiple: Int, named: [u8], name: [u8]) {
  require 1 <= multiple <= max_hertz, is_identifier(named)
  claim not term_text(multiple, named).has(' ')
  claim multiple_in(term_text(multiple, named), name) == if named == name { multiple } else { 0 }
}

proof fn one_more_term(earlier: [u8], sign: u8, text: [u8], name: [u8]) {
  require not text.has(' ')
  claim coefficient_in(earlier + [' ', sign, ' '] + text, name)
    == coefficient_in(earlier, name)
      + if sign == '-' { -multiple_in(text, name) } else { multiple_in(text, name) }
}

proof fn added_reads_back(combination: [Int], names: [Name], at: Size) {
  require at < names.size, combination.size <= names.size, are_unambiguous(names)
  require every coefficient in combination { magnitude(coefficient) <= max_hertz }
  claim coefficient_in(added_terms(combination, names).join(" + "), names[at])
    == if at < combination.size { max(combination[at], 0) } else { 0 }

  last = combination.size - 1
  if last >= 0 {
    added_reads_back(combination[..last], names, at)
    if combination[last] > 0 {
      earlier = added_terms(combination[..last], names).join(" + ")
      term_reads_back(combination[last], names[last], names[at])
      one_more_term(earlier, '+', term_text(combination[last], names[last]), names[at])
    }
  }
}

proof fn subtracted_reads_back(added: [u8], combination: [Int], names: [Name], at: Size) {
  require at < names.size, combination.size <= names.size, are_unambiguous(names)
  require every coefficient in combination { magnitude(coefficient) <= max_hertz }
  claim coefficient_in(added + subtracted_text(combination, names), names[at])
    == coefficient_in(added, names[at])
      + if at < combination.size { min(combination[at], 0) } else { 0 }

  last = combination.size - 1
  if last >= 0 {
    subtracted_reads_back(added, combination[..last], names, at)
    if combination[last] < 0 {
      earlier = added + subtracted_text(combination[..last], names)
      term_reads_back(-combination[last], names[last], names[at])
      one_more_term(earlier, '-', term_text(-combination[last], names[last]), names[at])
    }
  }
}
