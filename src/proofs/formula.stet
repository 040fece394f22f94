// Lemmas for the claim that a formula is worked out exactly.
part of formula

proof fn stays_undefined(links: [(Operator, Term)], count: Int, values: [Fraction?]) {
  require 0 <= count <= links.size
  claim if worth_of(links[..count], values) is none { worth_of(links, values) is none }

  if count < links.size { stays_undefined(links[..links.size - 1], count, values) }
}

// The answer is the same whichever way the two fractions are written.
proof fn ignores_terms(
  operator: Operator,
  left: Fraction,
  right: Fraction,
  found: Fraction?,
  a: Rational,
  b: Rational,
) {
  require left.is_worth(a),
    right.is_worth(b),
    is_written_as(found, operator.applied(left.exact(), right.exact()))
  claim agrees(found, operator.applied(a, b)) by { cases operator }
}

spec fn is_written_as(found: Fraction?, meant: Rational?) -> Bool {
  if found is some(value) {
    meant is some(number)
      and (value.exact() == number
        or value.exact() == Rational { top: -number.top, bottom: -number.bottom })
  } else {
    meant is none
  }
}
