// How a passage's number is worked out from figures, as in (north + south) / homes.
part proofs/formula

import scan { Scanner }
import ./fraction { Fraction, Rational, ratio }
import ./ledger { Reference, name_letters }
import ./quantity

table Operator | symbol: Str {
  plus         | "+"
  minus        | "-"
  times        | "*"
  divided_by   | "/"
}

type Term =
  | number(Fraction)
  | figure(Size)                   // A position in the formula's references.
  | chain(List<(Operator, Term)>)  // These are applied in order, starting from zero.

pub type Formula {
  pub readonly written: Text,
  pub readonly references: List<Reference>,
  root: Term,
}
  claim @root.reach() <= @references.size

// How many references the term needs there to be.
spec fn Term.reach(self) -> Int {
  match self {
    :number(_) => 0
    :figure(at) => at + 1
    :chain(links) => reach_of(links)
  }
}

spec fn reach_of(links: [(Operator, Term)]) -> Int {
  claim every (_, term) in links { term.reach() <= result }

  (_, term) = links.last() else return 0
  max(reach_of(links[..links.size - 1]), term.reach())
}

// School arithmetic, which is what a formula means. It's none after a division by zero.
spec fn Operator.applied(self, a: Rational, b: Rational) -> Rational? {
  match self {
    :plus => Rational { top: a.top * b.bottom + b.top * a.bottom, bottom: a.bottom * b.bottom }
    :minus => Rational { top: a.top * b.bottom - b.top * a.bottom, bottom: a.bottom * b.bottom }
    :times => Rational { top: a.top * b.top, bottom: a.bottom * b.bottom }
    :divided_by => if b.top == 0 {
      none
    } else {
      Rational { top: a.top * b.bottom, bottom: a.bottom * b.top }
    }
  }
}

spec fn Term.worth(self, values: [Fraction?]) -> Rational? {
  match self {
    :number(number) => number.exact()
    :figure(at) => if values.get(at) is some(some(value)) { value.exact() } else { none }
    :chain(links) => worth_of(links, values)
  }
}

spec fn worth_of(links: [(Operator, Term)], values: [Fraction?]) -> Rational? {
  (operator, term) = links.last() else return Rational { top: 0, bottom: 1 }
  operator.applied(try worth_of(links[..links.size - 1], values), try term.worth(values))
}

pub spec fn Formula.worth(self, values: [Fraction?]) -> Rational? {
  if values.any(value => value is none) { none } else { @root.worth(values) }
}

pub spec fn agrees(found: Fraction?, meant: Rational?) -> Bool {
  if found is some(value) {
    meant is some(number) and value.is_worth(number)
  } else {
    meant is none
  }
}

pub Formula is Equal

pub Formula is Shown, FromText {
  misfit = "must be a formula such as north + south"

  fn text(self) -> Text { @written }

  fn read(text: Str) -> Formula? {
    parse(text) catch _ { return none }
  }
}

pub fn Formula.is_one_figure(self) -> Bool { @root is :figure(_) }

// A product or a quotient can be in another unit than its figures are.
pub fn Formula.may_convert(self) -> Bool { @written.has('*') or @written.has('/') }

// Takes the value of each reference. Returns none if one is missing, or for a division by zero.
pub fn Formula.evaluate(self, values: [Fraction?]) -> Fraction? {
  claim agrees(result, @worth(values))

  if values.any(value => value is none) { return none }
  @root.evaluate(values)
}

fn Term.evaluate(self, values: [Fraction?]) -> Fraction? {
  claim agrees(result, @worth(values))

  match self {
    :number(number) => number
    :figure(at) => values[at]
    :chain(links) => {
      var total = ratio(0, 1)
      for done, (operator, term) in links {
        invariant agrees(total, worth_of(links[..done], values))

        proof stays_undefined(links, done + 1, values)
        total = try operator.apply(total, try term.evaluate(values))
      }

      total
    }
  }
}

fn Operator.apply(self, left: Fraction, right: Fraction) -> Fraction? {
  claim is_written_as(result, @applied(left.exact(), right.exact()))
  claim every a: Rational, b: Rational {
    if left.is_worth(a) and right.is_worth(b) { agrees(result, @applied(a, b)) }
  } by {
    ignores_terms(self, left, right, result, a, b)
  }

  match self {
    :plus => left.plus(right)
    :minus => left.minus(right)
    :times => left.times(right)
    :divided_by => left.divided_by(right)
  }
}

pub data BadFormula { reason: Text }

pub fn parse(text: Str) -> Formula {
  var input = scan.new(text), references = List<Reference>()
  root = parse_sum(edit input, edit references) catch TooDeep(_) {
    fail BadFormula { reason: "it has too many brackets" }
  }

  if input.skip_to_token() is not none { fail BadFormula { reason: "expected +, -, * or /" } }
  if references.is_empty() { fail BadFormula { reason: "it doesn't name a figure" } }
  Formula { written: text.words().list().join(" "), references, root }
}

fn parse_sum(edit input: Scanner, edit references: List<Reference>) -> Term {
  max_depth 200
  claim references.size >= (old references).size
  claim if succeeds { result.reach() <= references.size }

  var links: List<(Operator, Term)> = [(:plus, parse_product(edit input, edit references))]
  while eat_operator(edit input, [:plus, :minus]) is some(operator) {
    links.push((operator, parse_product(edit input, edit references)))
  }

  chain(links)
}

fn parse_product(edit input: Scanner, edit references: List<Reference>) -> Term {
  claim references.size >= (old references).size
  claim if succeeds { result.reach() <= references.size }

  var links: List<(Operator, Term)> = [(:plus, parse_operand(edit input, edit references))]
  while eat_operator(edit input, [:times, :divided_by]) is some(operator) {
    links.push((operator, parse_operand(edit input, edit references)))
  }

  chain(links)
}

fn chain(take links: List<(Operator, Term)>) -> Term {
  if links.size == 1 { links.remove(0).1 } else { :chain(links) }
}

fn eat_operator(edit input: Scanner, choices: [Operator]) -> Operator? {
  for operator in choices {
    if input.eat_token(operator.symbol) { return operator }
  }

  none
}

const digits = ascii_set("0123456789")
const numeral = ascii_set("0123456789,.%")

fn parse_operand(edit input: Scanner, edit references: List<Reference>) -> Term {
  claim references.size >= (old references).size
  claim if succeeds { result.reach() <= references.size }

  if input.eat_token("(") {
    inner = parse_sum(edit input, edit references)
    if not input.eat_token(")") { fail BadFormula { reason: "expected )" } }
    return inner
  }

  match input.skip_to_token() {
    some('0'..='9') => {
      written = input.eat_while(numeral)
      number = quantity.parse(written) else fail BadFormula { reason: "{written} isn't a number" }
      :number(number.value())
    }
    some('a'..='z') => {
      reference = parse_reference(edit input)
      references.push_unique(reference)
      :figure(references.find(reference) else panic("it has just been added"))
    }
    else => fail BadFormula { reason: "expected a figure's name or a number" }
  }
}

fn parse_reference(edit input: Scanner) -> Reference {
  name = input.eat_while(name_letters)
  if not input.eat("@") { return Reference { name } }
  _ = input.eat("v")
  if input.eat_while(digits).to_int() is some(number) and number >= 1 {
    if Size.of(number - 1) is some(pin) { return Reference { name, pin } }
  }

  fail BadFormula { reason: "expected a version after @, as in {name}@2" }
}
