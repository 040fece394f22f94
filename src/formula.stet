// How a passage's number is worked out from figures, as in (north + south) / homes.
import scan { Scanner }
import ./fraction { Fraction, ratio }
import ./ledger { Reference, name_letters }
import ./quantity

table Operator | symbol: Str {
  plus         | "+"
  minus        | "-"
  times        | "*"
  divided_by   | "/"
}

type Term =
  | number(Fraction)
  | figure(Size)                   // A position in the formula's references.
  | chain(List<(Operator, Term)>)  // These are applied in order, starting from zero.

pub type Formula {
  pub readonly written: Text,
  pub readonly references: List<Reference>,
  root: Term,
}

pub Formula is Equal

pub Formula is Shown, FromText {
  misfit = "must be a formula such as north + south"

  fn text(self) -> Text { @written }

  fn read(text: Str) -> Formula? {
    parse(text) catch _ { return none }
  }
}

pub fn Formula.is_one_figure(self) -> Bool { @root is :figure(_) }

// Takes the value of each reference. Returns none if one is missing, or for a division by zero.
pub fn Formula.evaluate(self, values: [Fraction?]) -> Fraction? {
  if values.any(value => value is none) { return none }
  @root.evaluate(values)
}

fn Term.evaluate(self, values: [Fraction?]) -> Fraction? {
  match self {
    :number(number) => number
    :figure(at) => values[at]
    :chain(links) => {
      var total = ratio(0, 1)
      for (operator, term) in links {
        operand = try term.evaluate(values)
        total = match operator {
          :plus => total.plus(operand)
          :minus => total.minus(operand)
          :times => total.times(operand)
          :divided_by => try total.divided_by(operand)
        }
      }

      total
    }
  }
}

pub data BadFormula { reason: Text }

pub fn parse(text: Str) -> Formula {
  var input = scan.new(text), references = List<Reference>()
  root = parse_sum(edit input, edit references) catch TooDeep(_) {
    fail BadFormula { reason: "it has too many brackets" }
  }

  if input.skip_to_token() is not none { fail BadFormula { reason: "expected +, -, * or /" } }
  if references.is_empty() { fail BadFormula { reason: "it doesn't name a figure" } }
  Formula { written: text.words().list().join(" "), references, root }
}

fn parse_sum(edit input: Scanner, edit references: List<Reference>) -> Term {
  max_depth 200

  var links: List<(Operator, Term)> = [(:plus, parse_product(edit input, edit references))]
  while eat_operator(edit input, [:plus, :minus]) is some(operator) {
    links.push((operator, parse_product(edit input, edit references)))
  }

  chain(links)
}

fn parse_product(edit input: Scanner, edit references: List<Reference>) -> Term {
  var links: List<(Operator, Term)> = [(:plus, parse_operand(edit input, edit references))]
  while eat_operator(edit input, [:times, :divided_by]) is some(operator) {
    links.push((operator, parse_operand(edit input, edit references)))
  }

  chain(links)
}

fn chain(take links: List<(Operator, Term)>) -> Term {
  if links.size == 1 { links.remove(0).1 } else { :chain(links) }
}

fn eat_operator(edit input: Scanner, choices: [Operator]) -> Operator? {
  for operator in choices {
    if input.eat_token(operator.symbol) { return operator }
  }

  none
}

const digits = ascii_set("0123456789")
const numeral = ascii_set("0123456789,.%")

fn parse_operand(edit input: Scanner, edit references: List<Reference>) -> Term {
  if input.eat_token("(") {
    inner = parse_sum(edit input, edit references)
    if not input.eat_token(")") { fail BadFormula { reason: "expected )" } }
    return inner
  }

  match input.skip_to_token() {
    some('0'..='9') => {
      written = input.eat_while(numeral)
      number = quantity.parse(written) else fail BadFormula { reason: "{written} isn't a number" }
      :number(number.value())
    }
    some('a'..='z') => {
      reference = parse_reference(edit input)
      references.push_unique(reference)
      :figure(references.find(reference) else panic("it has just been added"))
    }
    else => fail BadFormula { reason: "expected a figure's name or a number" }
  }
}

fn parse_reference(edit input: Scanner) -> Reference {
  name = input.eat_while(name_letters)
  if not input.eat("@") { return Reference { name } }
  _ = input.eat("v")
  if input.eat_while(digits).to_int() is some(number) and number >= 1 {
    if Size.of(number - 1) is some(pin) { return Reference { name, pin } }
  }

  fail BadFormula { reason: "expected a version after @, as in {name}@2" }
}
