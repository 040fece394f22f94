// Here north is 300, south is 100, and north@1 is 250.
fn value_of(text: Str) -> Text? {
  formula = parse(text)
  values = formula.references.map(reference => match (reference.name[..], reference.pin) {
    ("north", none) => some(ratio(300, 1))
    ("north", some(0)) => some(ratio(250, 1))
    ("south", none) => some(ratio(100, 1))
    else => none
  })

  (try formula.evaluate(values)).decimal(2)
}

expect value_of("north + south") == "400"
expect value_of("north - south - south") == "100"
expect value_of("north + south * 2") == "500"
expect value_of("north / south / 2") == "1.5"
expect value_of("south / (north + south)") == "0.25"
expect value_of("north * 1,000 * 0.5%") == "1,500"
expect value_of("(north - north@1) / north@v1") == "0.2"
expect value_of("north / (south - 100)") is none
expect value_of("north + west") is none

expect parse("a + b + a + a@1").references.size == 3
expect parse(" a\n + b ").written == "a + b"

test "a formula that can't be read is refused" {
  text = each("", "12", "a +", "a b", "(a", "a)", "A", "a@", "a@0", "a@2.1", "a * 1,5", "2a")
  expect parse(text) fails BadFormula { .. }
}

expect parse("(".repeat(5000)) fails BadFormula { reason: "it has too many brackets" }

type Leaf = north | south | zero | seven
type Expression = leaf(Leaf) | applied(Operator, Box<Expression>, Box<Expression>)

// Writes it with only the brackets that school arithmetic needs, where it has to bind this tightly.
fn Expression.written(self, needed: Int) -> Text {
  match self {
    :leaf(:zero) => "0"
    :leaf(:seven) => "7"
    :leaf(figure) => figure.name
    :applied(operator, left, right) => {
      binding = if operator is :plus | :minus { 1 } else { 2 }
      text = "{left.written(binding)} {operator.symbol} {right.written(binding + 1)}"
      if binding < needed { "({text})" } else { text }
    }
  }
}

fn Expression.value(self) -> Fraction? {
  match self {
    :leaf(:north) => ratio(300, 1)
    :leaf(:south) => ratio(100, 1)
    :leaf(:zero) => ratio(0, 1)
    :leaf(:seven) => ratio(7, 1)
    :applied(operator, left, right) => operator.apply(try left.value(), try right.value())
  }
}

test "a formula is read with the usual order of operations" (expression: Expression) {
  text = expression.written(1)
  if text.contains("north") or text.contains("south") {
    expect value_of(text) == expression.value()?.decimal(2)
  } else {
    expect parse(text) fails BadFormula { reason: "it doesn't name a figure" }
  }
}

test "no text makes the parser panic" (text: Text) { _ = Formula.read(text) }
