// Returns the value and the step, as in "4,500,000 by 100,000".
fn reading(text: Str) -> Text? {
  quantity = try parse(text)
  "{quantity.value().decimal(4)} by {quantity.step.decimal(4)}"
}

test "digits" {
  expect reading("12") == "12 by 1"
  expect reading("1,200") == "1,200 by 1"
  expect reading("-0.50") == "-0.5 by 0.01"
  expect reading("123456789012345678901234") == "123,456,789,012,345,678,901,234 by 1"
}

test "money and large units" {
  expect reading("$4.5 Million") == "4,500,000 by 100,000"
  expect reading("£2bn") == "2,000,000,000 by 1,000,000,000"
  expect reading("-€30k") == "-30,000 by 1,000"
}

test "shares" {
  expect reading(each("40%", "40 per cent", "forty percent")) == "0.4 by 0.01"
  expect reading("2.5 percentage points") == "0.025 by 0.001"
  expect reading("half") == "0.5 by 0.5"
  expect reading("two-thirds") == "0.6666… by 0.3333…"
  expect reading(each("one in five", "1 in 5", "a fifth")) == "0.2 by 0.2"
}

test "words" {
  expect reading("no") == "0 by 1"
  expect reading("Twelve") == "12 by 1"
  expect reading("twenty-five") == "25 by 1"
  expect reading("two dozen") == "24 by 12"
  expect reading("half a million") == "500,000 by 500,000"
}

test "each word for a number" {
  small = "zero one two three four five six seven eight nine ten eleven twelve thirteen fourteen"
    + " fifteen sixteen seventeen eighteen nineteen"
  for number, word in small.words().list() { expect reading(word) == "{number} by 1" }
  for at, word in "twenty thirty forty fifty sixty seventy eighty ninety".words().list() {
    expect reading(word) == "{at + 2}0 by 1"
    expect reading("{word}-one") == "{at + 2}1 by 1"
    expect reading("{word} nine") == "{at + 2}9 by 1"
  }

  expect reading("none") == "0 by 1"
  expect parse(each("twenty zero", "twenty ten")) is none
}

// Each unit is worth top / bottom.
table Scale   | before: Str | after: Str          | top: Int          | bottom: Int | is_round: Bool {
  plain       | ""          | ""                  | 1                 | 1           | false
  yen         | "¥"         | ""                  | 1                 | 1           | false
  percent     | ""          | "%"                 | 1                 | 100         | false
  point       | ""          | " percentage point" | 1                 | 100         | false
  dozen       | ""          | " dozen"            | 12                | 1           | true
  hundred     | ""          | " hundred"          | 100               | 1           | true
  thousand    | ""          | " thousand"         | 1000              | 1           | true
  million     | ""          | " million"          | 1_000_000         | 1           | true
  billion     | ""          | " billion"          | 1_000_000_000     | 1           | true
  trillion    | ""          | " trillion"         | 1_000_000_000_000 | 1           | true
  k           | "₹"         | "k"                 | 1000              | 1           | true
  m           | "$"         | "m"                 | 1_000_000         | 1           | true
  bn          | "£"         | "bn"                | 1_000_000_000     | 1           | true
  thirds      | ""          | " thirds"           | 1                 | 3           | true
  quarters    | ""          | " quarters"         | 1                 | 4           | true
  fifths      | ""          | " fifths"           | 1                 | 5           | true
  tenths      | ""          | " tenths"           | 1                 | 10          | true
  in_thousand | ""          | " in 1,000"         | 1                 | 1000        | true
}

type Places = Int where 0 <= it <= 4

test "a number is read at its value, and to its last digit" (
  steps: i32,
  places: Places,
  unit: Scale,
  has_commas: Bool,
) {
  scale = Int(10).pow(places)
  whole = Int(steps).abs() / scale
  sign = if steps < 0 { "-" } else { "" }
  digits = if has_commas { whole.with_commas() } else { "{whole}" }
  decimals = if places > 0 { ".{(Int(steps).abs() % scale).zero_pad(places)}" } else { "" }
  quantity = parse("{sign}{unit.before}{digits}{decimals}{unit.after}") else panic("it's a number")
  expect quantity.steps.to_int() == Int(steps)
  expect quantity.step.equals(ratio(unit.top, unit.bottom * scale))
  expect quantity.is_round == unit.is_round
}

test "a sign or a share is a unit, and any other number has none" {
  expect parse(each("-£5", "£twelve", "£half a million"))?.unit == :money(:pounds)
  expect parse(each("0%", "2 percentage points", "a third", "1 in 1,000"))?.unit == :share
  expect parse(each("12", "no", "none", "a dozen", "half a million"))
    is some(Quantity { unit: none, .. })
}

test "what could be misread is refused" {
  expect parse(each("", "-", "$", "a", "1,5", "0,500", "1.200,5", "1.2.3", "12.", "1e3")) is none
  expect parse(each("4.2m", "12 roads", "12 or more", "10-15", "1 200", "dozens", "--5")) is none
  expect parse(each("1 in 0", "1 in 2.5", "1 in", "$5%", "$-5", "12-", "twenty twenty")) is none
}

test "a value is written in the manner of the quantity beside it" {
  expect parse("40%")?.format_alike(ratio(3, 8)) == "37.5%"
  expect parse("12")?.format_alike(ratio(1, 3)) == "0.33…"
  expect parse("0.125")?.format_alike(ratio(1, 3)) == "0.3333…"
}

test "no text makes the parser panic" (text: Text) { _ = parse(text) }
