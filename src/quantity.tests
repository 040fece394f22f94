// Returns the value and the step, as in "4,500,000 by 100,000".
fn reading(text: Str) -> Text? {
  quantity = try parse(text)
  "{quantity.value().decimal(4)} by {quantity.step.decimal(4)}"
}

test "digits" {
  expect reading("12") == "12 by 1"
  expect reading("1,200") == "1,200 by 1"
  expect reading("-0.50") == "-0.5 by 0.01"
  expect reading("123456789012345678901234") == "123,456,789,012,345,678,901,234 by 1"
}

test "money and large units" {
  expect reading("$4.5 Million") == "4,500,000 by 100,000"
  expect reading("£2bn") == "2,000,000,000 by 1,000,000,000"
  expect reading("-€30k") == "-30,000 by 1,000"
}

test "shares" {
  expect reading(each("40%", "40 per cent", "forty percent")) == "0.4 by 0.01"
  expect reading("2.5 percentage points") == "0.025 by 0.001"
  expect reading("half") == "0.5 by 0.5"
  expect reading("two-thirds") == "0.6666… by 0.3333…"
  expect reading(each("one in five", "1 in 5", "a fifth")) == "0.2 by 0.2"
}

test "words" {
  expect reading("no") == "0 by 1"
  expect reading("Twelve") == "12 by 1"
  expect reading("twenty-five") == "25 by 1"
  expect reading("two dozen") == "24 by 12"
  expect reading("half a million") == "500,000 by 500,000"
}

test "what could be misread is refused" {
  expect parse(each("", "-", "$", "a", "1,5", "0,500", "1.200,5", "1.2.3", "12.", "1e3")) is none
  expect parse(each("4.2m", "12 roads", "12 or more", "10-15", "1 200", "dozens", "--5")) is none
  expect parse(each("1 in 0", "1 in 2.5", "1 in", "$5%", "$-5", "12-", "twenty twenty")) is none
}

test "a value is written in the manner of the quantity beside it" {
  expect parse("40%")?.format_alike(ratio(3, 8)) == "37.5%"
  expect parse("12")?.format_alike(ratio(1, 3)) == "0.33…"
  expect parse("0.125")?.format_alike(ratio(1, 3)) == "0.3333…"
}

test "no text makes the parser panic" (text: Text) { _ = parse(text) }
