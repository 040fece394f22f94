// Numbers as a newsroom writes them: 1,200, $4.5 million, 40%, twelve, two-thirds or one in five.
import big { Integer }
import json { Json }
import ./fraction { Fraction, power_of_ten, ratio }

pub table Currency | sign: Str {
  dollars          | "$"
  pounds           | "£"
  euros            | "€"
  yen              | "¥"
  rupees           | "₹"
}

// A share is a part of a whole, such as 40% or a third.
pub type Unit = money(Currency) | share

pub Unit is Json

// A number, and how precisely it's written: "4.5 million" is 45 steps of 100,000.
pub data Quantity {
  steps: Integer,
  step: Fraction,
  is_round: Bool = false,  // It's counted in millions, dozens, thirds or the like.
  unit: Unit? = none,
}

pub fn Quantity.value(self) -> Fraction {
  claim result.top() == @steps.value() * @step.top() and result.bottom() == @step.bottom()

  Fraction { numerator: @steps.mul(@step.numerator), denominator: @step.denominator }
}

// Writes a value to set beside this quantity: as a percentage if this is a share, and always to
// more places than this has.
pub fn Quantity.format_alike(self, value: Fraction) -> Text {
  is_share = @unit == :share
  factor = ratio(if is_share { 100 } else { 1 }, 1)
  step = @step.times(factor)
  var places = 2
  while step.numerator.mul(power_of_ten(places - 1)).compare(step.denominator) < 0 { places += 1 }
  digits = value.times(factor).decimal(places)
  if is_share { "{digits}%" } else { digits }
}

const percent_words = ["%", "percent", "per cent", "percentage point", "percentage points"]

const small_numbers = [
  "zero", "one", "two", "three", "four", "five", "six", "seven", "eight", "nine", "ten", "eleven",
  "twelve", "thirteen", "fourteen", "fifteen", "sixteen", "seventeen", "eighteen", "nineteen",
]

const tens = ["twenty", "thirty", "forty", "fifty", "sixty", "seventy", "eighty", "ninety"]

table multiple(word: Str) -> Int? {
  "dozen"    => 12
  "hundred"  => 100
  "thousand" => 1000
  "million"  => 1_000_000
  "billion"  => 1_000_000_000
  "trillion" => 1_000_000_000_000
  else       => none
}

// These only follow a currency sign, since a river at 4.2m isn't at 4.2 million.
table money_suffix(letters: Str) -> Int? {
  "k"  => 1000
  "m"  => 1_000_000
  "bn" => 1_000_000_000
  else => none
}

table parts_in_whole(word: Str) -> Int? {
  "half"                  => 2
  "third" or "thirds"     => 3
  "quarter" or "quarters" => 4
  "fifth" or "fifths"     => 5
  "tenth" or "tenths"     => 10
  else                    => none
}

// Returns none unless the whole text is understood, since a word that's skipped could change what
// the number means.
pub fn parse(text: Str) -> Quantity? {
  lower = text.lower_ascii()
  var rest = lower.trim()
  is_negative = eat(edit rest, ["-", "−"])
  currency = eat_currency(edit rest)
  if rest.starts_with("-") or rest.ends_with("-") { return none }
  spaced = rest.replace("-", " ")
  rest = spaced[..]

  parsed = if rest.get(0) is some('0'..='9') {
    with_unit(try eat_digits(edit rest), rest.words().list(), currency is not none)
  } else {
    from_words(rest.words().list())
  }

  var quantity = try parsed
  if is_negative { quantity.steps = quantity.steps.neg() }
  if currency is some(known) { quantity.unit = :money(known) }
  quantity
}

// Whether it ends as in "twenty-fifth", which `parse` takes for twenty fifths. New input is checked
// for this, and a saved story isn't, since one that has such a number still has to open.
pub fn is_ordinal(text: Str) -> Bool {
  spaced = text.lower_ascii().replace("-", " ")
  [number, ordinal] = spaced.words().list().last_items(2) else return false
  tens.any(word => number.ends_with(word)) and (ordinal == "third" or ordinal == "fifth")
}

fn eat(edit rest: Str, choices: [Str]) -> Bool {
  for choice in choices {
    rest = rest.strip_prefix(choice) else continue
    return true
  }

  false
}

fn eat_currency(edit rest: Str) -> Currency? {
  for currency in Currency.all {
    if eat(edit rest, [currency.sign]) { return currency }
  }

  none
}

const numeral = ascii_set("0123456789,.")

fn eat_digits(edit rest: Str) -> Quantity? {
  end = rest.skip(0, numeral)
  (whole, decimals) = rest[..end].cut('.')
  rest = rest[end..]

  // Commas have to mark thousands, so that a decimal comma is refused and not misread.
  groups = whole.split(',').list()
  if groups.size > 1 {
    if groups[0].size > 3 or groups[0].starts_with("0") { return none }
    if groups[1..].any(group => group.size != 3) { return none }
  }

  if decimals == "" { return none }
  places = decimals else ""
  Quantity {
    steps: try Integer.parse_decimal(groups.join("") + places),
    step: Fraction { numerator: Integer.from_int(1), denominator: power_of_ten(places.size) },
  }
}

fn from_words(words: [Str]) -> Quantity? {
  match words {
    ["no"] | ["none"] => whole_number(0)
    ["half"] => with_unit(whole_number(1), words, false)
    ["half", "a", unit] => whole_number(1).rounded_to(ratio(try multiple(unit), 2))
    ["a", unit] => with_unit(whole_number(1), [unit], false)
    else => {
      (number, size) = try spelled_number(words)
      with_unit(whole_number(number), words[size..], false)
    }
  }
}

// Reads a number below 100 from the first words, and also returns how many words it took.
fn spelled_number(words: [Str]) -> (Int, Size)? {
  first = try words.first()
  if small_numbers.find(first) is some(number) { return (number, 1) }
  number = (try tens.find(first) + 2) * 10
  if words.size > 1 and small_numbers.find(words[1]) is some(ones) and 1 <= ones <= 9 {
    return (number + ones, 2)
  }

  (number, 1)
}

// Applies the words that follow a number.
fn with_unit(number: Quantity, words: [Str], is_money: Bool) -> Quantity? {
  if words.is_empty() { return number }
  unit = words.join(" ")
  if multiple(unit) is some(size) { return number.rounded_to(ratio(size, 1)) }
  if is_money { return number.rounded_to(ratio(try money_suffix(unit), 1)) }
  if percent_words.has(unit) {
    return Quantity { ..number, step: number.step.times(ratio(1, 100)), unit: :share }
  }

  parts = if words[0] == "in" { try count_of(words[1..]) } else { try parts_in_whole(unit) }
  if parts <= 0 { return none }
  Quantity { ..number.rounded_to(ratio(1, parts)), unit: :share }
}

// Reads the whole of "one in five" or "1 in 1,000".
fn count_of(words: [Str]) -> Int? {
  if spelled_number(words) is some((number, size)) and size == words.size { return number }
  [word] = words else return none
  var rest = word
  number = try eat_digits(edit rest)
  if not rest.is_empty() or word.has('.') { return none }
  number.steps.to_int()
}

fn whole_number(number: Int) -> Quantity {
  Quantity { steps: Integer.from_int(number), step: ratio(1, 1) }
}

fn Quantity.rounded_to(self, unit: Fraction) -> Quantity {
  Quantity { ..self, step: @step.times(unit), is_round: true }
}
