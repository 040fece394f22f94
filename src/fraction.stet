// Exact fractions of any size, so that no verdict depends on rounding or overflow.
import big { Integer }
import json { Json }

// It isn't kept in lowest terms, so compare two with `equals`.
pub data Fraction { numerator: Integer, denominator: Integer }
  where not denominator.negative and not denominator.is_zero()

pub Fraction is Json

// JSON writes an Integer of any size, but only reads back 5,000 digits. This has no limit.
data Whole { number: Integer }

Whole is Shown, FromText {
  is_number = true
  misfit = "must be a whole number"

  fn text(self) -> Text { @number.decimal() }

  fn read(text: Str) -> Whole? { Whole { number: try Integer.parse_decimal(text, text.size) } }
}

data SavedFraction { numerator: Whole, denominator: Whole }

pub Fraction is StandIn {
  rejection = "must have a denominator above zero"

  fn stand_in(self) -> SavedFraction {
    SavedFraction {
      numerator: Whole { number: @numerator },
      denominator: Whole { number: @denominator },
    }
  }

  fn from_stand_in(take saved: SavedFraction) -> Fraction? {
    if saved.denominator.number.sign() <= 0 { return none }
    Fraction { numerator: saved.numerator.number, denominator: saved.denominator.number }
  }
}

pub spec fn Fraction.top(self) -> Int { @numerator.value() }
pub spec fn Fraction.bottom(self) -> Int { @denominator.value() }

// A fraction as claims work it out, in numbers of any size.
pub spec data Rational { top: Int, bottom: Int }

pub spec fn Fraction.exact(self) -> Rational { Rational { top: @top(), bottom: @bottom() } }

pub spec fn Fraction.is_worth(self, number: Rational) -> Bool {
  number.bottom != 0 and @top() * number.bottom == number.top * @bottom()
}

pub fn ratio(numerator: Int, denominator: Int) -> Fraction {
  require denominator > 0

  Fraction { numerator: Integer.from_int(numerator), denominator: Integer.from_int(denominator) }
}

pub fn power_of_ten(exponent: Size) -> Integer { Integer.from_int(10).pow(exponent) }

pub fn Fraction.equals(self, other: Fraction) -> Bool {
  claim result == (@top() * other.bottom() == other.top() * @bottom())

  @numerator.mul(other.denominator).compare(other.numerator.mul(@denominator)) == 0
}

pub fn Fraction.plus(self, other: Fraction) -> Fraction {
  claim result.top() * @bottom() * other.bottom()
    == (@top() * other.bottom() + other.top() * @bottom()) * result.bottom()

  Fraction {
    numerator: @numerator.mul(other.denominator).add(other.numerator.mul(@denominator)),
    denominator: @denominator.mul(other.denominator),
  }
}

pub fn Fraction.minus(self, other: Fraction) -> Fraction {
  claim result.top() * @bottom() * other.bottom()
    == (@top() * other.bottom() - other.top() * @bottom()) * result.bottom()

  Fraction {
    numerator: @numerator.mul(other.denominator).sub(other.numerator.mul(@denominator)),
    denominator: @denominator.mul(other.denominator),
  }
}

pub fn Fraction.times(self, other: Fraction) -> Fraction {
  claim result.top() * @bottom() * other.bottom() == @top() * other.top() * result.bottom()

  Fraction {
    numerator: @numerator.mul(other.numerator),
    denominator: @denominator.mul(other.denominator),
  }
}

pub fn Fraction.divided_by(self, other: Fraction) -> Fraction? {
  claim (result is none) == (other.top() == 0)
  claim if result is some(quotient) {
    quotient.top() * @bottom() * other.top() == @top() * other.bottom() * quotient.bottom()
  }

  if other.numerator.is_zero() { return none }
  numerator = @numerator.mul(other.denominator)
  Fraction {
    numerator: if other.numerator.negative { numerator.neg() } else { numerator },
    denominator: @denominator.mul(other.numerator.abs()),
  }
}

// Writes it for a reader, as in 1,234.5. Digits past the last of the places are replaced by "…" and
// not rounded, so that a value that's just short of a threshold never appears to be on it.
pub fn Fraction.decimal(self, places: Size) -> Text {
  division = @numerator.abs().mul(power_of_ten(places)).div_rem_floor(@denominator)
    else panic("a denominator isn't zero")
  digits = division.quotient.decimal().pad_start(places + 1, '0')
  point = digits.size - places
  sign = if @numerator.negative { "-" } else { "" }
  text = "{sign}{with_commas(digits[..point])}.{digits[point..]}"
  if not division.remainder.is_zero() { return "{text}…" }

  var size = text.size
  while text[size - 1] == '0' { size -= 1 }
  text[..size].trim_suffix(".")
}

fn with_commas(digits: Str) -> Text {
  var text = ""
  for at in 0..digits.size {
    if at > 0 and (digits.size - at) % 3 == 0 { text.add(",") }
    text.add(digits[at..at + 1])
  }

  text
}
