expect ratio(1, 10).plus(ratio(2, 10)).equals(ratio(3, 10))
expect ratio(1, 3).minus(ratio(1, 2)).equals(ratio(-1, 6))
expect ratio(2, 3).times(ratio(3, 4)).equals(ratio(1, 2))
expect ratio(1, 2).divided_by(ratio(-1, 4)) is some(quotient) and quotient.equals(ratio(-2, 1))
expect ratio(1, 2).divided_by(ratio(0, 5)) is none

test "a fraction is written exactly, or else marked as cut short" {
  expect ratio(0, 7).decimal(2) == "0"
  expect ratio(1_200_000, 1).decimal(2) == "1,200,000"
  expect ratio(-2469, 2).decimal(2) == "-1,234.5"
  expect ratio(1, 20).decimal(2) == "0.05"
  expect ratio(99_999, 1000).decimal(2) == "99.99…"
  expect ratio(100_001, 1000).decimal(2) == "100.00…"
}

test "a product can be larger than any Int" {
  large = ratio(1_000_000_000_000, 1)
  expect large.times(large).decimal(2) == "1,000,000,000,000,000,000,000,000"
}

test "a fraction is saved as two whole numbers, and the second is above zero" {
  saved = `{"numerator":"-3","denominator":"4"}`
  expect json.encode(ratio(-3, 4)) == saved
  expect json.try_decode<Fraction>(saved) == ratio(-3, 4)
  expect json.try_decode<Fraction>(saved.replace("4", each("0", "-4", "x"))) is none
}
