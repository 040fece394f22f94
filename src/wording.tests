// Returns those of the values, which have spaces between them, that make the wording true.
fn true_of(text: Str, values: Str, rules: Rules = Rules {}) -> Text {
  wording = Wording.read(text) else panic("the test's wording is valid")
  values.words()
    .filter(value => {
      number = quantity.parse(value) else panic("the test's values are valid")
      wording.holds(number.value(), rules)
    })
    .join(" ")
}

test "a bare number is true of what rounds to it" {
  expect true_of("1,200", "1199 1200 1201") == "1200"
  expect true_of("2%", "1.49% 1.5% 2.49% 2.5%") == "1.5% 2.49%"
  expect true_of("-2", "-1.49 -1.5 -2.49 -2.5 2") == "-1.5 -2.49"
  expect true_of("no", "-0.5 0 0.5 1") == "0"
  expect true_of("$4.5 million", "4449999 4450000 4549999 4550000") == "4450000 4549999"
}

test "a bare round number also has to be close" {
  expect true_of("$1 million", "949999 950000 1050000 1050001") == "950000 1050000"
  expect true_of("half", "47% 48% 52% 53%") == "48% 52%"
  expect true_of("a dozen", "11 12 13") == "12"
}

test "each qualifier, at its edges" {
  values = "0 89 90 94 95 99 100 101 105 106 110 111 5000"
  expect true_of("exactly 100", "{values} 100.1") == "100"
  expect true_of("More than 100", values) == "101 105 106 110 111 5000"
  expect true_of("no fewer than 100", values) == "100 101 105 106 110 111 5000"
  expect true_of("fewer than 100", values) == "0 89 90 94 95 99"
  expect true_of("up to 100", values) == "0 89 90 94 95 99 100"
  expect true_of("nearly 100", values) == "90 94 95 99"
  expect true_of("nearly -100", "-101 -100 -99 -90 -89 99") == "-99 -90"
  expect true_of("just under 100", values) == "95 99"
  expect true_of("just over 100", values) == "101 105"
  expect true_of("about 100", values) == "90 94 95 99 100 101 105 106 110"
}

test "each phrase in README.md's table means what its row does" {
  rows: List<(Qualifier, Text)> = [
    (:exactly, "exactly"),
    (:about, "about,around,roughly,approximately,some"),
    (:nearly, "nearly,almost"),
    (:just_over, "just over"),
    (:just_under, "just under"),
    (:more_than, "more than,over,above"),
    (:less_than, "less than,fewer than,under,below"),
    (:at_least, "at least,no fewer than,no less than"),
    (:at_most, "at most,up to,no more than"),
  ]

  number = each("5", "a third", "half a million")
  for (qualifier, phrases) in rows {
    for phrase in phrases.split(',') {
      expect Wording.read("{phrase} {number}")?.qualifier == qualifier
    }
  }
}

test "the margins are the house's" {
  expect true_of("nearly 100", "97 97.5 99", Rules { nearly: 2.5 }) == "97.5 99"
  expect true_of("over 100", "100 125 126", Rules { beyond: 25 }) == "125"
  expect true_of("about 100", "99 100", Rules { about: 0 }) == "100"
}

test "wording is kept as it's written, on one line" {
  expect Wording.read(" More than\n 1,200 ")?.written == "More than 1,200"
}

expect Wording.read(each("", "nearly", "well over 5", "about nearly 5", "5 or so")) is none

// Wording that names a part of a whole, or denies that there's any.
table Share   | text: Str     | percent: Int {
  no          | "no"          | 0
  not_one     | "None"        | 0
  tenth       | "a tenth"     | 10
  one_in_five | "one in five" | 20
  half        | "half"        | 50
}

test "a share in words is only true of values within its margin" {
  share = each(Share.all)
  wording = Wording.read(share.text) else panic("the test's wording is valid")
  for thousandths in -1000..=1000 {
    is_close = 20 * (thousandths - 10 * share.percent).abs() <= 10 * share.percent
    expect wording.holds(fraction.ratio(thousandths, 1000), Rules {}) == is_close
  }
}
