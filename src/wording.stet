// The words that give a figure in the copy, such as "nearly 40%", and when they're true.
import big { Integer }
import ./fraction { Fraction }
import ./house { Rules, is_within, within }
import ./quantity { Quantity }

pub type Qualifier =
  | bare
  | exactly
  | more_than
  | less_than
  | at_least
  | at_most
  | nearly
  | just_over
  | just_under
  | about

table qualifier_named(phrase: Str) -> Qualifier? {
  ""                                     => :bare
  "exactly"                              => :exactly
  "more than" or "over" or "above"       => :more_than
  "less than" or "fewer than" or "under" or "below" => :less_than
  "at least" or "no fewer than" or "no less than" => :at_least
  "at most" or "up to" or "no more than" => :at_most
  "nearly" or "almost"                   => :nearly
  "just over"                            => :just_over
  "just under"                           => :just_under
  "about" or "around" or "roughly" or "approximately" or "some" => :about
  else                                   => none
}

const max_qualifier_words = 3

pub type Wording {
  pub readonly written: Text,
  pub readonly qualifier: Qualifier,
  pub readonly quantity: Quantity,
}

pub Wording is Shown, FromText {
  misfit = "must be wording such as \"nearly 40%\""

  fn text(self) -> Text { @written }

  fn read(text: Str) -> Wording? {
    spaced = text.replace("\u{a0}", " ")  // Word processors put these in "4.5 million".
    words = spaced.words().list()
    for size in 0..=min(words.size, max_qualifier_words) {
      qualifier = qualifier_named(words[..size].join(" ").lower_ascii()) else continue
      number = quantity.parse(words[size..].join(" ")) else continue
      return Wording { written: words.join(" "), qualifier, quantity: number }
    }

    none
  }
}

// Unlike a 0, these words aren't true of a little that rounds to it.
fn Wording.denies_any(self) -> Bool {
  @written.equals_no_case_ascii("no") or @written.equals_no_case_ascii("none")
}

// The real value, the number in the copy and that number's step, all over one denominator.
spec fn Wording.actual(self, value: Fraction) -> Int { value.top() * @quantity.step.bottom() }
spec fn Wording.step(self, value: Fraction) -> Int { @quantity.step.top() * value.bottom() }
spec fn Wording.stated(self, value: Fraction) -> Int { @quantity.steps.value() * @step(value) }

// A value that's halfway between two steps rounds away from zero.
spec fn rounds(actual: Int, stated: Int, step: Int) -> Bool {
  if actual >= 0 {
    2 * stated - step <= 2 * actual < 2 * stated + step
  } else {
    2 * stated - step < 2 * actual <= 2 * stated + step
  }
}

// "Nearly -5" is -4.9, and not -5.1.
spec fn falls_short(actual: Int, stated: Int) -> Bool {
  0 <= actual < stated or stated < actual <= 0
}

// The table of house rules in README.md.
pub spec fn Wording.is_true_of(self, value: Fraction, rules: Rules) -> Bool {
  actual = @actual(value)
  stated = @stated(value)
  match @qualifier {
    :bare if @denies_any() => actual == 0
    :bare => rounds(actual, stated, @step(value))
      and (not @quantity.is_round or within(actual, stated, rules.rounded))
    :exactly => actual == stated
    :more_than => actual > stated and within(actual, stated, rules.beyond)
    :less_than => actual < stated and within(actual, stated, rules.beyond)
    :at_least => actual >= stated and within(actual, stated, rules.beyond)
    :at_most => actual <= stated and within(actual, stated, rules.beyond)
    :nearly => falls_short(actual, stated) and within(actual, stated, rules.nearly)
    :just_over => actual > stated and within(actual, stated, rules.just)
    :just_under => actual < stated and within(actual, stated, rules.just)
    :about => within(actual, stated, rules.about)
  }
}

pub fn Wording.holds(self, value: Fraction, rules: Rules) -> Bool {
  claim result == @is_true_of(value, rules)

  // However the margins are set, "about 500" isn't flagged when the figure is 500.
  claim if @qualifier is :about | :at_least | :at_most | :exactly {
    if @actual(value) == @stated(value) { result }
  }

  // However the margins are set, wording never passes on the wrong side of its number.
  claim if result and @qualifier is :more_than | :just_over { @actual(value) > @stated(value) }
  claim if result and @qualifier is :less_than | :just_under { @actual(value) < @stated(value) }
  claim if result and @qualifier is :nearly and @stated(value) > 0 {
    @actual(value) < @stated(value)
  }

  actual = value.numerator.mul(@quantity.step.denominator)
  step = @quantity.step.numerator.mul(value.denominator)
  stated = @quantity.steps.mul(step)
  side = actual.compare(stated)
  (is_right_side, margin): (Bool, house.Margin?) = match @qualifier {
    :bare if @denies_any() => (actual.is_zero(), none)
    :bare =>
      (rounds_to(actual, stated, step), if @quantity.is_round { rules.rounded } else { none })
    :exactly => (side == 0, none)
    :more_than => (side > 0, rules.beyond)
    :less_than => (side < 0, rules.beyond)
    :at_least => (side >= 0, rules.beyond)
    :at_most => (side <= 0, rules.beyond)
    :nearly => (actual.abs().compare(stated.abs()) < 0, rules.nearly)
    :just_over => (side > 0, rules.just)
    :just_under => (side < 0, rules.just)
    :about => (true, rules.about)
  }

  is_right_side and is_within(actual, stated, margin)
}

fn rounds_to(actual: Integer, stated: Integer, step: Integer) -> Bool {
  claim result == rounds(actual.value(), stated.value(), step.value())

  is_negative = actual.compare(Integer.from_int(0)) < 0
  excess = if is_negative { stated.sub(actual) } else { actual.sub(stated) }
  twice = excess.mul_int(2)
  twice.compare(step.neg()) >= 0 and twice.compare(step) < 0
}
