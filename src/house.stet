// The house rules: how far a figure may be from the number in the copy, for each kind of wording.
import big { Integer }
import json { Json }

pub type Percent = Decimal(2)

// A percentage of the number in the copy.
pub type Margin = Percent where 0 <= it <= 100, "has to be a percentage from 0 to 100"

pub data Rules {
  about: Margin = 10,
  nearly: Margin = 10,
  just: Margin = 5,        // for "just over" and "just under"
  rounded: Margin = 5,     // for a bare round number, such as "2 million" or "half"
  beyond: Margin? = none,  // for "more than", "less than", "at least" and "at most"
}

pub Rules is Json

// Whether `actual` is no further from `stated` than the margin allows. None allows any distance.
pub spec fn within(actual: Int, stated: Int, margin: Margin?) -> Bool {
  limit = margin else return true
  10_000 * max(actual - stated, stated - actual) <= limit.units * max(stated, -stated)
}

pub fn is_within(actual: Integer, stated: Integer, margin: Margin?) -> Bool {
  claim result == within(actual.value(), stated.value(), margin)

  limit = margin else return true
  actual.sub(stated).abs().mul_int(10_000).compare(stated.abs().mul_int(limit.units)) <= 0
}
