// One use of a figure in some copy, and whether it's true.
import json { Json }
import ./formula { Formula, agrees }
import ./fraction { Fraction }
import ./house { Rules }
import ./ledger { Ledger, Stamp, Timing, VersionId }
import ./marks { Scope }
import ./quantity { Unit }
import ./wording { Wording }

// What was said, and on what basis. None of this changes once it's filed.
pub data Usage {
  wording: Wording,
  formula: Formula,
  timing: Timing,
  versions: List<VersionId>,  // One for each of the formula's references.
  rules: Rules,               // The house rules at the time.
  filed: Stamp,
  post: Text? = none,      // The label of the post that it's in.
  stretch: Text? = none,   // The time in the `as of` mark that it's under, as that's spelled.
  is_exact: Bool = false,  // It states an exact time. Only older/before_minutes.stet needs this.
}

pub Usage is Json { omits_defaults = true }

pub fn Usage.scope(self) -> Scope { Scope { post: @post, stretch: @stretch } }

// A stretch states a time, and the rest of a post never does.
pub fn Usage.suits_marks(self) -> Bool {
  not @scope().is_marked() or (@timing.start() is not none) == (@stretch is not none)
}

// The formula's value at a point in the story, with every correction that's known by now.
pub fn Usage.value_at(self, ledger: Ledger, timing: Timing) -> Fraction? {
  claim agrees(
    result,
    @formula.worth(@formula.references.map(reference => ledger.value_of(reference, timing))),
  )

  @formula.evaluate(@formula.references.map(reference => ledger.value_of(reference, timing)))
}

// The unit of each version, at that point, that's at odds with the wording's.
pub fn Usage.other_units(self, ledger: Ledger, timing: Timing) -> List<Unit> {
  claim result.is_empty() == @fits_units(ledger, timing)

  said = @wording.quantity.unit else return []
  if @formula.may_convert() { return [] }
  units = @formula.references.map(reference => ledger.unit_of(reference, timing))
  units.filter_map(unit => if unit == said { none } else { unit })
}

// Units only count in a plain sum, and where both the wording and a version have one.
pub spec fn Usage.fits_units(self, ledger: Ledger, timing: Timing) -> Bool {
  @formula.written.has('*') or @formula.written.has('/') or every reference in @formula.references {
    if @wording.quantity.unit is some(said) and ledger.unit_of(reference, timing) is some(unit) {
      unit == said
    }
  }
}

// No wording is true of a value that can't be worked out, or that's in another unit.
pub fn Usage.is_true_at(self, ledger: Ledger, timing: Timing, rules: Rules) -> Bool {
  claim result
    == (@value_at(ledger, timing) is some(value)
      and @wording.is_true_of(value, rules)
      and @fits_units(ledger, timing))

  @value_at(ledger, timing) is some(value)
    and @wording.holds(value, rules)
    and @other_units(ledger, timing).is_empty()
}

// Whether it was right at its stated time. Stricter house rules don't reach back.
pub fn Usage.was_right(self, ledger: Ledger) -> Bool {
  claim result
    == ((@value_at(ledger, @timing) is some(value)
        and @wording.is_true_of(value, @rules)
        and @fits_units(ledger, @timing))
      or @was_right_mid_minute(ledger))

  @is_true_at(ledger, @timing, @rules) or @was_right_mid_minute(ledger)
}

// Whether it was filed before the minute that it states was over, and was right at that moment.
// What happens in the rest of the minute can then only overtake it.
pub fn Usage.was_right_mid_minute(self, ledger: Ledger) -> Bool {
  claim result
    == (@timing is :minute(start)
      and 0s <= @filed.at - start < 60s
      and @value_at(ledger, :stated(@filed.at)) is some(value)
      and @wording.is_true_of(value, @rules)
      and @fits_units(ledger, :stated(@filed.at)))

  @timing is :minute(start)
    and 0s <= @filed.at - start < 1m
    and @is_true_at(ledger, :stated(@filed.at), @rules)
}

// What wording is judged against. `value` is none if it can't be worked out.
pub data Reading { value: Fraction?, other_units: List<Unit> = [] }

pub Reading is Json { omits_defaults = true }

pub fn Usage.reading(self, ledger: Ledger, timing: Timing) -> Reading {
  Reading { value: @value_at(ledger, timing), other_units: @other_units(ledger, timing) }
}

pub fn Reading.is_same(self, other: Reading) -> Bool {
  claim if @other_units != other.other_units {
    not result
  } else if @value is some(first) and other.value is some(second) {
    result == (first.top() * second.bottom() == second.top() * first.bottom())
  } else {
    result == (@value is none and other.value is none)
  }

  if @other_units != other.other_units { return false }
  if @value is some(first) and other.value is some(second) {
    first.equals(second)
  } else {
    @value is none and other.value is none
  }
}

// Where a use stands now. Wording that was published and has since been taken out is `replaced`,
// and wording that was taken out of a draft is `discarded`. Under marks, a live page is `fixed`.
pub table Place | is_published: Bool | is_in_copy: Bool {
  draft         | false              | true
  live          | true               | true
  fixed         | true               | true
  replaced      | true               | false
  discarded     | false              | false
}

// The three lists.
pub table Need | letter: Str {
  correction   | "C"
  update       | "U"
  redraft      | "D"
}

pub Place is Json
pub Need is Json

// Whether this list is for wording that's in this place.
pub fn Need.applies_to(self, place: Place) -> Bool {
  match self {
    :correction => place.is_published
    :update => place is :live
    :redraft => place is :draft
  }
}

// The point in the story whose figures decide whether the wording has this need.
pub fn Usage.timing_for(self, need: Need) -> Timing {
  if need is :update { :latest } else { @timing }
}

pub fn Usage.reading_for(self, need: Need, ledger: Ledger) -> Reading {
  @reading(ledger, @timing_for(need))
}

// Corrections go by the house rules that held when it was filed, and the other lists by today's.
pub fn Usage.is_true_for(self, need: Need, ledger: Ledger, rules: Rules) -> Bool {
  if need is :correction {
    @was_right(ledger)
  } else {
    @is_true_at(ledger, @timing_for(need), rules)
  }
}
