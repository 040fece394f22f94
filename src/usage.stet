// One use of a figure in some copy, and whether it's true.
import json { Json }
import ./formula { Formula, agrees }
import ./fraction { Fraction }
import ./house { Rules }
import ./ledger { Ledger, Stamp, Timing, VersionId }
import ./wording { Wording }

// What was said, and on what basis. None of this changes once it's filed.
pub data Usage {
  wording: Wording,
  formula: Formula,
  timing: Timing,
  versions: List<VersionId>,  // One for each of the formula's references.
  rules: Rules,               // The house rules at the time.
  filed: Stamp,
}

pub Usage is Json

// The formula's value at a point in the story, with every correction that's known by now.
pub fn Usage.value_at(self, ledger: Ledger, timing: Timing) -> Fraction? {
  claim agrees(
    result,
    @formula.worth(@formula.references.map(reference => ledger.value_of(reference, timing))),
  )

  @formula.evaluate(@formula.references.map(reference => ledger.value_of(reference, timing)))
}

// No wording is true of a value that can't be worked out.
pub fn Usage.is_true_at(self, ledger: Ledger, timing: Timing, rules: Rules) -> Bool {
  claim result == (@value_at(ledger, timing) is some(value) and @wording.is_true_of(value, rules))

  @value_at(ledger, timing) is some(value) and @wording.holds(value, rules)
}

// Whether it was right at its stated time. Stricter house rules don't reach back.
pub fn Usage.was_right(self, ledger: Ledger) -> Bool {
  claim result == (@value_at(ledger, @timing) is some(value) and @wording.is_true_of(value, @rules))

  @is_true_at(ledger, @timing, @rules)
}

// Whether the wording is untrue of the latest figures. If it was wrong all along and its value
// hasn't moved since, that's only a matter for a correction.
pub fn Usage.is_overtaken(self, ledger: Ledger, rules: Rules) -> Bool {
  if @is_true_at(ledger, :latest, rules) { return false }
  @was_right(ledger) or not same_value(@value_at(ledger, @timing), @value_at(ledger, :latest))
}

pub fn same_value(a: Fraction?, b: Fraction?) -> Bool {
  claim if a is some(first) and b is some(second) {
    result == (first.top() * second.bottom() == second.top() * first.bottom())
  } else {
    result == (a is none and b is none)
  }

  if a is some(first) and b is some(second) {
    first.equals(second)
  } else {
    a is none and b is none
  }
}

// Where a use stands now. Wording that was published and has since been taken out is `replaced`,
// and wording that was taken out of a draft is `discarded`.
pub table Place | is_published: Bool | is_in_copy: Bool {
  draft         | false              | true
  live          | true               | true
  fixed         | true               | true
  replaced      | true               | false
  discarded     | false              | false
}

pub table Need | letter: Str {
  correction   | "C"
  update       | "U"
  redraft      | "D"
}

pub Place is Json
pub Need is Json

// The point in the story whose figures decide whether the wording has this need.
pub fn Usage.timing_for(self, need: Need) -> Timing {
  if need is :update { :latest } else { @timing }
}

// Corrections go by the house rules that held when it was filed, and the other lists by today's.
pub fn Usage.is_true_for(self, need: Need, ledger: Ledger, rules: Rules) -> Bool {
  if need is :correction {
    @was_right(ledger)
  } else {
    @is_true_at(ledger, @timing_for(need), rules)
  }
}

pub fn Usage.needs(self, need: Need, place: Place, ledger: Ledger, rules: Rules) -> Bool {
  // A correction is due exactly when published wording was wrong at its stated time.
  claim if need is :correction {
    result == (place is :live | :fixed | :replaced and not @was_right(ledger))
  }

  // Wording is only listed if it's untrue.
  claim if result and need is :update { place is :live and not @is_true_at(ledger, :latest, rules) }
  claim if need is :redraft {
    result == (place is :draft and not @is_true_at(ledger, @timing, rules))
  }

  // A live page that's wrong now needs an update, unless a correction to that very value covers it.
  claim if need is :update and place is :live and not @is_true_at(ledger, :latest, rules) {
    result
      or (not @was_right(ledger)
        and same_value(@value_at(ledger, @timing), @value_at(ledger, :latest)))
  }

  match need {
    :correction => place.is_published and not @was_right(ledger)
    :update => place is :live and @is_overtaken(ledger, rules)
    :redraft => place is :draft and not @is_true_at(ledger, @timing, rules)
  }
}
