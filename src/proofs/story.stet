// Lemmas for the claims that a new figure leaves nothing to review, and an update nothing to
// correct.
part of story

proof fn ignores_other_figures(
  passage: Passage,
  need: Need,
  before: Ledger,
  after: Ledger,
  rules: Rules,
) {
  require every reference in passage.usage.formula.references {
    identical(before.figures.get(reference.name), after.figures.get(reference.name))
  }

  claim if passage.needs_editor(need, before, rules) returns was
      and passage.needs_editor(need, after, rules) returns now {
    was == now
  }

  prove every timing: Timing {
    if passage.usage.value_at(before, timing) returns was
        and passage.usage.value_at(after, timing) returns now {
      identical(was, now)
    }
  }

  prove every timing: Timing {
    identical(passage.usage.other_units(before, timing), passage.usage.other_units(after, timing))
  }

  prove if passage.usage.was_right_mid_minute(before) returns was
      and passage.usage.was_right_mid_minute(after) returns now {
    was == now
  }

  prove if passage.usage.was_right(before) returns was
      and passage.usage.was_right(after) returns now {
    was == now
  }
}

proof fn stays_true(usage: Usage, timing: Timing, before: Ledger, after: Ledger, as_of: Moment) {
  require keeps_past(before, after, as_of)
  claim if before.precedes(timing, as_of)
      and usage.is_true_at(before, timing, usage.rules) returns true
      and usage.is_true_at(after, timing, usage.rules) returns is_true {
    is_true
  }
}

proof fn stays_right(usage: Usage, before: Ledger, after: Ledger, as_of: Moment) {
  require keeps_past(before, after, as_of)
  claim if usage.was_right_mid_minute(before) returns true
      and usage.filed.at < as_of
      and usage.was_right(after) returns is_right {
    is_right
  }

  claim if usage.was_right(before) returns true
      and before.precedes(usage.timing, as_of)
      and usage.was_right(after) returns is_right {
    is_right
  }

  // It may have been right for its whole time, or just as it went out. Neither has changed.
  stays_true(usage, usage.timing, before, after, as_of)
  stays_true(usage, :stated(usage.filed.at), before, after, as_of)
}
