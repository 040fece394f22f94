// A lemma for the claim that adding a figure leaves nothing to review.
part of story

proof fn ignores_other_figures(
  passage: Passage,
  need: Need,
  before: Ledger,
  after: Ledger,
  rules: Rules,
) {
  require every reference in passage.usage.formula.references {
    identical(before.figures.get(reference.name), after.figures.get(reference.name))
  }

  claim if passage.needs_editor(need, before, rules) returns was
      and passage.needs_editor(need, after, rules) returns now {
    was == now
  }

  prove every timing: Timing {
    if passage.usage.value_at(before, timing) returns was
        and passage.usage.value_at(after, timing) returns now {
      identical(was, now)
    }
  }

  prove every timing: Timing {
    identical(passage.usage.other_units(before, timing), passage.usage.other_units(after, timing))
  }
}
