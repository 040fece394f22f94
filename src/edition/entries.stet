// Decides what each tag of a new edition becomes, and refuses copy that is untrue.
part of edition

// One tag of the new edition, the use that it makes of today's figures, and the position of the
// passage that it continues, if any. If there is one, that passage keeps its own use.
pub data Entry {
  tag: Tag,
  usage: Usage,
  is_right: Bool,  // Whether that use is right for its time.
  continues: Size? = none,
}

// The use has the tag's own words, the versions that hold at its marks' point and today's rules.
pub spec fn records(
  usage: Usage,
  tag: Tag,
  article: Article,
  ledger: Ledger,
  rules: Rules,
) -> Bool {
  identical(usage.wording, tag.wording)
    and identical(usage.formula, tag.formula)
    and usage.scope() == tag.scope
    and article.timing_in(tag.scope) == usage.timing
    and usage.rules == rules
    and usage.versions.size == tag.formula.references.size
    and every at, reference in tag.formula.references {
      ledger.version_of(reference, usage.timing) == usage.versions[at]
    }
}

// No two tags continue the same passage.
pub spec fn continue_apart(entries: [Entry]) -> Bool {
  every later, entry in entries {
    every earlier in 0..later {
      entry.continues is none or entries[earlier].continues != entry.continues
    }
  }
}

// The edition gives no new time to any of the passages that it follows.
pub spec fn Filing.keeps_time(self, article: Article, passages: [Passage]) -> Bool {
  every passage in passages {
    if @follows(passage, article.status) and article.timing_in(passage.usage.scope()) is not none {
      article.can_keep(passage.usage)
    }
  }
}

pub fn Filing.entries(
  self,
  article: Article,
  passages: [Passage],
  ledger: Ledger,
  rules: Rules,
) -> List<Entry> {
  claim if succeeds {
    result.size == @tags.size and every index, entry in result {
      identical(entry.tag, @tags[index]) and records(entry.usage, entry.tag, article, ledger, rules)
    }
  }

  claim if succeeds {
    every entry in result {
      if entry.continues is some(at) {
        at < passages.size
          and @follows(passages[at], article.status)
          and spelling_of(passages[at]) == spelling_of_tag(entry.tag)
          and article.can_keep(passages[at].usage)
      }
    }
  }

  claim if succeeds { continue_apart(result) }

  // Unless its time has changed, the only new uses that can be wrong are those that were added.
  claim if succeeds and @keeps_time(article, passages) {
    every entry in result {
      if entry.continues is none and not entry.usage.was_right(ledger) {
        @adds(spelling_of_tag(entry.tag), article.status, passages)
      }
    }
  }

  claim if succeeds and article.status is not :draft and not @allows_untrue {
    every entry in result { entry.continues is not none or entry.usage.was_right(ledger) }
  }

  // Copy isn't refused as untrue if every tag is true of the point that it speaks of.
  claim if fails :untrue(found) {
    not found.is_empty() and every (tag, usage) in found {
      @tags.has(tag)
        and records(usage, tag, article, ledger, rules)
        and not usage.is_true_at(ledger, usage.timing, rules)
    }
  }

  claim never fails :untagged(_)
  claim if fails :untrue(_) and @keeps_time(article, passages) {
    any tag in @tags { @adds(spelling_of_tag(tag), article.status, passages) }
  }

  twins = @twins(article.status, passages)
  var entries = @new_entries(article, ledger, rules)
  continue_twins(edit entries, twins, passages, ledger)
  if article.status is not :draft and not @allows_untrue { check_true(entries) }
  entries
}

// Takes every tag as a new use.
fn Filing.new_entries(self, article: Article, ledger: Ledger, rules: Rules) -> List<Entry> {
  claim if succeeds {
    result.size == @tags.size and every index, entry in result {
      identical(entry.tag, @tags[index])
        and records(entry.usage, entry.tag, article, ledger, rules)
        and entry.is_right == entry.usage.was_right(ledger)
        and entry.continues is none
    }
  } else {
    fails :no_version(_, _, _)
  }

  var entries = List<Entry>()
  for tag in @tags {
    usage = @use_of(tag, article, ledger, rules)
    is_right = usage.was_right(ledger)
    entries.push(Entry { tag, usage, is_right })
  }

  entries
}

fn Filing.use_of(self, tag: Tag, article: Article, ledger: Ledger, rules: Rules) -> Usage {
  timing = article.timing_in(tag.scope) else panic("the edition has the marks that a tag is under")
  Usage {
    wording: tag.wording,
    formula: tag.formula,
    timing,
    versions: versions_for(tag, timing, ledger),
    rules,
    filed: @stamp,
    post: tag.scope.post,
    stretch: tag.scope.stretch,
    is_exact: timing is :stated(_),
  }
}

fn versions_for(tag: Tag, timing: Timing, ledger: Ledger) -> List<VersionId> {
  claim if succeeds {
    result.size == tag.formula.references.size and every at, reference in tag.formula.references {
      ledger.version_of(reference, timing) == result[at]
    }
  }

  tag.formula.references.map(reference => {
    ledger.version_of(reference, timing)
      else fail Refusal.no_version(tag.line, reference, tag.scope)
  })
}

// Lets each entry continue its twin, if they're the same use.
fn continue_twins(edit entries: List<Entry>, twins: [Size?], passages: [Passage], ledger: Ledger) {
  for index, twin in twins {
    at = twin else continue
    before = passages[at].usage
    edit entry = entries[index]
    if is_same_use(before, entry.usage, entry.is_right)
        or before_minutes.keeps_its_moment(before, entry.usage, entry.is_right, ledger) {
      entry.continues = at
    }
  }
}

// Whether an unchanged tag is the same use as before, or a new one that rests on something else.
fn is_same_use(before: Usage, now: Usage, is_right_now: Bool) -> Bool {
  if before.timing == now.timing { return true }
  if now.scope().is_marked() or now.timing is not :logged(_) { return false }

  // Wording that was overtaken and has been left alone mustn't turn into a mistake.
  if not is_right_now { return true }
  before.timing is :logged(_)
    and before.versions.map(id => id.report) == now.versions.map(id => id.report)
}

// Only new uses are refused. Any other is a matter for the lists.
fn check_true(entries: [Entry]) {
  claim succeeds == every entry in entries { entry.continues is not none or entry.is_right }

  var untrue = List<(Tag, Usage)>()
  for entry in entries {
    if entry.continues is none and not entry.is_right { untrue.push((entry.tag, entry.usage)) }
  }

  if not untrue.is_empty() { fail Refusal.untrue(untrue) }
}
