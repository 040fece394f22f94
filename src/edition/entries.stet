// Decides what each tag of a new edition becomes, and refuses copy that is untrue.
part of edition

// One tag of the new edition, and the position of the passage that it continues, if any.
pub data Entry { tag: Tag, usage: Usage, continues: Size? }

// The use has the tag's own words, the versions that hold at its marks' point and today's rules.
pub spec fn records(
  usage: Usage,
  tag: Tag,
  article: Article,
  ledger: Ledger,
  rules: Rules,
) -> Bool {
  identical(usage.wording, tag.wording)
    and identical(usage.formula, tag.formula)
    and usage.scope() == tag.scope
    and article.timing_in(tag.scope) == usage.timing
    and usage.rules == rules
    and usage.versions.size == tag.formula.references.size
    and every at, reference in tag.formula.references {
      ledger.version_of(reference, usage.timing) == usage.versions[at]
    }
}

// No two tags continue the same passage.
pub spec fn continue_apart(entries: [Entry]) -> Bool {
  every later, entry in entries {
    every earlier in 0..later {
      entry.continues is none or entries[earlier].continues != entry.continues
    }
  }
}

// The edition gives no new time to any of the passages that it follows.
pub spec fn Filing.keeps_time(self, article: Article, passages: [Passage]) -> Bool {
  every passage in passages {
    if @follows(passage, article.status) and article.timing_in(passage.usage.scope()) is not none {
      article.can_keep(passage.usage)
    }
  }
}

pub fn Filing.entries(
  self,
  article: Article,
  passages: [Passage],
  ledger: Ledger,
  rules: Rules,
) -> List<Entry> {
  claim if succeeds {
    result.size == @tags.size and every index, entry in result {
      identical(entry.tag, @tags[index]) and records(entry.usage, entry.tag, article, ledger, rules)
    }
  }

  claim if succeeds {
    every entry in result {
      if entry.continues is some(at) {
        at < passages.size
          and @follows(passages[at], article.status)
          and spelling_of(passages[at]) == spelling_of_tag(entry.tag)
          and article.can_keep(passages[at].usage)
      }
    }
  }

  claim if succeeds { continue_apart(result) }

  // Unless its time has changed, the only new uses that can be wrong are those that were added.
  claim if succeeds and @keeps_time(article, passages) {
    every entry in result {
      if entry.continues is none and not entry.usage.was_right(ledger) {
        @adds(spelling_of_tag(entry.tag), article.status, passages)
      }
    }
  }

  claim if succeeds and article.status is not :draft and not @allows_untrue {
    every entry in result { entry.continues is not none or entry.usage.was_right(ledger) }
  }

  // Copy isn't refused as untrue if every tag is true of the point that it speaks of.
  claim if fails :untrue(found) {
    not found.is_empty() and every (tag, usage) in found {
      @tags.has(tag)
        and records(usage, tag, article, ledger, rules)
        and not usage.is_true_at(ledger, usage.timing, rules)
    }
  }

  claim never fails :untagged(_)
  claim if fails :untrue(_) and @keeps_time(article, passages) {
    any tag in @tags { @adds(spelling_of_tag(tag), article.status, passages) }
  }

  twins = @twins(article.status, passages)
  var entries = List<Entry>(), untrue = List<(Tag, Usage)>()
  for index, tag in @tags {
    invariant entries.size == index
    invariant every i, entry in entries {
      identical(entry.tag, @tags[i]) and records(entry.usage, entry.tag, article, ledger, rules)
    }

    invariant every i, entry in entries { entry.continues is none or entry.continues == twins[i] }
    invariant if @keeps_time(article, passages) {
      every entry in entries {
        if entry.continues is none and not entry.usage.was_right(ledger) {
          @adds(spelling_of_tag(entry.tag), article.status, passages)
        }
      }
    }

    invariant if untrue.is_empty() {
      every entry in entries { entry.continues is not none or entry.usage.was_right(ledger) }
    } else if @keeps_time(article, passages) {
      any added in @tags { @adds(spelling_of_tag(added), article.status, passages) }
    }

    invariant every entry in entries {
      if entry.continues is some(at) { at < passages.size and article.can_keep(passages[at].usage) }
    }

    timing =
      article.timing_in(tag.scope) else panic("the edition has the marks that a tag is under")
    usage = Usage {
      wording: tag.wording,
      formula: tag.formula,
      timing,
      versions: versions_for(tag, timing, ledger),
      rules,
      filed: @stamp,
      post: tag.scope.post,
      stretch: tag.scope.stretch,
      is_exact: timing is :stated(_),
    }

    is_true = usage.was_right(ledger)
    var continues: Size? = none
    if twins[index] is some(at)
        and (is_same_use(passages[at].usage, usage, is_true)
          or before_minutes.keeps_its_moment(passages[at].usage, usage, is_true, ledger)) {
      continues = at
    }

    if continues is none and not is_true { untrue.push((tag, usage)) }
    entries.push(Entry { tag, usage, continues })
  }

  if not untrue.is_empty() and article.status is not :draft and not @allows_untrue {
    fail Refusal.untrue(untrue)
  }

  entries
}

fn versions_for(tag: Tag, timing: Timing, ledger: Ledger) -> List<VersionId> {
  claim if succeeds {
    result.size == tag.formula.references.size and every at, reference in tag.formula.references {
      ledger.version_of(reference, timing) == result[at]
    }
  }

  tag.formula.references.map(reference => {
    ledger.version_of(reference, timing)
      else fail Refusal.no_version(tag.line, reference, tag.scope)
  })
}

// Whether an unchanged tag is the same use as before, or a new one that rests on something else.
fn is_same_use(before: Usage, now: Usage, is_true_now: Bool) -> Bool {
  if before.timing == now.timing { return true }
  if now.scope().is_marked() or now.timing is not :logged(_) { return false }

  // Wording that was overtaken and has been left alone mustn't turn into a mistake.
  if not is_true_now { return true }
  before.timing is :logged(_)
    and before.versions.map(id => id.report) == now.versions.map(id => id.report)
}
