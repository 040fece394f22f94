// Works out how a new edition of an article relates to the one before it.
import json { Json }
import ./house { Rules }
import ./ledger { Ledger, Reference, Stamp, Timing, VersionId }
import ./markup { Tag }
import ./passage { Passage }
import ./usage { Place, Usage }

pub table Status | place: Place {
  draft          | :draft
  live           | :live
  fixed          | :fixed
}

pub data Article { status: Status, timing: Timing }

pub Article is Json

// Copy that's being handed in.
pub data Filing {
  article: Text,
  tags: List<Tag>,
  status: Status,
  stated: Moment? = none,
  allows_untrue: Bool = false,
  stamp: Stamp,
}

pub type Refusal =
  | no_article(Text)
  | published(Text)
  | not_open(Text)
  | in_future
  | no_version(line: Size, reference: Reference)
  | untrue(List<(Tag, Usage)>)

// Returns the article as it stands once this is filed.
pub fn Filing.applied_to(self, earlier: Article?, ledger: Ledger) -> Article {
  if @stated is some(time) and time > @stamp.at { fail Refusal.in_future }
  was = earlier?.status else :draft
  if @status is :draft and was is not :draft { fail Refusal.published(@article) }

  // A page stays live until it's closed, so that a forgotten option can't stop its updates.
  status = if was is :live { was } else { @status }
  timing: Timing = if @stated is some(time) {
    :stated(time)
  } else if earlier is some(article) and was is :fixed and status is :fixed {
    article.timing  // Mending an article doesn't change the time that it speaks of.
  } else if status is :draft {
    :latest
  } else {
    :logged(ledger.report_count)
  }

  Article { status, timing }
}

// One tag of the new edition, and the position of the passage that it continues, if any.
pub data Entry { tag: Tag, usage: Usage, continues: Size? }

pub fn Filing.entries(
  self,
  article: Article,
  passages: [Passage],
  ledger: Ledger,
  rules: Rules,
) -> List<Entry> {
  claim if succeeds {
    every entry in result {
      if entry.continues is some(at) {
        at < passages.size and @follows(passages[at], article.status)
      }
    }
  }

  twins = @twins(article.status, passages)
  var entries = List<Entry>(), untrue = List<(Tag, Usage)>()
  for index, tag in @tags {
    usage = Usage {
      wording: tag.wording,
      formula: tag.formula,
      timing: article.timing,
      versions: versions_for(tag, article.timing, ledger),
      rules,
      filed: @stamp,
    }

    is_true = usage.was_right(ledger)
    var continues: Size? = none
    if twins[index] is some(at) and is_same_use(passages[at].usage, usage, is_true) {
      continues = at
    }

    if continues is none and not is_true { untrue.push((tag, usage)) }
    entries.push(Entry { tag, usage, continues })
  }

  if not untrue.is_empty() and article.status is not :draft and not @allows_untrue {
    fail Refusal.untrue(untrue)
  }

  entries
}

// Whether the passage is in the article's last edition. A draft's aren't carried into print.
pub fn Filing.follows(self, passage: Passage, status: Status) -> Bool {
  passage.article == @article
    and passage.place.is_in_copy
    and passage.place.is_published == status.place.is_published
}

// A tag's wording and formula, as they're written.
pub data Spelling { wording: Text, formula: Text }

pub fn spelling_of_tag(tag: Tag) -> Spelling {
  Spelling { wording: tag.wording.written, formula: tag.formula.written }
}

pub fn spelling_of(passage: Passage) -> Spelling {
  Spelling { wording: passage.usage.wording.written, formula: passage.usage.formula.written }
}

// Pairs each tag with the first passage of the last edition that's spelled alike and still free.
fn Filing.twins(self, status: Status, passages: [Passage]) -> List<Size?> {
  claim result.size == @tags.size
  claim every index, twin in result {
    if twin is some(at) {
      at < passages.size
        and @follows(passages[at], status)
        and spelling_of(passages[at]) == spelling_of_tag(@tags[index])
    }
  }

  var standing = Map<Spelling, Deque<Size>>()
  for at, passage in passages {
    invariant every spelling, queue in standing {
      every found in queue.items() {
        found < at
          and @follows(passages[found], status)
          and spelling_of(passages[found]) == spelling
      }
    }

    if @follows(passage, status) {
      standing.get_or_insert(spelling_of(passage), Deque()).push_back(at)
    }
  }

  var twins = List<Size?>()
  for index, tag in @tags {
    invariant every spelling, queue in standing {
      every found in queue.items() {
        found < passages.size
          and @follows(passages[found], status)
          and spelling_of(passages[found]) == spelling
      }
    }

    twins.push(
      if edit standing.get(spelling_of_tag(tag)) is some(queue) { queue.pop_front() } else { none }
    )
  }

  twins
}

fn versions_for(tag: Tag, timing: Timing, ledger: Ledger) -> List<VersionId> {
  tag.formula.references.map(reference => {
    ledger.version_of(reference, timing) else fail Refusal.no_version(tag.line, reference)
  })
}

// Whether an unchanged tag is the same use as before, or a new one that rests on something else.
fn is_same_use(before: Usage, now: Usage, is_true_now: Bool) -> Bool {
  if before.timing == now.timing { return true }
  if now.timing is not :logged(_) { return false }

  // Wording that was overtaken and has been left alone mustn't turn into a mistake.
  if not is_true_now { return true }
  before.timing is :logged(_)
    and before.versions.map(id => id.report) == now.versions.map(id => id.report)
}
