// Works out how a new edition of an article relates to the one before it.
import zone { Zone }
import ./article { Article, Status }
import ./house { Rules }
import ./ledger { Ledger, Reference, Stamp, StatedTime, Timing, VersionId }
import ./marks { Mark, Scope }
import ./markup { Tag }
import ./mention { Mention, Spelling }
import ./older/before_minutes
import ./older/before_sentences
import ./pairing
import ./passage { Passage, has_only_moved, is_left_to_editors, is_reworded }
import ./passage { keeps_to_its_sentence, remembers }
import ./usage { Need, Usage }

// Copy that's being handed in.
pub data Filing {
  article: Text,
  tags: List<Tag>,
  marks: List<Mark>,
  status: Status,
  stated: StatedTime? = none,
  allows_untrue: Bool = false,
  allows_untagged: Bool = false,
  stamp: Stamp,
  zone: Zone,
}

// Why copy can't be filed.
pub type Refusal =
  | published(Text)
  | untagged(Text)
  | in_future
  | mark_in_future(line: Size)
  | no_version(line: Size, reference: Reference, scope: Scope)
  | untrue(List<(Tag, Usage)>)

// The point that copy under these marks spoke of, if they were in the last published edition.
pub spec fn published_timing(earlier: Article?, scope: Scope) -> Timing? {
  if earlier is some(last) and last.status is not :draft { last.timing_in(scope) } else { none }
}

// Returns the article as it stands once this is filed.
pub fn Filing.applied_to(self, earlier: Article?, ledger: Ledger) -> Article {
  claim if succeeds {
    (result.status is :draft) == (@status is :draft)
      and (result.status is :live) == (@status is :live or earlier?.status == :live)
  }

  // It speaks of the time that it states. With none, a mended article keeps its own.
  claim if succeeds {
    if @stated is some(time) {
      result.timing == time
    } else if @status is :draft {
      result.timing is :latest
    } else if earlier is some(mended) and mended.status is :fixed and @status is :fixed {
      result.timing == mended.timing
    } else {
      result.timing == :logged(ledger.report_count)
    }
  }

  // A post speaks of what had been logged when it was first published, whatever is around it.
  claim every label: Text {
    if succeeds and @marks.has(:post(label)) {
      if @status is :draft {
        result.timing_in(Scope { post: label }) == :latest
      } else if published_timing(earlier, Scope { post: label }) is some(kept) {
        result.timing_in(Scope { post: label }) == kept
      } else {
        result.timing_in(Scope { post: label }) == :logged(ledger.report_count)
      }
    }
  }

  // Marks keep the point that they were published with, and a new stretch's time has come.
  claim every scope: Scope {
    if succeeds and scope.is_marked() and result.timing_in(scope) is some(timing) {
      if published_timing(earlier, scope) is some(kept) {
        timing == kept
      } else if scope.stretch is not none {
        timing.start() is some(moment) and moment <= @stamp.at
      }
    }
  }

  // It remembers no post that it hasn't published, so a label that comes back is a new post.
  claim if succeeds {
    every label, _ in result.posts { @status is not :draft and @marks.has(:post(label)) }
  }

  if @stated?.start() is some(time) and time > @stamp.at { fail Refusal.in_future }
  was = earlier?.status else :draft
  if @status is :draft and was is not :draft { fail Refusal.published(@article) }

  // A page stays live until it's closed, so that a forgotten option can't stop its updates.
  status = if was is :live { was } else { @status }
  timing: Timing = if @stated is some(time) {
    time
  } else if earlier is some(article) and was is :fixed and status is :fixed {
    article.timing  // Mending an article doesn't change the time that it speaks of.
  } else if status is :draft {
    :latest
  } else {
    :logged(ledger.report_count)
  }

  published = if was is :draft { none } else { earlier }
  Article { status, timing, posts: @posts(published, ledger), stretches: @stretches(published) }
}

// A post keeps the point that it had in the last published edition. A draft's have none yet.
fn Filing.posts(self, published: Article?, ledger: Ledger) -> Map<Text, Size> {
  claim every label: Text {
    result.get(label)
      == if @status is not :draft and @marks.has(:post(label)) {
        some(published?.posts.get(label) else ledger.report_count)
      } else {
        none
      }
  }

  var posts = Map<Text, Size>()
  if @status is :draft { return posts }
  for mark in @marks {
    :post(label) = mark else continue
    posts[label] = published?.posts.get(label) else ledger.report_count
  }

  posts
}

// A mark that was in the last published edition isn't read again, as the time zone may differ.
fn Filing.stretches(self, published: Article?) -> Map<Text, Moment> {
  claim if succeeds {
    every time, moment in result {
      if published?.stretches.get(time) is some(kept) {
        moment == kept
      } else {
        moment <= @stamp.at
      }
    }
  }

  var stretches = Map<Text, Moment>()
  for mark in @marks {
    :as_of(time, line) = mark else continue
    stretches[time] = published?.stretches.get(time) else @new_moment(time, line)
  }

  stretches
}

fn Filing.new_moment(self, time: Str, line: Size) -> Moment {
  claim if succeeds { result <= @stamp.at }

  moment = markup.moment_of(time, line, @zone)
  if moment > @stamp.at { fail Refusal.mark_in_future(line) }
  moment
}

// Copy that has lost all its tags is likelier to come from a failed pipe, or from `plain`.
pub fn Filing.check_tagged(self, passages: [Passage]) {
  if @allows_untagged or not @tags.is_empty() { return }
  if passages.any(passage => passage.is_in_copy_of(@article)) { fail Refusal.untagged(@article) }
}

// One tag of the new edition, and the position of the passage that it continues, if any.
pub data Entry { tag: Tag, usage: Usage, continues: Size? }

// The use has the tag's own words, the versions that hold at its marks' point and today's rules.
pub spec fn records(
  usage: Usage,
  tag: Tag,
  article: Article,
  ledger: Ledger,
  rules: Rules,
) -> Bool {
  identical(usage.wording, tag.wording)
    and identical(usage.formula, tag.formula)
    and usage.scope() == tag.scope
    and article.timing_in(tag.scope) == usage.timing
    and usage.rules == rules
    and usage.versions.size == tag.formula.references.size
    and every at, reference in tag.formula.references {
      ledger.version_of(reference, usage.timing) == usage.versions[at]
    }
}

// No two tags continue the same passage.
pub spec fn continue_apart(entries: [Entry]) -> Bool {
  every later, entry in entries {
    every earlier in 0..later {
      entry.continues is none or entries[earlier].continues != entry.continues
    }
  }
}

pub fn Filing.entries(
  self,
  article: Article,
  passages: [Passage],
  ledger: Ledger,
  rules: Rules,
) -> List<Entry> {
  claim if succeeds {
    result.size == @tags.size and every index, entry in result {
      identical(entry.tag, @tags[index]) and records(entry.usage, entry.tag, article, ledger, rules)
    }
  }

  claim if succeeds {
    every entry in result {
      if entry.continues is some(at) {
        at < passages.size
          and @follows(passages[at], article.status)
          and spelling_of(passages[at]) == spelling_of_tag(entry.tag)
          and article.can_keep(passages[at].usage)
      }
    }
  }

  claim if succeeds { continue_apart(result) }

  // Unless its time has changed, the only new uses that can be wrong are those that were added.
  claim if succeeds and @keeps_time(article, passages) {
    every entry in result {
      if entry.continues is none and not entry.usage.was_right(ledger) {
        @adds(spelling_of_tag(entry.tag), article.status, passages)
      }
    }
  }

  claim if succeeds and article.status is not :draft and not @allows_untrue {
    every entry in result { entry.continues is not none or entry.usage.was_right(ledger) }
  }

  // Copy isn't refused as untrue if every tag is true of the point that it speaks of.
  claim if fails :untrue(found) {
    not found.is_empty() and every (tag, usage) in found {
      @tags.has(tag)
        and records(usage, tag, article, ledger, rules)
        and not usage.is_true_at(ledger, usage.timing, rules)
    }
  }

  claim never fails :untagged(_)
  claim if fails :untrue(_) and @keeps_time(article, passages) {
    any tag in @tags { @adds(spelling_of_tag(tag), article.status, passages) }
  }

  twins = @twins(article.status, passages)
  var entries = List<Entry>(), untrue = List<(Tag, Usage)>()
  for index, tag in @tags {
    invariant entries.size == index
    invariant every i, entry in entries {
      identical(entry.tag, @tags[i]) and records(entry.usage, entry.tag, article, ledger, rules)
    }

    invariant every i, entry in entries { entry.continues is none or entry.continues == twins[i] }
    invariant if @keeps_time(article, passages) {
      every entry in entries {
        if entry.continues is none and not entry.usage.was_right(ledger) {
          @adds(spelling_of_tag(entry.tag), article.status, passages)
        }
      }
    }

    invariant if untrue.is_empty() {
      every entry in entries { entry.continues is not none or entry.usage.was_right(ledger) }
    } else if @keeps_time(article, passages) {
      any added in @tags { @adds(spelling_of_tag(added), article.status, passages) }
    }

    invariant every entry in entries {
      if entry.continues is some(at) { at < passages.size and article.can_keep(passages[at].usage) }
    }

    timing =
      article.timing_in(tag.scope) else panic("the edition has the marks that a tag is under")
    usage = Usage {
      wording: tag.wording,
      formula: tag.formula,
      timing,
      versions: versions_for(tag, timing, ledger),
      rules,
      filed: @stamp,
      post: tag.scope.post,
      stretch: tag.scope.stretch,
      is_exact: timing is :stated(_),
    }

    is_true = usage.was_right(ledger)
    var continues: Size? = none
    if twins[index] is some(at)
        and (is_same_use(passages[at].usage, usage, is_true)
          or before_minutes.keeps_its_moment(passages[at].usage, usage, is_true, ledger)) {
      continues = at
    }

    if continues is none and not is_true { untrue.push((tag, usage)) }
    entries.push(Entry { tag, usage, continues })
  }

  if not untrue.is_empty() and article.status is not :draft and not @allows_untrue {
    fail Refusal.untrue(untrue)
  }

  entries
}

// Whether the passage is in the article's last edition. A draft's aren't carried into print.
fn Filing.follows(self, passage: Passage, status: Status) -> Bool {
  passage.is_in_copy_of(@article) and passage.place.is_published == status.place.is_published
}

pub fn spelling_of_tag(tag: Tag) -> Spelling {
  Spelling { wording: tag.wording.written, formula: tag.formula.written, scope: tag.scope }
}

pub fn spelling_of(passage: Passage) -> Spelling {
  usage = passage.usage
  Spelling { wording: usage.wording.written, formula: usage.formula.written, scope: usage.scope() }
}

// The edition gives no new time to any of the passages that it follows.
pub spec fn Filing.keeps_time(self, article: Article, passages: [Passage]) -> Bool {
  every passage in passages {
    if @follows(passage, article.status) and article.timing_in(passage.usage.scope()) is not none {
      article.can_keep(passage.usage)
    }
  }
}

// It has more tags that are spelled this way, under these marks, than the last edition had.
pub spec fn Filing.adds(self, spelling: Spelling, status: Status, passages: [Passage]) -> Bool {
  count_spelled(@tags, spelling) > @count_standing(spelling, status, passages)
}

spec fn count_spelled(tags: [Tag], spelling: Spelling) -> Int {
  tags.count(tag => {
    tag.wording.written == spelling.wording
      and tag.formula.written == spelling.formula
      and tag.scope == spelling.scope
  })
}

spec fn Filing.count_standing(
  self,
  spelling: Spelling,
  status: Status,
  passages: [Passage],
) -> Int {
  passages.count(passage => {
    is_in(passage, @article)
      and (passage.place is :draft) == (status is :draft)
      and passage.usage.wording.written == spelling.wording
      and passage.usage.formula.written == spelling.formula
      and passage.usage.scope() == spelling.scope
  })
}

// Pairs each tag with a passage of the last edition that's spelled alike and under the same marks,
// if one is left for it.
fn Filing.twins(self, status: Status, passages: [Passage]) -> List<Size?> {
  claim result.size == @tags.size
  claim every index, twin in result {
    if twin is some(at) {
      at < passages.size
        and @follows(passages[at], status)
        and spelling_of(passages[at]) == spelling_of_tag(@tags[index])
    }
  }

  claim every later, twin in result {
    every earlier in 0..later { twin is none or result[earlier] != twin }
  }

  claim every index, twin in result {
    if twin is none { @adds(spelling_of_tag(@tags[index]), status, passages) }
  }

  var standing = List<Size>()
  for at, passage in passages {
    invariant standing.all_distinct(found => found)
    invariant every found in standing { found < at and @follows(passages[found], status) }
    invariant every spelling: Spelling {
      standing.count(found => spelling_of(passages[found]) == spelling)
        == @count_standing(spelling, status, passages[..at])
    }

    if @follows(passage, status) { standing.push(at) }
  }

  standing.sort_by(at => (passages[at].line, passages[at].setting?.position else 0))
  earlier = standing.map(at => mention_of(passages[at]))
  later = @tags.map(tag => {
    Mention { spelling: spelling_of_tag(tag), excerpt: tag.excerpt, setting: tag.setting }
  })

  prove every spelling: Spelling {
    pairing.count_spelled(later, spelling) == count_spelled(@tags, spelling)
  }

  prove every spelling: Spelling {
    pairing.count_spelled(earlier, spelling)
      == standing.count(found => spelling_of(passages[found]) == spelling)
  }

  prove every spelling: Spelling {
    pairing.count_spelled(earlier, spelling) == @count_standing(spelling, status, passages)
  }

  pairing.pair(earlier, later).map(twin => twin.map(found => standing[found]))
}

fn mention_of(passage: Passage) -> Mention {
  claim result.spelling == spelling_of(passage)

  Mention {
    spelling: spelling_of(passage),
    excerpt: passage.excerpt,
    setting: passage.setting
      else before_sentences.setting_in(passage.excerpt, passage.usage.wording.written),
    keeps: Need.all.count(need => passage.is_kept_off(need)),
    is_before_sentences: passage.setting is none,
  }
}

fn versions_for(tag: Tag, timing: Timing, ledger: Ledger) -> List<VersionId> {
  claim if succeeds {
    result.size == tag.formula.references.size and every at, reference in tag.formula.references {
      ledger.version_of(reference, timing) == result[at]
    }
  }

  tag.formula.references.map(reference => {
    ledger.version_of(reference, timing)
      else fail Refusal.no_version(tag.line, reference, tag.scope)
  })
}

// Whether an unchanged tag is the same use as before, or a new one that rests on something else.
fn is_same_use(before: Usage, now: Usage, is_true_now: Bool) -> Bool {
  if before.timing == now.timing { return true }
  if now.scope().is_marked() or now.timing is not :logged(_) { return false }

  // Wording that was overtaken and has been left alone mustn't turn into a mistake.
  if not is_true_now { return true }
  before.timing is :logged(_)
    and before.versions.map(id => id.report) == now.versions.map(id => id.report)
}

pub spec fn is_in(passage: Passage, article: Str) -> Bool {
  passage.article == article and passage.place is :draft | :live | :fixed
}

pub spec fn stands_for(passage: Passage, tag: Tag, article: Str, status: Status) -> Bool {
  passage.article == article
    and passage.place == status.place_in(tag.scope)
    and passage.usage.scope() == tag.scope
    and passage.usage.wording.written == tag.wording.written
    and passage.usage.formula.written == tag.formula.written
    and passage.line == tag.line
    and passage.excerpt == tag.excerpt
    and passage.setting == tag.setting
}

// The earlier passages keep their records, but for the keeps of a sentence that has changed, and
// only this article's have moved.
pub spec fn keeps_earlier(was: [Passage], now: [Passage], article: Str) -> Bool {
  now.size >= was.size and every at, passage in was {
    remembers(passage, now[at])
      and identical(now[at].flags, passage.flags)
      and is_left_to_editors(passage, now[at])
      and keeps_to_its_sentence(passage, now[at])
      and (identical(now[at].resolutions, passage.resolutions) or is_reworded(passage, now[at]))
      and (passage.article == article or now[at].place == passage.place)
  }
}

pub spec fn is_new_from(passage: Passage, entries: [Entry], article: Str, status: Status) -> Bool {
  passage.flags.is_empty() and passage.resolutions.is_empty() and any entry in entries {
    entry.continues is none
      and stands_for(passage, entry.tag, article, status)
      and identical(passage.usage, entry.usage)
  }
}

// Puts the entries in place of the article's last edition.
pub fn install(edit passages: List<Passage>, article: Str, status: Status, entries: [Entry]) {
  proved require continue_apart(entries)
  proved require every entry in entries {
    entry.usage.wording.written == entry.tag.wording.written
      and entry.usage.formula.written == entry.tag.formula.written
      and entry.usage.scope() == entry.tag.scope
      and if entry.continues is some(at) {
        at < passages.size
          and passages[at].article == article
          and passages[at].place.is_published == status.place.is_published
          and spelling_of(passages[at]) == spelling_of_tag(entry.tag)
      }
  }

  claim keeps_earlier(old passages, passages, article)
  claim every at in 0..(old passages).size {
    if is_in(passages[at], article) {
      passages[at].place == status.place_in(passages[at].usage.scope())
        and any entry in entries { entry.continues == at }
    }
  }

  claim passages.count(passage => is_in(passage, article)) == entries.size
  claim every entry in entries {
    any passage in passages { stands_for(passage, entry.tag, article, status) }
  }

  claim every at in (old passages).size..passages.size {
    is_new_from(passages[at], entries, article, status)
  }

  for edit passage in passages {
    if passage.article == article { passage.take_out() }
  }

  spec var homes = List<Int>()
  for index, entry in entries {
    invariant every later in index..entries.size {
      if entries[later].continues is some(at) {
        not is_in(passages[at], article) and has_only_moved((old passages)[at], passages[at])
      }
    }

    invariant homes.size == index and every done, home in homes {
      0 <= home < passages.size and stands_for(passages[home], entries[done].tag, article, status)
    }

    // Each entry puts just one passage in the copy.
    invariant passages.count(passage => is_in(passage, article)) == index

    spec homes = homes + [entry.continues else passages.size]
    place = status.place_in(entry.tag.scope)
    if entry.continues is some(at) {
      passages[at].carry_over(place, entry.tag)
    } else {
      passages.push(Passage.new(article, entry.usage, place, entry.tag))
    }
  }
}
