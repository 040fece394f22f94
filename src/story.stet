// All that's known about one running story.
part proofs/story

import json { Json }
import ./article { Article, Unavailable }
import ./edition { Filing, is_in, records, spelling_of, spelling_of_tag, stands_for }
import ./house { Rules }
import ./ledger { Ledger, Name, Timing, Version, VersionId, keeps_past, keeps_versions }
import ./marks { Scope }
import ./older/before_minutes
import ./passage { Decision, Passage, Unresolved, is_left_to_editors, remembers }
import ./passage { is_reworded, keeps_to_its_sentence, lapses_only_if_true }
import ./usage { Need, Usage }

pub type Story {
  pub readonly ledger: Ledger,
  pub readonly rules: Rules = Rules {},
  pub readonly articles: Map<Text, Article> = Map(),
  pub readonly passages: List<Passage> = [],  // These are only added to, so their numbers last.
}
  claim every method { keeps_versions(old @ledger, @ledger) }
  claim every method {
    if (old self).is_whole() { @is_whole() }
  }

  // Nothing is missed, and nothing is listed without cause.
  claim every method except [add_figure] {
    if succeeds and (old self).misses_nothing() { @misses_nothing() }
  }
  claim every method {
    every at, now in @passages {
      every need: Need {
        if now.is_listed(need)
            and not ((old @passages).get(at) is some(was) and was.is_listed(need)) {
          now.needs_editor(need, @ledger, @rules)
        }
      }
    }
  }

  // Whatever makes wording true again, no keep outlasts that. Nothing else ends one, but for a
  // change to its sentence.
  claim every method except [add_figure] {
    if succeeds and (old self).has_no_stale_keep() { @has_no_stale_keep() }
  }
  claim every method {
    every at, was in old @passages {
      @passages.get(at) is some(now)
        and (lapses_only_if_true(was, now, @ledger, @rules) or is_reworded(was, now))
    }
  }

  // A keep covers only the sentence that it was given for, which only a new edition can change.
  claim every method {
    every at, was in old @passages {
      @passages.get(at) is some(now) and keeps_to_its_sentence(was, now)
    }
  }
  claim every method except [file] {
    every at, was in old @passages { @passages.get(at) is some(now) and not is_reworded(was, now) }
  }

  // No change can hide a passage by moving it, or by altering what it's judged against.
  claim every method except [file, close] {
    every at, was in old @passages { @passages.get(at)?.place == was.place }
  }
  claim every method except [add_figure, update_figure, correct_figure] {
    identical(@ledger, old @ledger)
  }
  claim every method except [file, close] { identical(@articles, old @articles) }
  claim every method except [set_rules] { @rules == old @rules }

  // Only a change to a figure can put wording that was right down for a correction.
  claim every method except [update_figure, correct_figure] {
    every at, was in old @passages {
      if @passages.get(at) is some(now)
          and now.is_listed(:correction)
          and not was.is_listed(:correction) {
        not was.usage.was_right(old @ledger)
      }
    }
  }

  // No use of a figure is forgotten, and only an editor takes a passage off a list.
  claim every method {
    @passages.size >= (old @passages).size
      and every at, was in old @passages { remembers(was, @passages[at]) }
  }
  claim every method except [resolve] {
    @passages.size >= (old @passages).size
      and every at, was in old @passages { is_left_to_editors(was, @passages[at]) }
  }
  claim every method {
    every at in (old @passages).size..@passages.size { @passages[at].resolutions.is_empty() }
  }

// Its parts agree. A saved story is checked for this as it's read.
pub spec fn Story.is_whole(self) -> Bool {
  @ledger.is_whole()
    and every _, article in @articles {
      (article.status is :draft or @ledger.has_reached(article.timing))
        and every _, count in article.posts { count <= @ledger.report_count }
    }
    and every passage in @passages {
      versions_exist(@ledger, passage.usage)
        and passage.usage.suits_marks()
        and (not passage.place.is_published or @ledger.has_reached(passage.usage.timing))
        and @articles.get(passage.article) is some(article)
        and article.fits(passage)
    }
}

pub spec fn versions_exist(ledger: Ledger, usage: Usage) -> Bool {
  usage.versions.size == usage.formula.references.size
    and every at, reference in usage.formula.references {
      ledger.version(reference.name, usage.versions[at]) is not none
    }
}

// It has every version and every use that the earlier story had.
pub spec fn Story.carries_on(self, earlier: Story) -> Bool {
  keeps_versions(earlier.ledger, @ledger)
    and @passages.size >= earlier.passages.size
    and every at, was in earlier.passages { remembers(was, @passages[at]) }
}

// Every passage that needs an editor is listed.
spec fn Story.misses_nothing(self) -> Bool {
  every passage in @passages {
    every need: Need {
      if passage.needs_editor(need, @ledger, @rules) returns true { passage.is_listed(need) }
    }
  }
}

pub spec fn Story.has_no_stale_keep(self) -> Bool {
  every passage in @passages { passage.has_no_stale_keep(@ledger, @rules) }
}

// Readers are never left with an untrue live page, unless it's listed or an editor has chosen to
// leave it live at that very value.
claim every story: Story {
  every passage in story.passages {
    if story.misses_nothing()
        and passage.needs_editor(:update, story.ledger, story.rules) returns _
        and passage.needs_editor(:correction, story.ledger, story.rules) returns _
        and passage.place is :live
        and not passage.usage.is_true_at(story.ledger, :latest, story.rules) {
      passage.is_listed(:update)
        or passage.is_listed(:correction)
        or passage.is_settled(:update, story.ledger)
    }
  }
}

pub Story is Json { is_saved = true }

pub fn Story.new() -> Story {
  claim result.is_whole()

  Story { ledger: Ledger.new() }
}

pub fn Story.add_figure(edit self, name: Name, version: Version) {
  claim if succeeds {
    @ledger.version(name, VersionId { report: 0, corrections: 0 }) == version
  }

  // No passage names the new figure, so there's nothing to review.
  claim identical(@passages, old @passages)
  claim every passage in @passages {
    every need: Need {
      if succeeds
          and (old self).is_whole()
          and passage.needs_editor(need, old @ledger, @rules) returns was
          and passage.needs_editor(need, @ledger, @rules) returns now {
        now == was
      }
    }
  } by {
    if succeeds and (old self).is_whole() {
      ignores_other_figures(passage, need, old @ledger, @ledger, @rules)
    }
  }

  @ledger.add(name, version)
  prove if (old self).is_whole() {
    every passage in @passages {
      every reference in passage.usage.formula.references { reference.name != name }
    }
  }
}

// The copy states a time, and this moment is no later, or is within the same minute.
spec fn is_by_stated_time(moment: Moment, timing: Timing) -> Bool {
  (timing is :stated(time) and moment <= time) or (timing is :minute(start) and moment - start < 1m)
}

pub fn Story.update_figure(edit self, name: Str, version: Version) -> VersionId {
  claim if succeeds { @misses_nothing() and @has_no_stale_keep() }
  claim if succeeds {
    @ledger.version(name, result) == version and result.corrections == 0
  }

  // An article that was right at its stated time never gets a correction because events moved on.
  claim every at, was in old @passages {
    if was.usage.was_right(old @ledger)
        and (old @ledger).precedes(was.usage.timing, version.as_of) {
      @passages[at].is_listed(:correction) == was.is_listed(:correction)
    }
  }

  // Nor does one that was right as it went out, if they move on before its minute is over.
  claim every at, was in old @passages {
    if was.usage.was_right_mid_minute(old @ledger) and was.usage.filed.at < version.as_of {
      @passages[at].is_listed(:correction) == was.is_listed(:correction)
    }
  }

  // The only way is a report that comes late, and shows what was so at the time that it states.
  claim every at, was in old @passages {
    if (old self).is_whole()
        and was.usage.was_right(old @ledger)
        and not was.is_listed(:correction)
        and @passages[at].is_listed(:correction) {
      is_by_stated_time(version.as_of, was.usage.timing)
    }
  }

  // It puts a published post that was right on no list at all, except for a stretch that it covers.
  claim every at, was in old @passages {
    every need: Need {
      if (old self).is_whole()
          and was.usage.scope().is_marked()
          and was.place.is_published
          and was.usage.was_right(old @ledger)
          and not was.is_listed(need)
          and @passages[at].is_listed(need) {
        need is :correction
          and was.usage.stretch is not none
          and is_by_stated_time(version.as_of, was.usage.timing)
      }
    }
  }

  id = @ledger.update(name, version)

  // What was right still has the same values, so the review finds nothing to correct in it.
  prove every was in @passages {
    if was.usage.was_right_mid_minute(old @ledger) and was.usage.filed.at < version.as_of {
      if was.usage.was_right(@ledger) returns is_right { is_right }
    }
  } by {
    stays_right(was.usage, old @ledger, @ledger, version.as_of)
  }

  prove every was in @passages {
    if was.usage.was_right(old @ledger)
        and (old @ledger).precedes(was.usage.timing, version.as_of) {
      if was.usage.was_right(@ledger) returns is_right { is_right }
    }
  } by {
    stays_right(was.usage, old @ledger, @ledger, version.as_of)
  }

  @review(version.logged.at)
  id
}

pub fn Story.correct_figure(edit self, name: Str, report: Size, version: Version) -> VersionId {
  claim if succeeds { @misses_nothing() and @has_no_stale_keep() }
  claim if succeeds {
    @ledger.version(name, result) == version and result.report == report and result.corrections > 0
  }

  id = @ledger.correct(name, report, version)
  @review(version.logged.at)
  id
}

pub fn Story.set_rules(edit self, rules: Rules, now: Moment) {
  claim @rules == rules and @misses_nothing() and @has_no_stale_keep()

  @rules = rules
  @review(now)
}

// Takes in a draft or published copy, in place of the article's last edition.
pub fn Story.file(edit self, filing: Filing) {
  claim if succeeds { @misses_nothing() and @has_no_stale_keep() }
  claim if fails { identical(self, old self) }

  // Each tag becomes a passage of its own, and the article's copy has no others.
  claim if succeeds {
    @articles.get(filing.article) is some(article) and every tag in filing.tags {
      any passage in @passages { stands_for(passage, tag, filing.article, article.status) }
    }
  }

  claim if succeeds {
    @passages.count(passage => is_in(passage, filing.article)) == filing.tags.size
  }

  // No article loses its last tag, unless that was allowed with --untagged.
  claim every was in old @passages {
    if was.place.is_in_copy and not filing.allows_untagged {
      any passage in @passages { is_in(passage, was.article) }
    }
  }

  claim if fails :untagged(_) {
    filing.tags.is_empty()
      and not filing.allows_untagged
      and any was in old @passages { is_in(was, filing.article) }
  }

  // A new passage records what its tag says, and the versions that it used.
  claim if succeeds {
    @articles.get(filing.article) is some(article)
      and every at in (old @passages).size..@passages.size {
        any tag in filing.tags {
          stands_for(@passages[at], tag, filing.article, article.status)
            and records(@passages[at].usage, tag, article, @ledger, @rules)
        }
      }
  }

  claim if succeeds {
    @articles.get(filing.article) == filing.applied_to((old @articles).get(filing.article), @ledger)
  }

  // Wording that was overtaken and left alone never turns into a mistake. Unless the edition states
  // a new time, only a tag that it adds can need a correction, or have it refused as untrue.
  claim every at in (old @passages).size..@passages.size {
    if (old self).is_whole()
        and (old self).is_same_time(filing)
        and @passages[at].is_listed(:correction) {
      filing.adds(spelling_of(@passages[at]), filing.status, old @passages)
    }
  }

  claim if (old self).is_whole() and (old self).is_same_time(filing) and fails :untrue(_) {
    any tag in filing.tags {
      filing.adds(spelling_of_tag(tag), filing.status, old @passages)
    }
  }

  // Nor does anything that it files need a correction, unless that was allowed with --anyway.
  claim every at in (old @passages).size..@passages.size {
    if @passages[at].is_listed(:correction) { filing.allows_untrue }
  }

  // Whatever is done to the other posts, a published post's tags, old and new, are judged against
  // the same point as before. So are a stretch's, except that a new tag gets the whole minute where
  // one from before minutes counted has its start.
  claim every was in old @passages {
    every now in @passages {
      if (old self).is_whole()
          and was.place.is_published
          and was.usage.scope().is_marked()
          and is_in(was, now.article)
          and now.place.is_in_copy
          and now.usage.scope() == was.usage.scope() {
        now.usage.timing == was.usage.timing
          or before_minutes.is_at_start_of(was.usage, now.usage.timing)
          or before_minutes.is_at_start_of(now.usage, was.usage.timing)
      }
    }
  }

  // Other articles stay where they were.
  claim every name: Text {
    name == filing.article or identical(@articles.get(name), (old @articles).get(name))
  }

  claim every at, was in old @passages {
    if was.article != filing.article { @passages[at].place == was.place }
  }

  article = filing.applied_to(@articles.get(filing.article), @ledger)
  prove every was in @passages {
    if @is_whole()
        and is_in(was, filing.article)
        and was.place.is_published
        and was.usage.scope().is_marked()
        and article.timing_in(was.usage.scope()) is some(timing) {
      timing == was.usage.timing or before_minutes.is_at_start_of(was.usage, timing)
    }
  }

  prove if @is_whole() and @is_same_time(filing) { filing.keeps_time(article, @passages) }
  prove if @is_whole() {
    every _, count in article.posts { count <= @ledger.report_count }
  }

  filing.check_tagged(@passages)
  entries = filing.entries(article, @passages, @ledger, @rules)
  edition.install(edit @passages, filing.article, article.status, entries)
  prove every passage in @passages {
    if passage.article == filing.article { article.fits(passage) }
  }

  @articles[filing.article] = article
  prove if (old self).is_whole() { @is_whole() }
  @review(filing.stamp.at)
}

// It's an edition for readers that states no time, or the one that the last edition stated.
spec fn Story.is_same_time(self, filing: Filing) -> Bool {
  filing.status is not :draft
    and if filing.stated is some(time) {
      @articles.get(filing.article) is some(article) and article.timing == time
    }
}

// Stops following events for a live page, or for a draft that won't run.
pub fn Story.close(edit self, name: Str) {
  claim if (old self).misses_nothing() { @misses_nothing() }

  // Other articles go on following events, and a live page's wording is still in the copy.
  claim every at, was in old @passages {
    if fails or was.article != name {
      @passages[at].place == was.place
    } else {
      @passages[at].place is not :live | :draft
        and (@passages[at].place is :fixed) == (was.place is :live | :fixed)
    }
  }

  // Every post and stretch keeps its time.
  claim every other: Text, scope: Scope {
    @articles.get(other)?.timing_in(scope) == (old @articles).get(other)?.timing_in(scope)
  }

  edit article = @articles.get(name) else fail Unavailable.no_article(name)
  if article.status is :fixed { fail Unavailable.not_open(name) }
  if article.status is :live { article.status = :fixed }
  for edit passage in @passages {
    if passage.article == name { passage.close() }
  }
}

// A story from before keeps lapsed may have some whose wording is true again, and this ends them.
// In any other story, `review` has ended them already. See older/before_lapses.stet.
pub fn Story.lapse_older_keeps(edit self) {
  claim @has_no_stale_keep()

  for edit passage in @passages { passage.lapse_keeps(@ledger, @rules) }
}

// Every change that could make wording true or untrue ends with this.
fn Story.review(edit self, now: Moment) {
  claim @misses_nothing() and @has_no_stale_keep()

  claim identical(self, Story { ..old self, passages: @passages })
  claim @passages.size == (old @passages).size and every at, was in old @passages {
    @passages[at].place == was.place
      and @passages[at].line == was.line
      and @passages[at].excerpt == was.excerpt
      and @passages[at].setting == was.setting
  }

  // Only published wording that was wrong at its stated time is put down for a correction.
  claim every at, was in old @passages {
    if @passages[at].is_listed(:correction) and not was.is_listed(:correction) {
      was.place.is_published
        and was.usage.was_right(@ledger) returns _
        and not was.usage.was_right(@ledger)
    }
  }

  for edit passage in @passages { passage.review(@ledger, @rules, now) }
}

// An entry on a list. It's written C7 for the correction that the seventh passage needs.
pub data Item { need: Need, passage: Size }

pub Item is Shown, FromText {
  misfit = "must be an id from the report, such as C7"

  fn text(self) -> Text { "{@need.letter}{@passage + 1}" }

  fn read(text: Str) -> Item? {
    upper = text.upper_ascii()
    need = try Need.all.first_where(each_need => upper.starts_with(each_need.letter))
    number = try Size.of(try upper[1..].parse_digits(10))
    Item { need, passage: try Size.of(number - 1) }
  }
}

pub fn Story.listed(self) -> List<Item> {
  claim every item in result {
    @passages.get(item.passage) is some(passage) and passage.is_listed(item.need)
  }

  claim every at, passage in @passages {
    every flag in passage.flags { result.has(Item { need: flag.need, passage: at }) }
  }

  var items = List<Item>()
  for at, passage in @passages {
    for flag in passage.flags { items.push(Item { need: flag.need, passage: at }) }
  }

  items
}

pub fn Story.resolve(edit self, item: Item, decision: Decision) {
  claim if (old self).misses_nothing() { @misses_nothing() }

  // It takes nothing else off a list.
  claim every at, was in old @passages {
    every need: Need {
      if was.is_listed(need) and (at != item.passage or need != item.need) {
        @passages[at].is_listed(need)
      }
    }
  }

  // The decision counts for no other passage.
  claim every at, was in old @passages {
    if at != item.passage { identical(@passages[at], was) }
  }

  claim if succeeds {
    item.passage < @passages.size and not @passages[item.passage].is_listed(item.need)
  }

  claim if (old @passages).get(item.passage) is some(was)
      and was.is_listed(item.need)
      and decision.keeps_wording {
    succeeds
  }

  if item.passage >= @passages.size { fail Unresolved.not_listed }
  @passages[item.passage].resolve(item.need, decision, @ledger, @rules)
}
