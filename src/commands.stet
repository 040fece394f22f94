// What each command does to the story, and what it says about that.
import zone { Zone }
import ./article { Unavailable }
import ./edition { Filing, is_in }
import ./house { Rules }
import ./ledger { Amount, Name, Stamp, StatedTime, Version, VersionId }
import ./markup { Markup }
import ./options { Correcting, Drafting, Margins, Publishing, Resolving, Sourcing }
import ./passage { Decision }
import ./story { Item, Story }
import ./times
import ./usage { Need }
import ./views

// Who is making a change, when, and in which time zone.
pub data Session { stamp: Stamp, zone: Zone }

fn Session.time(self, typed: Text?) -> Moment? { times.parse(try typed, @zone, @stamp.at) }

fn Session.stated(self, typed: Text?) -> StatedTime? { times.stated(try typed, try @time(typed)) }

fn Session.version(self, amount: Amount, sourcing: Sourcing) -> Version {
  as_of = @time(sourcing.as_of) else @stamp.at
  Version { amount, as_of, source: sourcing.source, logged: @stamp }
}

pub fn Session.add(
  self,
  edit story: Story,
  name: Name,
  amount: Amount,
  sourcing: Sourcing,
) -> Text {
  story.add_figure(name, @version(amount, sourcing))
  views.logged(story, name, VersionId { report: 0, corrections: 0 }, @zone)
}

pub fn Session.update(
  self,
  edit story: Story,
  name: Str,
  amount: Amount,
  sourcing: Sourcing,
) -> Text {
  id = story.update_figure(name, @version(amount, sourcing))
  views.updated(story, name, id, @zone)
}

pub fn Session.correct(
  self,
  edit story: Story,
  name: Str,
  amount: Amount,
  correcting: Correcting,
) -> Text {
  reports = story.ledger.figures.get(name) else fail ledger.Refusal.no_figure(name)
  at = if correcting.version is some(number) {
    number - 1
  } else {
    ledger.in_force(reports, :latest) else panic("a figure has a report")
  }

  report = reports.get(at) else fail ledger.Refusal.no_report(name, at)
  as_of = @time(correcting.as_of) else report.current().as_of
  version = Version { amount, as_of, source: correcting.source, logged: @stamp }
  id = story.correct_figure(name, at, version)
  views.logged(story, name, id, @zone)
}

// A command that the story turned down, and the reason in words.
pub data Refused { message: Text }

pub Refused is Shown {
  fn text(self) -> Text { @message }
}

pub fn Session.draft(
  self,
  edit story: Story,
  article: Str,
  markup: Markup,
  drafting: Drafting,
) -> Text {
  claim if succeeds {
    story.passages.count(passage => is_in(passage, article)) == markup.tags.size
  }

  @file(edit story, Filing {
    article,
    tags: markup.tags,
    marks: markup.marks,
    status: :draft,
    stated: @stated(drafting.as_of),
    allows_untagged: drafting.untagged,
    stamp: @stamp,
    zone: @zone,
  })
}

pub fn Session.publish(
  self,
  edit story: Story,
  article: Str,
  markup: Markup,
  publishing: Publishing,
) -> Text {
  claim if succeeds {
    story.passages.count(passage => is_in(passage, article)) == markup.tags.size
  }

  filing = Filing {
    article,
    tags: markup.tags,
    marks: markup.marks,
    status: if publishing.live { :live } else { :fixed },
    stated: @stated(publishing.as_of),
    allows_untrue: publishing.anyway,
    allows_untagged: publishing.untagged,
    stamp: @stamp,
    zone: @zone,
  }

  @file(edit story, filing)
}

fn Session.file(self, edit story: Story, filing: Filing) -> Text {
  story.file(filing) catch edition.Refusal(e) { fail Refused { message: views.refusal(story, e) } }
  views.heading(story, filing.article, @zone)
}

pub fn Session.resolve(self, edit story: Story, items: [Item], resolving: Resolving) -> Text {
  // Only what the editor named comes off a list.
  claim story.passages.size >= (old story).passages.size and every at, was in (old story).passages {
    every need: Need {
      if was.is_listed(need) and not items.has(Item { need, passage: at }) {
        story.passages[at].is_listed(need)
      }
    }
  }

  decision = Decision { stamp: @stamp, note: resolving.note, keeps_wording: resolving.keep }
  var text = ""
  for item in Set.of(items) {
    story.resolve(item, decision) catch e {
      fail Refused {
        message: match e {
          :not_listed => "{item} isn't listed"
          :still_untrue => "{item} is still untrue: file the mended copy first, or add --keep"
        },
      }
    }

    text.add("{item} is resolved.\n")
  }

  text
}

pub fn Session.set_margins(self, edit story: Story, margins: Margins) -> Text {
  was = story.rules
  rules = Rules {
    about: margins.about else was.about,
    nearly: margins.nearly else was.nearly,
    just: margins.just else was.just,
    rounded: margins.rounded else was.rounded,
    beyond: if margins.any_beyond { none } else { margins.beyond else was.beyond },
  }

  story.set_rules(rules, @stamp.at)
  views.rules(rules)
}

pub fn close(edit story: Story, article: Str) -> Text {
  story.close(article)
  "{article} is closed.\n"
}

pub fn show(story: Story, article: Text?, local: Zone) -> Text {
  name = article else return views.articles(story, local)
  if not story.articles.has(name) { fail Unavailable.no_article(name) }
  views.article(story, name, local)
}
