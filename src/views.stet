// What the commands print.
import unicode
import zone { Zone }
import ./article { Article }
import ./edition
import ./house { Margin, Rules }
import ./ledger { Reference, Timing, Version, VersionId }
import ./marks { Scope }
import ./passage { Passage }
import ./story { Item, Story }
import ./times
import ./usage { Usage }
import ./fraction

fn version(story: Story, name: Str, id: VersionId) -> read Version {
  story.ledger.version(name, id) else panic("the ledger never loses a version")
}

// A source, a note or a name may have been pasted, and its line breaks would split an entry.
fn on_one_line(text: Str) -> Text { text.replace("\r\n", " ").replace("\n", " ") }

pub fn logged(story: Story, name: Str, id: VersionId, local: Zone) -> Text {
  new = version(story, name, id)
  line = "{name} {id} is {new.amount} as of {times.format(new.as_of, local)}"
  if id.corrections == 0 { return "{line}.\n" }
  wrong = version(story, name, VersionId { ..id, corrections: id.corrections - 1 })
  "{line}, correcting {wrong.amount}.\n"
}

// An update that's dated before another report doesn't change what the figure is now.
pub fn updated(story: Story, name: Str, id: VersionId, local: Zone) -> Text {
  reply = logged(story, name, id, local)
  latest = latest_id(story, name)
  if latest == id { return reply }
  held = version(story, name, latest)
  as_of = times.format(held.as_of, local)
  reply + "The latest is still {latest}, which is {held.amount} as of {as_of}.\n"
}

fn latest_id(story: Story, name: Str) -> VersionId {
  story.ledger.version_of(Reference { name }, :latest) else panic("a figure has a report")
}

pub fn figures(story: Story, local: Zone) -> Text {
  var rows = List<List<Text>>()
  for name, _ in story.ledger.figures {
    id = latest_id(story, name)
    latest = version(story, name, id)
    as_of = times.format(latest.as_of, local)
    rows.push([name, "{id}", "{latest.amount}", "as of {as_of}", on_one_line(latest.source)])
  }

  unicode.format_table(rows, [])
}

pub fn history(story: Story, name: Str, local: Zone) -> Text {
  reports = story.ledger.figures.get(name) else fail ledger.Refusal.no_figure(name)
  users = users_by_version(story, name)
  var text = ""
  for at, report in reports {
    for corrections in 0..=report.corrections.size {
      id = VersionId { report: at, corrections }
      entry = version(story, name, id)
      kind = if corrections > 0 { "correction" } else if at > 0 { "update" } else { "first report" }
      mark = if corrections < report.corrections.size { ", since corrected" } else { "" }
      text.add("{id}: {entry.amount} as of {times.format(entry.as_of, local)} ({kind}{mark})\n")
      text.add("  from {on_one_line(entry.source)}, logged by {signature(entry.logged, local)}\n")
      if users.get(id) is some(lines) { text.add(lines) }
    }
  }

  text
}

// Returns a line for each published use of a figure.
fn users_by_version(story: Story, name: Str) -> Map<VersionId, Text> {
  var users = Map<VersionId, Text>()
  for passage in story.passages {
    if not passage.place.is_published { continue }
    var ids = Set<VersionId>()
    for at, reference in passage.usage.formula.references {
      if reference.name == name { ids.add(passage.usage.versions[at]) }
    }

    for id in ids {
      users.get_or_insert(id, "").add("  used by {location(passage)}: {passage.usage.wording}\n")
    }
  }

  users
}

fn signature(stamp: ledger.Stamp, local: Zone) -> Text {
  "{on_one_line(stamp.by)} at {times.format(stamp.at, local)}"
}

pub fn location(passage: Passage) -> Text {
  state = match passage.place {
    :draft => " (draft)"
    :live => " (live)"
    :fixed => ""
    :replaced | :discarded => " (since taken out)"
  }

  post = if passage.usage.post is some(label) { ", post {label}" } else { "" }
  "{passage.article}{post}, line {passage.line}{state}"
}

// Shows how a passage's number follows from these versions of its figures.
fn working(story: Story, usage: Usage, ids: [VersionId?]) -> Text {
  var parts = List<Text>(), values = List<fraction.Fraction?>()
  for at, reference in usage.formula.references {
    id = ids[at] else return "{reference.name} has no report for that time"
    used = version(story, reference.name, id)
    parts.push("{reference.name} {id} = {used.amount} ({on_one_line(used.source)})")
    values.push(used.amount.quantity.value())
  }

  if usage.formula.is_one_figure() { return parts[0] }
  value = usage.formula.evaluate(values)
  outcome = if value is some(known) {
    "= {usage.wording.quantity.format_alike(known)}"
  } else {
    "divides by zero"
  }

  "{usage.formula} {outcome}, with {parts.join(", ")}"
}

pub fn working_as_filed(story: Story, usage: Usage) -> Text {
  working(story, usage, usage.versions.map(id => some(id)))
}

pub fn working_at(story: Story, usage: Usage, timing: Timing) -> Text {
  working(
    story,
    usage,
    usage.formula.references.map(reference => story.ledger.version_of(reference, timing)),
  )
}

pub fn stated_time(timing: Timing, local: Zone) -> Text {
  if timing.start() is some(time) { ", as of {times.format(time, local)}" } else { "" }
}

pub fn heading(story: Story, name: Str, local: Zone) -> Text {
  count = story.passages.count(passage => passage.is_in_copy_of(name))
  entry = story.articles.get(name) else panic("the caller has looked the article up")
  "{name} is {status(entry, local)}, with {count.with_noun("tagged passage", "tagged passages")}.\n"
}

fn status(entry: Article, local: Zone) -> Text {
  kind = match entry.status {
    :draft => "a draft"
    :live => "a live page"
    :fixed => "published"
  }

  kind + stated_time(entry.timing, local)
}

pub fn articles(story: Story, local: Zone) -> Text {
  unicode.format_table(story.articles.map((name, entry) => [name, status(entry, local)]), [])
}

pub fn article(story: Story, name: Str, local: Zone) -> Text {
  var text = heading(story, name, local)
  for at, passage in story.passages {
    if passage.article != name { continue }
    was_listed = not passage.flags.is_empty() or not passage.resolutions.is_empty()
    if passage.place is :discarded and not was_listed { continue }
    usage = passage.usage
    time = if usage.stretch is none { "" } else { stated_time(usage.timing, local) }
    text.add("\n{location(passage)}: {passage.excerpt}\n")
    text.add("  used:  {working_as_filed(story, usage)}{time}\n")
    text.add("  filed: by {signature(usage.filed, local)}\n")
    for resolution in passage.resolutions {
      item = Item { need: resolution.flag.need, passage: at }
      note = on_one_line(resolution.note)
      text.add("  {item} resolved by {signature(resolution.stamp, local)}: {note}\n")
    }

    for flag in passage.flags {
      item = Item { need: flag.need, passage: at }
      text.add("  {item} listed since {times.format(flag.since, local)}\n")
    }
  }

  text
}

pub fn rules(house_rules: Rules) -> Text {
  rows: List<List<Text>> = [
    ["about", percent(house_rules.about), "about, around, roughly"],
    ["nearly", percent(house_rules.nearly), "nearly, almost"],
    ["just", percent(house_rules.just), "just over, just under"],
    ["rounded", percent(house_rules.rounded), "2 million, a dozen, half"],
    ["beyond", percent(house_rules.beyond), "more than, less than, at least, at most"],
  ]

  unicode.format_table(rows, [])
}

fn percent(margin: Margin?) -> Text {
  "{(margin else return "any").text().without_trailing_zeros()}%"
}

pub fn refusal(story: Story, reason: edition.Refusal) -> Text {
  match reason {
    :published(name) => "{name} has been published, so give the draft another name"
    :untagged(name) => "this copy has no tags, and {name} has some: add --untagged if that's meant"
    :in_future => "copy can't be as of a time that's still to come"
    :mark_in_future(line) => "line {line}: copy can't be as of a time that's still to come"
    :no_version(line, reference, scope) => "line {line}: "
      + if not story.ledger.figures.has(reference.name) {
        "{ledger.Refusal.no_figure(reference.name)}"
      } else if reference.pin is some(pin) {
        "{ledger.Refusal.no_report(reference.name, pin)}"
      } else {
        "{reference.name} has no report for the time that this copy speaks of, which"
          + " {ways_to_give_time([scope])} sets"
      }
    :untrue(passages) => {
      lines = passages.map(((tag, usage)) => {
        "  line {tag.line}: {tag.excerpt}\n    but {working_as_filed(story, usage)}\n"
      })

      ways = ways_to_give_time(passages.map(((tag, _)) => tag.scope))
      "this copy isn't true of the time that it speaks of:\n{lines.join("")}"
        + "Mend it, give its time with {ways}, or add --anyway if it has gone out like this."
    }
  }
}

// The option doesn't reach copy that's under marks.
fn ways_to_give_time(scopes: [Scope]) -> Str {
  if not scopes.any(scope => scope.is_marked()) { return "--as-of" }
  if scopes.all(scope => scope.is_marked()) { return "an [[as of TIME]] mark" }
  "an [[as of TIME]] mark (or --as-of, outside posts and stretches)"
}
