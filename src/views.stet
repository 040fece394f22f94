// What the commands print.
import unicode
import zone { Zone }
import ./ledger { Reference, Version, VersionId }
import ./story { Story }
import ./times

fn version(story: Story, name: Str, id: VersionId) -> read Version {
  story.ledger.version(name, id) else panic("the ledger never loses a version")
}

pub fn logged(story: Story, name: Str, id: VersionId, local: Zone) -> Text {
  new = version(story, name, id)
  line = "{name} {id} is {new.amount} as of {times.format(new.as_of, local)}"
  if id.corrections == 0 { return "{line}.\n" }
  wrong = version(story, name, VersionId { ..id, corrections: id.corrections - 1 })
  "{line}, correcting {wrong.amount}.\n"
}

pub fn figures(story: Story, local: Zone) -> Text {
  var rows = List<List<Text>>()
  for name, _ in story.ledger.figures {
    id = story.ledger.version_of(Reference { name }, :latest) else panic("a figure has a report")
    latest = version(story, name, id)
    as_of = times.format(latest.as_of, local)
    rows.push([name, "{id}", "{latest.amount}", "as of {as_of}", latest.source])
  }

  unicode.format_table(rows, [])
}

pub fn history(story: Story, name: Str, local: Zone) -> Text {
  reports = story.ledger.figures.get(name) else fail ledger.Refusal.no_figure(name)
  var text = ""
  for at, report in reports {
    for corrections in 0..=report.corrections.size {
      id = VersionId { report: at, corrections }
      entry = version(story, name, id)
      kind = if corrections > 0 { "correction" } else if at > 0 { "update" } else { "first report" }
      mark = if corrections < report.corrections.size { ", since corrected" } else { "" }
      text.add("{id}: {entry.amount} as of {times.format(entry.as_of, local)} ({kind}{mark})\n")
      text.add("  from {entry.source}, logged by {signature(entry.logged, local)}\n")
    }
  }

  text
}

fn signature(stamp: ledger.Stamp, local: Zone) -> Text {
  "{stamp.by} at {times.format(stamp.at, local)}"
}
