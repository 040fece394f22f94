// The story's file. Runs that change it take turns, and each replaces it whole or not at all.
import io
import json
import ./ledger { Ledger }
import ./story { Story }
import ./usage { Usage }

pub type Unreadable = no_story | damaged(Text)

pub Unreadable is Shown {
  fn text(self) -> Text {
    match self {
      :no_story => "there's no story here: name its file with --story, or add a first figure"
      :damaged(why) => "the story's file is damaged: {why}"
    }
  }
}

pub fn load(path: Path) -> Story {
  decode(io.read(path) catch io.Error { reason: :missing, .. } { fail Unreadable.no_story })
}

// Saves what `apply` does to the story, and returns its message. If it fails, nothing is saved.
pub fn change<E>(
  path: Path,
  may_create: Bool,
  apply: readonly fn(edit Story) -> Text fails E,
) -> Text {
  var message = ""
  io.update(path, contents => {
    if contents is none and not may_create { fail Unreadable.no_story }
    var story = if contents is some(saved) { decode(saved) } else { Story.new() }
    message = apply(edit story)
    json.encode(story).into_bytes()
  })

  message
}

fn decode(saved: [u8]) -> Story {
  story = json.decode_saved<Story>(saved) catch e { fail Unreadable.damaged("{e}") }
  if inconsistency(story) is some(why) { fail Unreadable.damaged(why) }
  story
}

// The file may have been edited by hand, so check what one part of it takes for granted in another.
fn inconsistency(story: Story) -> Text? {
  ledger = story.ledger
  var report_count = 0
  for name, reports in ledger.figures {
    if reports.is_empty() { return "{name} has no reports" }
    if reports.any(report => report.serial >= ledger.report_count) {
      return "{name} has a report whose serial is past the report_count"
    }

    report_count += reports.size
  }

  if report_count != ledger.report_count { return "its reports don't add up to its report_count" }
  for at, passage in story.passages {
    if not story.articles.has(passage.article) { return "passage {at + 1} has no article" }
    if not has_versions(ledger, passage.usage) { return "passage {at + 1} uses a missing version" }
  }

  none
}

fn has_versions(ledger: Ledger, usage: Usage) -> Bool {
  if usage.versions.size != usage.formula.references.size { return false }
  for at, reference in usage.formula.references {
    if ledger.version(reference.name, usage.versions[at]) is none { return false }
  }

  true
}
