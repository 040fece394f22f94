// The story's file. Runs that change it take turns, and each replaces it whole or not at all.
import io
import json
import ./ledger { Ledger }
import ./story { Story, versions_exist }
import ./usage { Usage }

pub type Unreadable = no_story | damaged(Text)

pub Unreadable is Shown {
  fn text(self) -> Text {
    match self {
      :no_story => "there's no story here: name its file with --story, or add a first figure"
      :damaged(why) => "the story's file is damaged: {why}"
    }
  }
}

pub fn load(path: Path) -> Story {
  decode(io.read(path) catch io.Error { reason: :missing, .. } { fail Unreadable.no_story })
}

// Saves what `apply` does to the story, and returns its message. If it fails, nothing is saved.
pub fn change<E>(
  path: Path,
  may_create: Bool,
  apply: readonly fn(edit Story) -> Text fails E,
) -> Text {
  var message = ""
  io.update(path, contents => {
    if contents is none and not may_create { fail Unreadable.no_story }
    var story = if contents is some(saved) { decode(saved) } else { Story.new() }
    was = remembered(story)
    story.lapse_older_keeps()
    prove story.carries_on(was)
    message = apply(edit story)
    encode(story, was)
  })

  message
}

fn remembered(story: Story) -> ProofOnly<Story> { proof_only(story) }

// Whichever command made this story from the one that was read has to show that it lost nothing.
fn encode(story: Story, was: ProofOnly<Story>) -> List<u8> {
  proved require story.is_whole() and story.carries_on(was)

  json.encode(story).into_bytes()
}

fn decode(saved: [u8]) -> Story {
  claim if succeeds { result.is_whole() }

  story = json.decode_saved<Story>(saved) catch e { fail Unreadable.damaged("{e}") }
  if inconsistency(story) is some(why) { fail Unreadable.damaged(why) }
  story
}

// The file may have been edited by hand, so check what one part of it takes for granted in another.
fn inconsistency(story: Story) -> Text? {
  // Every change keeps a story whole, so this never refuses one that a command has saved.
  claim (result is none) == story.is_whole()

  ledger = story.ledger
  if ledger_inconsistency(ledger) is some(why) { return why }
  for name, article in story.articles {
    if article.status is not :draft and not ledger.has_reached(article.timing) {
      return "{name} was published at no known point"
    }

    for label, count in article.posts {
      if count > ledger.report_count {
        return "{name}, post {label} was published at no known point"
      }
    }
  }

  for at, passage in story.passages {
    article = story.articles.get(passage.article) else return "passage {at + 1} has no article"
    if not has_versions(ledger, passage.usage) { return "passage {at + 1} uses a missing version" }
    if not passage.usage.suits_marks() { return "passage {at + 1} doesn't agree with its marks" }
    if not article.fits(passage) { return "passage {at + 1} doesn't agree with its article" }
    if passage.place.is_published and not ledger.has_reached(passage.usage.timing) {
      return "passage {at + 1} was published at no known point"
    }
  }

  none
}

fn ledger_inconsistency(ledger: Ledger) -> Text? {
  claim (result is none) == ledger.is_whole()

  var report_count = 0
  for name, reports in ledger.figures {
    if reports.is_empty() { return "{name} has no reports" }
    if reports.any(report => report.serial >= ledger.report_count) {
      return "{name} has a report whose serial is past the report_count"
    }

    report_count += reports.size
  }

  if report_count != ledger.report_count { return "its reports don't add up to its report_count" }
  none
}

fn has_versions(ledger: Ledger, usage: Usage) -> Bool {
  claim result == versions_exist(ledger, usage)

  if usage.versions.size != usage.formula.references.size { return false }
  for at, reference in usage.formula.references {
    if ledger.version(reference.name, usage.versions[at]) is none { return false }
  }

  true
}
