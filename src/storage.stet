// The story's file. Runs that change it take turns, and each replaces it whole or not at all.
import io
import json
import ./story { Story }

pub type Unreadable = no_story | damaged(Text)

pub Unreadable is Shown {
  fn text(self) -> Text {
    match self {
      :no_story => "there's no story here: name its file with --story, or add a first figure"
      :damaged(why) => "the story's file is damaged: {why}"
    }
  }
}

pub fn load(path: Path) -> Story {
  decode(io.read(path) catch io.Error { reason: :missing, .. } { fail Unreadable.no_story })
}

// Saves what `apply` does to the story, and returns its message. If it fails, nothing is saved.
pub fn change<E>(
  path: Path,
  may_create: Bool,
  apply: readonly fn(edit Story) -> Text fails E,
) -> Text {
  var message = ""
  io.update(path, contents => {
    if contents is none and not may_create { fail Unreadable.no_story }
    var story = if contents is some(saved) { decode(saved) } else { Story.new() }
    message = apply(edit story)
    json.encode(story).into_bytes()
  })

  message
}

fn decode(saved: [u8]) -> Story {
  json.decode_saved<Story>(saved) catch e { fail Unreadable.damaged("{e}") }
}
