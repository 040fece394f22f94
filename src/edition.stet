// A new edition of an article. Story.file takes one in by these steps, each in a file of edition/:
// - timing.stet works out the times that it speaks of.
// - twins.stet matches its tags to the last edition's passages.
// - entries.stet decides which of those passages go on, and refuses new wording that's untrue.
// - install.stet puts the result in the story.
part edition/timing, edition/twins, edition/entries, edition/install

import zone { Zone }
import ./article { Article, Status }
import ./house { Rules }
import ./ledger { Ledger, Reference, Stamp, StatedTime, Timing, VersionId }
import ./marks { Mark, Scope }
import ./markup { Tag }
import ./mention { Mention, Spelling }
import ./older/before_minutes
import ./older/before_sentences
import ./pairing
import ./passage { Passage, has_only_moved, is_left_to_editors, is_reworded }
import ./passage { keeps_to_its_sentence, remembers }
import ./usage { Need, Usage }

// Copy that's being handed in.
pub data Filing {
  article: Text,
  tags: List<Tag>,
  marks: List<Mark>,
  status: Status,
  stated: StatedTime? = none,
  allows_untrue: Bool = false,
  allows_untagged: Bool = false,
  stamp: Stamp,
  zone: Zone,
}

// Why copy can't be filed.
pub type Refusal =
  | published(Text)
  | untagged(Text)
  | in_future
  | mark_in_future(line: Size)
  | no_version(line: Size, reference: Reference, scope: Scope)
  | untrue(List<(Tag, Usage)>)

// Copy that has lost all its tags is likelier to come from a failed pipe, or from `plain`.
pub fn Filing.check_tagged(self, passages: [Passage]) {
  if @allows_untagged or not @tags.is_empty() { return }
  if passages.any(passage => passage.is_in_copy_of(@article)) { fail Refusal.untagged(@article) }
}
