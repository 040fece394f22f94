import json
import ./passage { Decision }
import ./samples { filing, stamp, story_of_twelve_roads, version }
import ./story { Item, Story }

const attribution = "said the county highways department in a statement,"

// Each has the same tag, and most share words with another. The tag goes between the two columns.
table Sentence | before: Str                 | after: Str {
  bare         | ""                          | " roads are shut."
  north        | "In the north "             | " roads are shut."
  south        | "In the south "             | " roads are shut."
  dawn         | "Police said that "         | " roads had been shut by dawn."
  noon         | "Police said that "         | " roads had been shut by noon."
  quoted       | "\"We have lost "           | ",\" she said."
  early        | "At 6.30am "                | " roads were shut."
  late         | "At 11.30am "               | " roads were shut."
  far_dawn     | "At dawn, {attribution} "   | " roads were shut!"
  far_now      | "Right now, {attribution} " | " roads were shut!"
}

// What a sentence is like in the second edition. One that's added isn't in the first.
type Fate = stays | lengthened | mended | removed | added

data Edit { sentence: Sentence, fate: Fate, new_rank: u8, is_kept: Bool }

table Gap   | text: Str {
  space     | " "
  spaces    | " \t\u{a0}"
  line_feed | "\n"
  crlf      | " \r\n  "
}

// The gaps are used in turn, between one word and the next.
data Layout { gaps: List<Gap>, has_paragraphs: Bool }

fn Layout.text(self, sentences: [Text]) -> Text {
  var text = ""
  for at, word in sentences.join(if @has_paragraphs { "\n\n" } else { " " }).split(' ').list() {
    if at > 0 {
      text.add(if @gaps.is_empty() { " " } else { @gaps[at % @gaps.size].text })
    }

    text.add(word)
  }

  text
}

fn Edit.text(self, is_second: Bool) -> Text? {
  if @fate == if is_second { Fate.removed } else { Fate.added } { return none }
  wording = if is_second and @fate is :mended { "15" } else { "12" }

  // With a new opening, the bare sentence could be a rewrite of the north's or the south's.
  is_longer = is_second and @fate is :lengthened and @sentence is not :bare
  opening = if is_longer { "Meanwhile, " } else { "" }
  "{opening}{@sentence.before}[[{wording}|roads]]{@sentence.after}"
}

fn page(sentences: [Text], layout: Layout) -> Filing {
  Filing { ..filing(:live, layout.text(sentences)), allows_untrue: true, allows_untagged: true }
}

// Publishes a live page that says 12, updates the figure to 15, and keeps these passages.
fn overtaken(first: Filing, kept: [Bool]) -> Story {
  var story = story_of_twelve_roads()
  story.file(first)
  _ = story.update_figure("roads", version("15", 12))
  decision = Decision { stamp: stamp(), note: "history", keeps_wording: true }
  for at, is_kept in kept {
    if is_kept { story.resolve(Item { need: :update, passage: at }, decision) }
  }

  story
}

test "a passage stays with its sentence, whatever is done to the others" (
  drawn: List<Edit>,
  layout: Layout,
  new_layout: Layout,
) {
  edits = Sentence.all.filter_map(sentence => drawn.first_where(it => it.sentence == sentence))
  moved = edits.sorted_by(it => it.new_rank).filter(it => it.fate is not :removed)
  first = page(edits.filter_map(it => it.text(false)), layout)
  second = page(moved.filter_map(it => it.text(true)), new_layout)
  var story = overtaken(first, edits.filter(it => it.fate is not :added).map(it => it.is_kept))
  story.file(second)

  // A sentence that's added where another has gone can't be told from one that was rewritten.
  may_be_rewritten = edits.any(it => it.fate is :added)
  for at, change in edits.filter(it => it.fate is not :added) {
    passage = story.passages[at]
    if change.fate is :stays | :lengthened {
      tag = second.tags[moved.find(change) else panic("it's in the second edition")]
      expect (passage.place, passage.line, passage.excerpt) == (:live, tag.line, tag.excerpt)
    } else if not may_be_rewritten {
      expect (passage.place, passage.excerpt) == (:replaced, first.tags[at].excerpt)
    }
  }
}

// With so few, a page often has the same sentence twice.
table Repeated | text: Str {
  shut         | "Still [[12|roads]] roads are shut."
  shut_too     | "Still [[12|roads]] roads are shut, and [[12|roads]] were at dawn."
  ives         | "In St. Ives [[12|roads]] roads are shut"
  heading      | "Flood latest."
  footer       | "More soon."
}

fn written(sentences: [Repeated]) -> List<Text> { sentences.map(sentence => sentence.text) }

// For each tag of the second edition, gives its passage and whether that's on no list.
fn outcome(first: Filing, keeps: [Bool], second: Filing) -> List<(Size, Bool)> {
  var story = overtaken(first, keeps.first_items(first.tags.size))
  story.file(second)
  var found = List<(Size, Bool)>()
  for at, passage in story.passages {
    if passage.place is :live { found.push((at, passage.flags.is_empty())) }
  }

  found
}

test "wrapping never changes which passages stay, or which are listed" (
  first: List<Repeated>,
  keeps: List<Bool>,
  second: List<Repeated>,
  gaps: (List<Gap>, List<Gap>),
  has_paragraphs: Bool,
) {
  [unwrapped, before, after] = [[], gaps.0, gaps.1].map(it => Layout { gaps: it, has_paragraphs })
    else panic("there are three")
  expect outcome(page(written(first), before), keeps, page(written(second), after))
    == outcome(page(written(first), unwrapped), keeps, page(written(second), unwrapped))
}

// Whichever the editor really took out, no sentence that they didn't keep can be off the lists.
test "taking out repeats of a sentence never leaves fewer of them listed than it must" (
  keeps: List<Bool>,
  left: u8,
  is_framed: Bool,
  has_headings: Bool,
  layout: Layout,
) {
  block: List<Repeated> = if has_headings { [:heading, :shut] } else { [:shut] }
  frame: List<Text> = if is_framed { ["Floods."] } else { [] }
  remaining = left % (keeps.size + 1)
  [first, second] = [keeps.size, remaining].map(count => {
    page(frame + written(List.filled(count, block).join([])) + written([:footer]), layout)
  }) else panic("there are two")

  expect outcome(first, keeps, second).count(((_, is_unlisted)) => not is_unlisted)
    == min(remaining, keeps.count(is_kept => not is_kept))
}

// Each letter is a sentence. S has a tag, and so has R, which is S reworded. The first tag is kept.
fn followed(first: Str, second: Str) -> Text {
  [before, after] = [first, second].map(letters => {
    sentences = letters.char_list().map(letter => match letter {
      'S' => "Still [[12|roads]] roads are shut."
      'R' => "Still [[12|roads]] roads are closed."
      else => "See {letter}."
    })

    page(sentences, Layout { gaps: [], has_paragraphs: true })
  }) else panic("there are two")

  var story = overtaken(before, [true])
  story.file(after)
  story.passages.map(it => if it.place is :live { "{(it.line + 1) / 2}" } else { "-" }).join(" ")
}

// The answer says which sentence each passage has become.
test followed {
  "aSbS", "aS"    => "2 -"
  "aSbS", "bS"    => "- 2"
  "aSbS", "bSaS"  => "4 2"
  "SaSb", "Sa"    => "1 -"
  "aSbSc", "aSbc" => "2 -"
  "aSbSc", "aSc"  => "- 2"
  "aSSb", "aSb"   => "- 2"
  "aSb", "aScSb"  => "2 4"
  "SS", "SR"      => "1 2"
  "SS", "RS"      => "1 2"
  "SR", "RS"      => "2 1"
  "aSbS", "bRaR"  => "4 2"
}

// The story as a version that knew nothing of sentences would have saved it.
fn as_older(story: Story) -> Story {
  parts = json.encode(story).split_text(`,"setting":{`).map(part => {
    part.cut_text(`"},"flags"`).1.map(rest => `,"flags"` + rest) else part
  })

  older = json.decode_saved<Story>(parts.join(""))
  expect older.passages.all(passage => passage.setting is none)
  older
}

test "filing an older story's copy again moves no passage, and loses no keep" (
  sentences: List<Sentence>,
  repeats: List<Repeated>,
  keeps: List<Bool>,
  layout: Layout,
) {
  text = sentences.map(it => "{it.before}[[12|roads]]{it.after}") + written(repeats)
  sent = page(text, layout)
  story = overtaken(sent, keeps.first_items(sent.tags.size))
  var older = as_older(story)
  older.file(sent)
  expect older.passages == story.passages
}

test "an older story's keep survives wrapping, if its sentence was all on one line" (
  sentence: Sentence,
  layout: Layout,
) {
  text: List<Text> = ["Floods.", "{sentence.before}[[12|roads]]{sentence.after}"]
  var older = as_older(overtaken(page(text, Layout { gaps: [], has_paragraphs: false }), [true]))
  older.file(page(text, layout))
  expect older.listed().is_empty()
}

test "a sentence is only ever off the lists if it was kept, word for word" (
  drawn: List<Edit>,
  layout: Layout,
  new_layout: Layout,
) {
  (before, after) = (drawn.filter(it => it.fate is not :added), drawn.sorted_by(it => it.new_rank))
  sentences = after.filter_map(it => it.text(true))
  (first, second) =
    (page(before.filter_map(it => it.text(false)), layout), page(sentences, new_layout))
  var story = overtaken(first, before.map(it => it.is_kept))
  story.file(second)

  var kept = before.filter(it => it.is_kept).filter_map(it => it.text(false))
  for passage in story.passages {
    if passage.place is :live
        and passage.usage.wording.written == "12"
        and passage.flags.is_empty() {
      sentence = sentences[passage.setting?.position else panic("it has just been filed")]
      expect kept.has(sentence)
      _ = kept.remove(kept.find(sentence) else panic("it's there"))
    }
  }
}
