import ./markup
import ./samples { stamp, version }
import ./story { Story }

// Each has the same tag, and most share words with another. The tag goes between the two columns.
table Sentence | before: Str         | after: Str {
  bare         | ""                  | " roads are shut."
  north        | "In the north "     | " roads are shut."
  south        | "In the south "     | " roads are shut."
  dawn         | "Police said that " | " roads had been shut by dawn."
  noon         | "Police said that " | " roads had been shut by noon."
  quoted       | "\"We have lost "   | ",\" she said."
}

// What a sentence is like in the second edition. One that's added isn't in the first.
type Fate = stays | lengthened | mended | removed | added

data Edit { sentence: Sentence, fate: Fate, new_rank: u8 }

table Layout | separator: Str {
  lines      | "\n"
  paragraph  | " "
}

fn Edit.text(self, is_second: Bool) -> Text? {
  if @fate == if is_second { Fate.removed } else { Fate.added } { return none }
  wording = if is_second and @fate is :mended { "15" } else { "12" }

  // With a new opening, the bare sentence could be a rewrite of the north's or the south's.
  is_longer = is_second and @fate is :lengthened and @sentence is not :bare
  opening = if is_longer { "Meanwhile, " } else { "" }
  "{opening}{@sentence.before}[[{wording}|roads]]{@sentence.after}"
}

fn page(edits: [Edit], is_second: Bool, layout: Layout) -> Filing {
  tags = markup.parse(edits.filter_map(it => it.text(is_second)).join(layout.separator)).tags
  Filing {
    article: "a",
    tags,
    marks: [],
    status: :live,
    allows_untrue: true,
    allows_untagged: true,
    stamp: stamp(),
    zone: Zone.new_utc(),
  }
}

test "a passage stays with its sentence, whatever is done to the others" (
  drawn: List<Edit>,
  layout: Layout,
) {
  edits = Sentence.all.filter_map(sentence => drawn.first_where(it => it.sentence == sentence))
  moved = edits.sorted_by(it => it.new_rank).filter(it => it.fate is not :removed)
  (first, second) = (page(edits, false, layout), page(moved, true, layout))
  var story = Story.new()
  story.add_figure("roads", version("12", 9))
  story.file(first)
  _ = story.update_figure("roads", version("15", 12))
  story.file(second)

  // A sentence that's added where another has gone can't be told from one that was rewritten.
  may_be_rewritten = edits.any(it => it.fate is :added)
  for at, change in edits.filter(it => it.fate is not :added) {
    passage = story.passages[at]
    if change.fate is :stays | :lengthened {
      tag = second.tags[moved.find(change) else panic("it's in the second edition")]
      expect (passage.place, passage.line, passage.excerpt) == (:live, tag.line, tag.excerpt)
    } else if not may_be_rewritten {
      expect (passage.place, passage.excerpt) == (:replaced, first.tags[at].excerpt)
    }
  }
}
