// What two tags that are spelled alike can have in common, and so suggest that they're one passage.
import ./mention { Mention }

// `words` counts outward from the tag, within its sentence. Any two tags share `nothing`. Only
// older/before_sentences.stet calls for `excerpt`.
pub type Clue = excerpt | sentence | words(before: Size, after: Size) | nothing

const max_words = 12

pub const most_words_first: List<Clue> = word_clues()

fn word_clues() -> List<Clue> {
  var clues = List<Clue>()
  for total in reverse 1..=2 * max_words {
    for after in max(total - max_words, 0)..=min(total, max_words) {
      clues.push(:words(total - after, after))
    }
  }

  clues
}

// Which of the sentences beside their own two tags have to share, in the order that they're tried.
// If one side says that a kept passage stayed and the other that it was taken out, it was taken
// out. So with only one side to go by, kept passages wait until the others have been paired.
pub table Neighbours | previous: Bool | next: Bool | kept_wait: Bool {
  both               | true           | true       | false
  previous_unkept    | true           | false      | true
  next_unkept        | false          | true       | true
  previous_any       | true           | false      | false
  next_any           | false          | true       | false
}

// A mention, with the words on each side of it made ready to compare.
pub type Evidence { pub readonly mention: read Mention, before: Words, after: Words }

pub fn Evidence.new(mention: Mention) -> Evidence {
  Evidence {
    mention,
    before: Words.new(words_of(mention.setting.before).reversed()),
    after: Words.new(words_of(mention.setting.after)),
  }
}

// Two mentions share a clue, and some neighbours, if this is the same for both. A part that wasn't
// asked for is empty. It's hashed very often, and a variant or optionals would be slower.
pub data Likeness {
  text: Str = "",  // Its excerpt, its sentence or the words before it, as the clue says.
  words_after: Str = "",
  previous_sentence: Str = "",
  next_sentence: Str = "",
}

// Returns none if it hasn't that many words, or those neighbours.
pub fn Evidence.likeness(self, clue: Clue, neighbours: Neighbours?) -> Likeness? {
  setting = @mention.setting
  var likeness = match clue {
    :excerpt => Likeness { text: @mention.excerpt }
    :sentence => Likeness { text: setting.spot }
    :words(before, after) => Likeness {
      text: try @before.nearest(before),
      words_after: try @after.nearest(after),
    }
    :nothing => Likeness {}
  }

  sides = neighbours else return likeness
  if sides.previous { likeness.previous_sentence = try setting.previous }
  if sides.next { likeness.next_sentence = try setting.next }
  likeness
}

const gaps = ascii_set(" ,;:\".!?")

fn words_of(text: Str) -> List<Str> { text.split_in(gaps).filter(word => not word.is_empty()) }

// The words of a sentence, going outward from its tag. An empty one marks where they end.
type Words { text: Text, ends: List<Size> }

fn Words.new(words: [Str]) -> Words {
  var text = "", ends: List<Size> = [0]
  for word in words.first_items(max_words) + [""] {
    text.add(word)
    text.push(' ')
    ends.push(text.size)
  }

  Words { text: text.lower_ascii(), ends }
}

fn Words.nearest(self, count: Size) -> Str? { @text[..try @ends.get(count)] }
