// Tells a ]] that's prose, as in [Read the report [PDF]], from the end of a mistyped tag.
import unicode
import ./formula
import ./paragraphs
import ./wording { Wording }

// The prose brackets that are open in this paragraph. Each has its text so far, without any tags or
// other brackets that are in it.
pub type Brackets { open: List<Text> = [] }

pub fn Brackets.new() -> Brackets { Brackets {} }

pub fn Brackets.open_one(edit self) { @open.push("") }

pub fn Brackets.end_paragraph(edit self) { @open.clear() }

// Follows the prose up to a tag or a mark. Returns the offset of its first ]] that isn't prose.
pub fn Brackets.find_stray(edit self, prose: Str) -> Size? {
  var start = 0
  for number, paragraph in paragraphs.split(prose) {
    if number > 0 { @end_paragraph() }
    for (at, char) in unicode.char_indices(paragraph) {
      if paragraph[at..].starts_with("]]") and not @can_close_two() { return start + at }
      match char {
        '[' => @open_one()
        ']' => _ = @open.pop()
        else => if edit @open.last() is some(text) { text.push_char(char) }
      }
    }

    start += paragraph.size
  }

  none
}

// A tag that has lost a bracket, as in [see [12|roads]], or misplaced one, as in [12|[roads]],
// mustn't pass as two of them.
fn Brackets.can_close_two(self) -> Bool {
  [outer, inner] = @open.last_items(2) else return false
  not resembles_tag(inner) and not begins_as_tag(outer)
}

// It may be wrapped or have other slips too, so either half of a tag is enough.
fn resembles_tag(text: Str) -> Bool {
  (words, some(source)) = text.cut('|') else return false
  if unicode.words(words).any(word => Wording.read(word) is not none) { return true }
  _ = formula.parse(source.lower_ascii()) catch _ { return begins_as_tag(text) }
  true
}

fn begins_as_tag(text: Str) -> Bool {
  text.cut('|') is (words, some(_)) and Wording.read(words) is not none
}
