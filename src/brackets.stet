// Refuses a tag whose brackets are mistyped, since its figure would otherwise go out untracked. Any
// other brackets are prose, as in [sic] or [Read the report [PDF]].
import unicode
import ./formula
import ./paragraphs
import ./pieces { Piece }
import ./tags { BadTag }
import ./wording { Wording }

// The prose brackets that are open in this paragraph. Each has its text so far, without any tags or
// other brackets that are in it.
pub type Brackets { open: List<Text> = [] }

pub fn Brackets.new() -> Brackets { Brackets {} }

pub fn Brackets.end_paragraph(edit self) { @open.clear() }

// Takes each piece of the copy in turn. There are three slips: a [[ that isn't closed, a tag in
// single brackets, and a ]] that wasn't opened. The first in the copy is the one that's reported.
pub fn Brackets.check(edit self, piece: Piece) {
  claim if piece is :unclosed(_) { fails }

  match piece {
    :unclosed(line) => fail BadTag { line, reason: "this [[ has no ]] after it" }
    :enclosed(_, _) => {}
    :prose(prose, line) => {
      stray = @find_stray(prose)
      before = prose[..stray else prose.size]
      check_single_brackets(before, line)
      if stray is not none {
        fail BadTag { line: line + before.count("\n"), reason: "this ]] has no [[ before it" }
      }
    }
  }
}

// Single brackets are prose, unless they'd make a tag if they were doubled.
fn check_single_brackets(prose: Str, first_line: Size) {
  for offset, text in prose.lines() {
    line = first_line + offset
    for opened in text.split('[').list()[1..] {
      (inside, some(_)) = opened.cut(']') else continue
      _ = tags.read(inside, line) catch _ { continue }
      fail BadTag { line, reason: "a tag needs double brackets, as in [[{inside}]]" }
    }
  }
}

// Follows the prose up to a tag or a mark. Returns the offset of its first ]] that isn't prose.
fn Brackets.find_stray(edit self, prose: Str) -> Size? {
  var start = 0
  for number, paragraph in paragraphs.split(prose) {
    if number > 0 { @end_paragraph() }
    for (at, char) in unicode.char_indices(paragraph) {
      if paragraph[at..].starts_with("]]") and not @can_close_two() { return start + at }
      match char {
        '[' => @open.push("")
        ']' => _ = @open.pop()
        else => if edit @open.last() is some(text) { text.push_char(char) }
      }
    }

    start += paragraph.size
  }

  none
}

// A tag that has lost a bracket, as in [see [12|roads]], or misplaced one, as in [12|[roads]],
// mustn't pass as two of them.
fn Brackets.can_close_two(self) -> Bool {
  [outer, inner] = @open.last_items(2) else return false
  not resembles_tag(inner) and not begins_as_tag(outer)
}

// It may be wrapped or have other slips too, so either half of a tag is enough.
fn resembles_tag(text: Str) -> Bool {
  (words, some(source)) = text.cut('|') else return false
  if unicode.words(words).any(word => Wording.read(word) is not none) { return true }
  _ = formula.parse(source.lower_ascii()) catch _ { return begins_as_tag(text) }
  true
}

fn begins_as_tag(text: Str) -> Bool {
  text.cut('|') is (words, some(_)) and Wording.read(words) is not none
}
