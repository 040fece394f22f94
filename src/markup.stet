// Reporters' copy, in which each figure is tagged as in [[more than 1,200|north + south]].
import unicode
import zone { Zone }
import ./brackets { Brackets }
import ./excerpts
import ./formula { Formula }
import ./marks { Mark, Outline, Scope }
import ./pieces { Piece, count_enclosed }
import ./sentences { Reader, Setting }
import ./tags { BadTag }
import ./times
import ./wording { Wording }

pub data Tag {
  wording: Wording,
  formula: Formula,
  scope: Scope,
  line: Size,
  excerpt: Text,  // The wording in square brackets, with the words around it.
  setting: Setting,
}

// A tag whose surroundings are still to be read. Its wording is at start..end of the plain copy.
data Found { wording: Wording, formula: Formula, scope: Scope, line: Size, start: Size, end: Size }

// `plain` is the copy as readers see it.
pub data Markup { plain: Text, tags: List<Tag>, marks: List<Mark> }

pub fn parse(text: Str) -> Markup {
  claim if succeeds { result.tags.size + result.marks.size == text.count("[[") }

  var parser = Parser {}
  all_pieces = pieces.split(text)
  for at, piece in all_pieces {
    invariant parser.found.size + parser.outline.marks.size == count_enclosed(all_pieces[..at])
    invariant every done in all_pieces[..at] { done is not :unclosed(_) }

    parser.add(piece)
  }

  parser.finish()
}

// All that has been read of some copy so far.
type Parser {
  plain: Text = "",
  found: List<Found> = [],
  mark_offsets: List<Size> = [],  // Where each mark was, in the plain copy.
  outline: Outline = Outline.new(),
  sentences: Reader = Reader.new(),
  brackets: Brackets = Brackets.new(),
}

fn Parser.add(edit self, piece: Piece) {
  @brackets.check(piece)
  if piece is :prose(prose, _) { @add_prose(prose) }
  if piece is :enclosed(inside, line) {
    as_mark = marks.read(inside, line) catch e { fail bad_mark(line, e) }
    if as_mark is some(mark) { @add_mark(mark, line) } else { @add_tag(inside, line) }
  }
}

fn Parser.add_prose(edit self, prose: Str) {
  @plain.add(prose)
  @sentences.add_prose(prose)
}

fn Parser.add_mark(edit self, mark: Mark, line: Size) {
  post = @outline.scope.post
  @outline.add(mark) catch e { fail bad_mark(line, e) }
  @mark_offsets.push(@plain.size)
  if @outline.scope.post != post {
    @brackets.end_paragraph()
    @sentences.end_section()
  }
}

fn Parser.add_tag(edit self, inside: Str, line: Size) {
  (wording, formula) = tags.read(inside, line)
  start = @plain.size
  @plain.add(inside.cut('|').0.trim())
  @sentences.add_tag(wording.written)
  @found.push(Found { wording, formula, scope: @outline.scope, line, start, end: @plain.size })
}

fn Parser.finish(take self) -> Markup {
  Parser { plain, found, mark_offsets, outline, sentences, .. } = take self
  settings = sentences.into_settings()
  var all_tags = List<Tag>()
  for at, tag in take found { all_tags.push(tag.in_copy(plain, settings[at])) }
  Markup { plain: without_mark_lines(plain, mark_offsets), tags: all_tags, marks: outline.marks }
}

fn Found.in_copy(take self, plain: Str, setting: Setting) -> Tag {
  Found { wording, formula, scope, line, start, end } = take self
  excerpt = excerpts.around(plain[..start], wording.written, plain[end..])
  Tag { wording, formula, scope, line, excerpt, setting }
}

// Reads the time in an `as of` mark.
pub fn moment_of(time: Str, line: Size, local: Zone) -> Moment {
  times.parse_dated(time, local) catch e { fail BadTag { line, reason: "{e}" } }
}

pub fn Markup.check_times(self, local: Zone) {
  for mark in @marks {
    if mark is :as_of(time, line) { _ = moment_of(time, line, local) }
  }
}

// Drops each line that held only marks and spaces. The offsets, in order, are where the marks were.
fn without_mark_lines(text: Str, mark_offsets: [Size]) -> Text {
  var kept = "", start = 0
  for line in text.split('\n') {
    end = start + line.size
    next_mark = mark_offsets.get(mark_offsets.partition_point(offset => offset < start))
    is_dropped = next_mark is some(offset) and offset <= end and unicode.trim(line).is_empty()
    if not is_dropped { kept.add(text[start..min(end + 1, text.size)]) }
    start = end + 1
  }

  kept
}

fn bad_mark(line: Size, reason: marks.BadMark) -> BadTag { BadTag { line, reason: "{reason}" } }
