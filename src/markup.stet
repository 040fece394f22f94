// Reporters' copy, in which each figure is tagged as in [[more than 1,200|north + south]].
part proofs/markup

import unicode
import zone { Zone }
import ./brackets { Brackets }
import ./excerpts
import ./formula { Formula }
import ./marks { Mark, Outline, Scope }
import ./quantity
import ./sentences { Setting }
import ./times
import ./wording { Wording }

pub data Tag {
  wording: Wording,
  formula: Formula,
  scope: Scope,
  line: Size,
  excerpt: Text,  // The wording in square brackets, with the words around it.
  setting: Setting,
}

// A tag whose surroundings are still to be read. Its wording is at start..end of the plain copy.
data Found { wording: Wording, formula: Formula, scope: Scope, line: Size, start: Size, end: Size }

// `plain` is the copy as readers see it.
pub data Markup { plain: Text, tags: List<Tag>, marks: List<Mark> }

pub data BadTag { line: Size, reason: Text }

pub BadTag is Shown {
  fn text(self) -> Text { "line {@line}: {@reason}" }
}

// A tag that's mistyped is refused, since its figure would otherwise go out untracked.
pub fn parse(text: Str) -> Markup {
  claim if succeeds { result.tags.size + result.marks.size == text.count("[[") }

  var plain = "", line = 1, rest = text
  var tags = List<Found>(), reader = sentences.Reader.new()
  var outline = Outline.new(), mark_offsets = List<Size>(), brackets = Brackets.new()
  loop {
    invariant tags.size + outline.marks.size + rest.count("[[") == text.count("[[")

    proof counts_opening(rest)
    (prose, opened) = rest.cut_text("[[")
    stray = brackets.find_stray(prose)
    before = prose[..stray else prose.size]
    check_single_brackets(before, line)
    if stray is not none {
      fail BadTag { line: line + before.count("\n"), reason: "this ]] has no [[ before it" }
    }

    plain.add(prose)
    reader.add_prose(prose)
    line += prose.count("\n")
    (enclosed, closed) = (opened else break).cut_text("]]")
    if enclosed.contains("[[") { fail unclosed(line) }
    rest = closed else fail unclosed(line)
    proof counts_past_tag(opened else "", enclosed, rest)

    // In [[[, the first bracket is prose.
    inside = enclosed.trim_prefix("[")
    if inside.size < enclosed.size {
      plain.add("[")
      reader.add_prose("[")
      brackets.open_one()
    }

    found = marks.read(inside, line) catch e { fail bad_mark(line, e) }
    if found is some(mark) {
      post = outline.scope.post
      outline.add(mark) catch e { fail bad_mark(line, e) }
      if outline.scope.post != post {
        brackets.end_paragraph()
        reader.end_section()
      }

      mark_offsets.push(plain.size)
    } else {
      (wording, parsed) = parse_tag(inside, line)
      start = plain.size
      plain.add(inside.cut('|').0.trim())
      reader.add_tag(wording.written)
      tags.push(Found {
        wording,
        formula: parsed,
        scope: outline.scope,
        line,
        start,
        end: plain.size,
      })
    }

    line += inside.count("\n")
  }

  settings = reader.into_settings()
  Markup {
    plain: without_mark_lines(plain, mark_offsets),
    tags: List.filled_by(tags.size, at => tags[at].in_copy(plain, settings[at])),
    marks: outline.marks,
  }
}

fn Found.in_copy(self, plain: Str, setting: Setting) -> Tag {
  excerpt = excerpts.around(plain[..@start], @wording.written, plain[@end..])
  Tag { wording: @wording, formula: @formula, scope: @scope, line: @line, excerpt, setting }
}

// Reads the time in an `as of` mark.
pub fn moment_of(time: Str, line: Size, local: Zone) -> Moment {
  times.parse_dated(time, local) catch e { fail BadTag { line, reason: "{e}" } }
}

pub fn Markup.check_times(self, local: Zone) {
  for mark in @marks {
    if mark is :as_of(time, line) { _ = moment_of(time, line, local) }
  }
}

// Drops each line that held only marks and spaces. The offsets, in order, are where the marks were.
fn without_mark_lines(text: Str, mark_offsets: [Size]) -> Text {
  var kept = "", start = 0
  for line in text.split('\n') {
    end = start + line.size
    next_mark = mark_offsets.get(mark_offsets.partition_point(offset => offset < start))
    is_dropped = next_mark is some(offset) and offset <= end and unicode.trim(line).is_empty()
    if not is_dropped { kept.add(text[start..min(end + 1, text.size)]) }
    start = end + 1
  }

  kept
}

// Brackets are prose, as in [sic], unless they'd make a tag if they were doubled.
fn check_single_brackets(prose: Str, first_line: Size) {
  for offset, text in prose.lines() {
    line = first_line + offset
    for opened in text.split('[').list()[1..] {
      (inside, some(_)) = opened.cut(']') else continue
      _ = parse_tag(inside, line) catch _ { continue }
      fail BadTag { line, reason: "a tag needs double brackets, as in [[{inside}]]" }
    }
  }
}

fn unclosed(line: Size) -> BadTag { BadTag { line, reason: "this [[ has no ]] after it" } }

fn bad_mark(line: Size, reason: marks.BadMark) -> BadTag { BadTag { line, reason: "{reason}" } }

fn parse_tag(inside: Str, line: Size) -> (Wording, Formula) {
  (words, some(source)) = inside.cut('|')
    else fail BadTag { line, reason: "a tag has wording, a bar and a figure, as in [[12|roads]]" }

  wording = Wording.read(words) else fail BadTag {
    line,
    reason: "can't read \"{words.trim()}\": tag just the number and any word such as nearly",
  }

  if quantity.is_ordinal(wording.written) {
    fail BadTag { line, reason: "\"{wording}\" could be misread, so write it in digits" }
  }

  parsed = formula.parse(source) catch e {
    fail BadTag { line, reason: "can't read \"{source.trim()}\": {e.reason}" }
  }

  (wording, parsed)
}
