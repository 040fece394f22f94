// Reporters' copy, in which each figure is tagged as in [[more than 1,200|north + south]].
part proofs/markup

import ./formula { Formula }
import ./quantity
import ./wording { Wording }

pub data Tag {
  wording: Wording,
  formula: Formula,
  line: Size,
  excerpt: Text,  // The wording in square brackets, with the words around it.
}

// `plain` is the copy as readers see it.
pub data Markup { plain: Text, tags: List<Tag> }

pub data BadTag { line: Size, reason: Text }

pub BadTag is Shown {
  fn text(self) -> Text { "line {@line}: {@reason}" }
}

// A tag that's mistyped is refused, since its figure would otherwise go out untracked.
pub fn parse(text: Str) -> Markup {
  claim if succeeds { result.tags.size == text.count("[[") }

  var plain = "", line = 1, rest = text
  var tags = List<Tag>(), spans = List<(Size, Size)>()
  loop {
    invariant tags.size + rest.count("[[") == text.count("[[")

    proof counts_opening(rest)
    (prose, opened) = rest.cut_text("[[")
    (before, stray) = prose.cut_text("]]")
    check_single_brackets(before, line)
    if stray is not none {
      fail BadTag { line: line + before.count("\n"), reason: "this ]] has no [[ before it" }
    }

    plain.add(prose)
    line += prose.count("\n")
    (inside, closed) = (opened else break).cut_text("]]")
    if inside.contains("[[") { fail unclosed(line) }
    rest = closed else fail unclosed(line)
    proof counts_past_tag(opened else "", inside, rest)

    tag = parse_tag(inside, line)
    as_typed = inside.cut('|').0.trim()
    spans.push((plain.size, plain.size + as_typed.size))
    plain.add(as_typed)
    tags.push(tag)
    line += inside.count("\n")
  }

  for at, (start, end) in spans {
    excerpt = "{lead_in(plain[..start])}[{tags[at].wording}]{lead_out(plain[end..])}"
    tags[at].excerpt = excerpt.replace("\t", " ")
  }

  Markup { plain, tags }
}

// Brackets are prose, as in [sic], unless they'd make a tag if they were doubled.
fn check_single_brackets(prose: Str, first_line: Size) {
  for offset, text in prose.lines() {
    line = first_line + offset
    for opened in text.split('[').list()[1..] {
      (inside, some(_)) = opened.cut(']') else continue
      _ = parse_tag(inside, line) catch _ { continue }
      fail BadTag { line, reason: "a tag needs double brackets, as in [[{inside}]]" }
    }
  }
}

fn unclosed(line: Size) -> BadTag { BadTag { line, reason: "this [[ has no ]] after it" } }

fn parse_tag(inside: Str, line: Size) -> Tag {
  (words, some(source)) = inside.cut('|')
    else fail BadTag { line, reason: "a tag has wording, a bar and a figure, as in [[12|roads]]" }

  wording = Wording.read(words) else fail BadTag {
    line,
    reason: "can't read \"{words.trim()}\": tag just the number and any word such as nearly",
  }

  if quantity.is_ordinal(wording.written) {
    fail BadTag { line, reason: "\"{wording}\" could be misread, so write it in digits" }
  }

  parsed = formula.parse(source) catch e {
    fail BadTag { line, reason: "can't read \"{source.trim()}\": {e.reason}" }
  }

  Tag { wording, formula: parsed, line, excerpt: "" }
}

// An excerpt has about this much on each side of its wording, and stays within one line.
const context_bytes = 40

fn lead_in(before: Str) -> Text {
  near = before.last_bytes(context_bytes)
  if near.cut_last('\n') is (_, some(line)) { return line.trim_start() }
  if near.size == before.size { return near.trim_start() }
  "…{near.cut(' ').1 else near}"
}

fn lead_out(after: Str) -> Text {
  near = after.first_bytes(context_bytes)
  if near.has('\n') or near.size == after.size { return near.cut('\n').0.trim_end() }
  "{near.cut_last(' ').0}…"
}
