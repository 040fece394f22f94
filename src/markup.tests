test "tags are found, with their lines and the words around them" {
  markup =
    parse("Flood latest\r\n\r\n[[Nearly\n 40%|shut / all]] are shut, or [[12 | shut]].\r\nEnd")
  expect markup.plain == "Flood latest\r\n\r\nNearly\n 40% are shut, or 12.\r\nEnd"
  expect markup.tags.map(tag => "{tag.line} {tag.formula}: {tag.excerpt}")
    == ["3 shut / all: [Nearly 40%] are shut, or 12.", "4 shut: 40% are shut, or [12]."]
}

test "a long line is cut between words" {
  words = "après l'été ".repeat(20)
  expect parse("{words}[[12|roads]] {words}").tags[0].excerpt
    == "…l'été après l'été après l'été [12] après l'été après l'été après…"
}

test "a no-break space can be part of the wording, and stays in the copy" {
  markup = parse("Cost:\t[[$4.5\u{a0}million|cost]]")
  expect markup.plain == "Cost:\t$4.5\u{a0}million"
  expect markup.tags[0].excerpt == "Cost: [$4.5 million]"
}

expect parse("[12|\nroads] [1|2] [12 roads|a] [twenty-fifth|day] [12|a +] [a [[1|a]] b]") succeeds
expect parse("\r\n[see [12|roads] here]\n]]") fails BadTag { line: 2, .. }
expect parse("No figures [here].") == Markup { plain: "No figures [here].", tags: [], marks: [] }

test "a mistyped tag is refused, with its line" {
  tag = each("[[12|a", "[12|a]]", "[[12|a] [[5|b]]", "[[12]]", "[[12 roads|a]]", "[[12|a +]]")
  expect parse("[[1|a]]\n{tag}\n") fails BadTag { line: 2, .. }
}

table Token | text: Str {
  tag       | "[[1|a]]"
  open      | "[["
  close     | "]]"
  bar       | "|"
  word      | "é "
  newline   | "\n"
}

test "without single brackets, copy is only accepted if each [[ and ]] is a tag's" (
  tokens: List<Token>,
) {
  markup = parse(tokens.map(token => token.text).join("")) catch _ { return }
  expect not markup.plain.contains("[[") and not markup.plain.contains("]]")
  expect markup.tags.size == tokens.count(token => token is :tag)
}

table Bit | text: Str {
  tag     | "[[1|a]]"
  single  | "[nearly 40% | a / (b@1 + 2)]"
  opening | "[12|"
  closing | "roads]"
  inside  | "twelve|roads"
  ordinal | "[twenty-fifth|day]"
  link    | "[the council|https://example.org]"
  sic     | "[sic]"
  open    | "["
  close   | "]"
  space   | " "
  word    | "é"
  newline | "\n"
}

// Tries every pair of brackets on the line, by doubling them.
fn has_single_tag(line: Str) -> Bool {
  for open in 0..line.size {
    for close in open + 1..line.size {
      if line[open] != '[' or line[close] != ']' { continue }
      inside = line[open + 1..close]
      if inside.has('[') or inside.has(']') { continue }
      _ = parse("[[{inside}]]") catch _ { continue }
      return true
    }
  }

  false
}

test "single brackets are refused just when they hold a tag" (bits: List<Bit>) {
  text = bits.map(bit => bit.text).join("")
  prose = text.replace(Bit.tag.text, "#")
  if prose.contains("[[") or prose.contains("]]") or prose.contains("[#") { return }
  if prose.split('\n').list().find_where(has_single_tag) is some(at) {
    expect parse(text) fails BadTag(bad) and bad.line == at + 1
  } else {
    expect parse(text).plain == text.replace(Bit.tag.text, "1")
  }
}

// Writing a document from these keeps its brackets balanced, and its tags known.
type Stroke = open | close | word | tag | link_with_bar | wrap | paragraph

// Returns some good copy, and what readers see of it. `last` goes in the innermost bracket.
fn document(strokes: [Stroke], last: Str = "") -> (Text, Text) {
  var text = "", depth = 0
  for stroke in strokes {
    // Two that open together would begin a tag.
    gap = if text.ends_with("[") { " " } else { "" }
    match stroke {
      :open => {
        text.add("{gap}[")
        depth += 1
      }
      :close => if depth > 0 {
        text.add("]")
        depth -= 1
      }
      :word => text.add("é ")
      :tag => text.add("[[1|a]]")
      :link_with_bar => text.add("{gap}[the council|https://example.org]")
      :wrap => text.add("\r\né")
      :paragraph => {
        text.add("{"]".repeat(depth)}\n \n")
        depth = 0
      }
    }
  }

  text.add(last + "]".repeat(depth))
  (text, text.replace("[[1|a]]", "1"))
}

test "balanced brackets are prose, and each tag among them is found" (strokes: List<Stroke>) {
  (text, plain) = document(strokes)
  markup = parse(text)
  expect markup.plain == plain and markup.tags.size == strokes.count(stroke => stroke is :tag)
}

test "a ]] is refused unless both its brackets were opened in its paragraph" (
  strokes: List<Stroke>,
) {
  ending = each("]]", "[a]]", "[a [b]]]", "[a\n\n[b]]", "[a [b\r\n\t\r\n]]", "[a [[post b]] [c]]")
  text = "{document(strokes).0} {ending}"
  expect parse(text) fails BadTag(bad) and bad.line == text.count("\n") + 1
}

// Each has lost an opening bracket, or has it in the wrong place, and some have a second slip.
table Slip    | text: Str {
  short       | "[12|roads]]"
  shorter     | "12|roads]]"
  spaced      | "[ [12|roads]]"
  misplaced   | "[12|[roads]]"
  wrapped     | "[nearly\n12|roads]]"
  wrapped_sum | "[12|north +\r\nsouth]]"
  capital     | "[12|Roads]]"
  noun        | "[12 roads|roads]]"
  misspelled  | "[twelv|Roads]]"
  unfinished  | "[12 roads|north +]]"
  no_figure   | "[12|]]"
  two_bars    | "[12||roads]]"
  ordinal     | "[twenty-fifth|day]]"
}

test "no prose brackets let a mistyped tag through" (strokes: List<Stroke>, slip: Slip) {
  before = each(" ", " [see ", " [see [also ", " [[[1|a]] or ")
  expect parse(document(strokes, last: before + slip.text).0) fails BadTag { .. }
}

test "no ordinal is taken for another number" {
  tens = each("", "twenty", "thirty", "forty", "fifty", "sixty", "seventy", "eighty", "ninety")
  gap = if tens.is_empty() { "" } else { each("-", " ") }
  for ones in "first second third fourth fifth sixth seventh eighth ninth".words() {
    ordinal = "{tens}{gap}{ones}"
    expect parse("[[{ordinal}|a]]") fails BadTag { .. }
    expect parse("[[About {ordinal.upper_ascii()}|a]]") fails BadTag { .. }
  }
}

expect parse("[[{each("a third", "one-fifth", "two-third", "twenty fifths")}|a]]").tags.size == 1

// Gives each tag's line, the marks that it's under, and its excerpt.
fn places(text: Str) -> List<Text> {
  parse(text).tags.map(tag => "{tag.line} {tag.scope.post else "-"}: {tag.excerpt}")
}

test "a post runs to the next one, its end or the end of the copy" {
  text = """
    Now [[1|a]].
    [[post 13:00]]
    Up to [[2|a]]
    [[post 09:00]] Only [[3|a]][[end]], or [[4|a]]
    [[post
    last word]]
    [[5|a]]
    """
  expect places(text) == [
    "1 -: Now [1].",
    "3 13:00: Up to [2]",
    "4 09:00: Only [3], or 4",
    "4 -: Only 3, or [4]",
    "7 last word: [5]",
  ]
}

test "a stretch runs to the next mark, and its end leaves its post open" {
  (ten, noon) = ("2026-11-03 10:00", "2026-11-03T12:00+01:00")
  text = """
    [[as of {ten}]] [[1|a]] [[post a]] [[2|a]] [[as of {ten}]] [[3|a]] [[as of {noon}]] [[4|a]]
    [[end]] [[5|a]] [[end]] [[6|a]] [[as of {noon}]] [[7|a]]
    """
  expect parse(text).tags.map(tag => tag.scope) == [
    Scope { stretch: ten },
    Scope { post: "a" },
    Scope { post: "a", stretch: ten },
    Scope { post: "a", stretch: noon },
    Scope { post: "a" },
    Scope {},
    Scope { stretch: noon },
  ]
}

test "spacing within a mark doesn't count" {
  gap = each(" ", "  ", "\t", "\u{a0}")
  expect parse("[[{gap}post{gap}9{gap}am{gap}]][[{gap}end{gap}]]").marks == [:post("9 am"), :end]
  expect parse("[[{gap}as{gap}of{gap}2026-11-03\n{gap}10:00{gap}]]").marks
    == [:as_of("2026-11-03 10:00", 1)]
}

test "a mark that can't be used is refused, with its line" {
  mark = each(
    "[[post]]",
    "[[post \u{a0}]]",
    "[[post  a ]]",
    "[[post b|c]]",
    "[[post b[c]]",
    "[[post b]c]]",
    "[[post b\nc]]",
    "[[postb]]",
    "[[Post b]]",
    "[[end]]",
    "[[post b]][[end b]]",
    "[[as of]]",
    "[[as of now]]",
    "[[as of 10:00]]",
    "[[as of 2026-11-03]]",
    "[[as of 2026-11-31 10:00]]",
    "[[as of 2026-11-03 10:00]][[end]][[end]]",
  )
  expect parse("[[post a]][[end]]\n{mark}\n") fails BadTag { line: 2, .. }
}

expect parse("[post a] [end] [as of 10:00]").plain == "[post a] [end] [as of 10:00]"

table Scrap | text: Str | plain: Str {
  mark      | ""        | ""
  tag       | "[[1|a]]" | "1"
  word      | "é"       | "é"
  space     | " "       | " "
  tab       | "\t"      | "\t"
}

test "plain drops just the lines that held only marks and spaces" (
  lines: List<List<Scrap>>,
  is_crlf: Bool,
  ends_last_line: Bool,
) {
  var text = "", plain = ""
  for number, scraps in lines {
    is_ended = number < lines.size - 1 or ends_last_line
    ending = if not is_ended { "" } else if is_crlf { "\r\n" } else { "\n" }
    for at, scrap in scraps {
      text.add(if scrap is :mark { "[[post {number}.{at}]]" } else { scrap.text })
    }

    text.add(ending)
    if not scraps.has(:mark) or scraps.has(:tag) or scraps.has(:word) {
      plain.add(scraps.map(scrap => scrap.plain).join("") + ending)
    }
  }

  expect parse(text).plain == plain
}
