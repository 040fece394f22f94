test "tags are found, with their lines and the words around them" {
  markup =
    parse("Flood latest\r\n\r\n[[Nearly\n 40%|shut / all]] are shut, or [[12 | shut]].\r\nEnd")
  expect markup.plain == "Flood latest\r\n\r\nNearly\n 40% are shut, or 12.\r\nEnd"
  expect markup.tags.map(tag => "{tag.line} {tag.formula}: {tag.excerpt}")
    == ["3 shut / all: [Nearly 40%] are shut, or 12.", "4 shut: 40% are shut, or [12]."]
}

test "a long line is cut between words" {
  words = "après l'été ".repeat(20)
  expect parse("{words}[[12|roads]] {words}").tags[0].excerpt
    == "…l'été après l'été après l'été [12] après l'été après l'été après…"
}

test "a no-break space can be part of the wording, and stays in the copy" {
  markup = parse("Cost:\t[[$4.5\u{a0}million|cost]]")
  expect markup.plain == "Cost:\t$4.5\u{a0}million"
  expect markup.tags[0].excerpt == "Cost: [$4.5 million]"
}

expect parse("[12|\nroads] [1|2] [12 roads|a] [twenty-fifth|day] [12|a +] [a [[1|a]] b]") succeeds
expect parse("\r\n[see [12|roads] here]\n]]") fails BadTag { line: 2, .. }
expect parse("No figures [here].") == Markup { plain: "No figures [here].", tags: [] }

test "a mistyped tag is refused, with its line" {
  tag = each("[[12|a", "[12|a]]", "[[12|a] [[5|b]]", "[[12]]", "[[12 roads|a]]", "[[12|a +]]")
  expect parse("[[1|a]]\n{tag}\n") fails BadTag { line: 2, .. }
}

table Piece | text: Str {
  tag       | "[[1|a]]"
  open      | "[["
  close     | "]]"
  bar       | "|"
  word      | "é "
  newline   | "\n"
}

test "no brackets are left in copy that's accepted" (pieces: List<Piece>) {
  markup = parse(pieces.map(piece => piece.text).join("")) catch _ { return }
  expect not markup.plain.contains("[[") and not markup.plain.contains("]]")
  expect markup.tags.size == pieces.count(piece => piece is :tag)
}

table Bit | text: Str {
  tag     | "[[1|a]]"
  single  | "[nearly 40% | a / (b@1 + 2)]"
  opening | "[12|"
  closing | "roads]"
  inside  | "twelve|roads"
  ordinal | "[twenty-fifth|day]"
  link    | "[the council|https://example.org]"
  sic     | "[sic]"
  open    | "["
  close   | "]"
  space   | " "
  word    | "é"
  newline | "\n"
}

// Tries every pair of brackets on the line, by doubling them.
fn has_single_tag(line: Str) -> Bool {
  for open in 0..line.size {
    for close in open + 1..line.size {
      if line[open] != '[' or line[close] != ']' { continue }
      inside = line[open + 1..close]
      if inside.has('[') or inside.has(']') { continue }
      _ = parse("[[{inside}]]") catch _ { continue }
      return true
    }
  }

  false
}

test "single brackets are refused just when they hold a tag" (bits: List<Bit>) {
  text = bits.map(bit => bit.text).join("")
  prose = text.replace(Bit.tag.text, "#")
  if prose.contains("[[") or prose.contains("]]") or prose.contains("[#") { return }
  if prose.split('\n').list().find_where(has_single_tag) is some(at) {
    expect parse(text) fails BadTag(bad) and bad.line == at + 1
  } else {
    expect parse(text).plain == text.replace(Bit.tag.text, "1")
  }
}

test "no ordinal is taken for another number" {
  tens = each("", "twenty", "thirty", "forty", "fifty", "sixty", "seventy", "eighty", "ninety")
  gap = if tens.is_empty() { "" } else { each("-", " ") }
  for ones in "first second third fourth fifth sixth seventh eighth ninth".words() {
    ordinal = "{tens}{gap}{ones}"
    expect parse("[[{ordinal}|a]]") fails BadTag { .. }
    expect parse("[[About {ordinal.upper_ascii()}|a]]") fails BadTag { .. }
  }
}

expect parse("[[{each("a third", "one-fifth", "two-third", "twenty fifths")}|a]]").tags.size == 1
