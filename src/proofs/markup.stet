// Lemmas for the claim that each [[ in the copy begins a tag.
part of markup

proof fn skips_unopened(text: [u8], size: Int) {
  require 0 <= size <= text.size, every at in 0..size { not appears_at(text, "[[", at) }
  claim text.count_occurrences("[[") == text[size..].count_occurrences("[[")

  prove every at in 0..=text.size - size {
    appears_at(text[size..], "[[", at) == appears_at(text, "[[", at + size)
  }

  if text.find_bytes("[[") is some(at) {
    prove appears_at(text[size..], "[[", at - size)
    prove text[size..].find_bytes("[[") == at - size
    prove text[size..][at - size + 2..] == text[at + 2..]
  } else {
    prove text[size..].find_bytes("[[") is none
  }
}

proof fn counts_opening(text: Str) {
  claim text.count_occurrences("[[")
    == if text.cut_text("[[").1 is some(after) { 1 + after.count_occurrences("[[") } else { 0 }

  (before, opened) = text.cut_text("[[")
  prove every at in 0..before.size { not appears_at(text, "[[", at) } by {
    utf8_match(text, "[[", at)
  }

  if opened is some(after) {
    prove appears_at(text, "[[", before.size)
    prove text.find_bytes("[[") == before.size
    prove text.bytes[before.size + 2..] == after
  }
}

proof fn counts_past_tag(text: [u8], inside: [u8], after: [u8]) {
  require text == inside + "]]" + after, not inside.contains("[[")
  claim text.count_occurrences("[[") == after.count_occurrences("[[")

  prove every at in 0..inside.size + 2 { not appears_at(text, "[[", at) } by {
    prove not appears_at(inside, "[[", at)
    prove text[inside.size] == ']' and text[inside.size + 1] == ']'
    prove if appears_at(text, "[[", at) { text[at] == '[' and text[at + 1] == '[' }
  }

  skips_unopened(text, inside.size + 2)
  prove text[inside.size + 2..] == after
}
