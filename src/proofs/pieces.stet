// Lemmas for the claim that each [[ in the copy begins a tag or a mark.
part of pieces

proof fn skips_unopened(text: [u8], size: Int) {
  require 0 <= size <= text.size, every at in 0..size { not appears_at(text, "[[", at) }
  claim text.count_occurrences("[[") == text[size..].count_occurrences("[[")
}

proof fn counts_opening(text: Str) {
  claim text.count_occurrences("[[")
    == if text.cut_text("[[").1 is some(after) { 1 + after.count_occurrences("[[") } else { 0 }
}

proof fn counts_past_tag(text: [u8], inside: [u8], after: [u8]) {
  require text == inside + "]]" + after, not inside.contains("[[")
  claim text.count_occurrences("[[") == after.count_occurrences("[[")

  skips_unopened(text, inside.size + 2)
}
