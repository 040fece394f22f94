// Cuts copy at its double brackets, and counts its lines.
part proofs/pieces

// Each has the line that it starts on.
pub type Piece =
  | prose(Str, line: Size)
  | enclosed(Str, line: Size)  // What's between [[ and ]], which should be a tag or a mark.
  | unclosed(line: Size)       // A [[ with no ]] of its own. Nothing after it is read.

pub spec fn count_enclosed(pieces: [Piece]) -> Int {
  pieces.count(piece => piece is :enclosed(_, _))
}

pub fn split(text: Str) -> List<Piece> {
  claim result.last() is some(:unclosed(_)) or count_enclosed(result) == text.count("[[")

  var pieces = List<Piece>(), line = 1, rest = text
  loop {
    invariant count_enclosed(pieces) + rest.count("[[") == text.count("[[")

    proof counts_opening(rest)
    (prose, opened) = rest.cut_text("[[")
    pieces.push(:prose(prose, line))
    line += prose.count("\n")
    (enclosed, closed) = (opened else return pieces).cut_text("]]")
    if enclosed.contains("[[") { break }
    rest = closed else break
    proof counts_past_tag(opened else "", enclosed, rest)

    // In [[[, the first bracket is prose.
    if enclosed.starts_with("[") { pieces.push(:prose("[", line)) }
    pieces.push(:enclosed(enclosed.trim_prefix("["), line))
    line += enclosed.count("\n")
  }

  pieces.push(:unclosed(line))
  pieces
}

expect split("a\n[[[1|b]]]")
  == [:prose("a\n", 1), :prose("[", 2), :enclosed("1|b", 2), :prose("]", 2)]

expect split("\n[[1|a] [[2|b]]") == [:prose("\n", 1), :unclosed(2)]
