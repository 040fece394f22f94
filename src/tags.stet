// What's between a tag's double brackets: its wording, a bar and its formula.
import ./formula { Formula }
import ./quantity
import ./wording { Wording }

// Why some copy can't be read.
pub data BadTag { line: Size, reason: Text }

pub BadTag is Shown {
  fn text(self) -> Text { "line {@line}: {@reason}" }
}

pub fn read(inside: Str, line: Size) -> (Wording, Formula) {
  (words, some(source)) = inside.cut('|')
    else fail BadTag { line, reason: "a tag has wording, a bar and a figure, as in [[12|roads]]" }

  wording = Wording.read(words) else fail BadTag {
    line,
    reason: "can't read \"{words.trim()}\": tag just the number and any word such as nearly",
  }

  if quantity.is_ordinal(wording.written) {
    fail BadTag { line, reason: "\"{wording}\" could be misread, so write it in digits" }
  }

  parsed = formula.parse(source) catch e {
    fail BadTag { line, reason: "can't read \"{source.trim()}\": {e.reason}" }
  }

  (wording, parsed)
}
