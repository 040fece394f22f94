// Finds the blank lines in copy.
import unicode

// Splits prose after each blank line. Its first and last lines aren't blank, as they may go on into
// a tag or a mark.
pub fn split(prose: Str) -> List<Str> {
  var parts = List<Str>(), part_start = 0, line_start = 0
  for line in prose.split('\n') {
    next_line = line_start + line.size + 1
    if line_start > 0 and next_line <= prose.size and unicode.trim(line).is_empty() {
      parts.push(prose[part_start..next_line])
      part_start = next_line
    }

    line_start = next_line
  }

  parts.push(prose[part_start..])
  parts
}

expect split("\na\nb\n") == ["\na\nb\n"]
expect split("a\r\n \r\nb\n\n") == ["a\r\n \r\n", "b\n\n", ""]
